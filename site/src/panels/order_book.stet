// Every order in order of priority, with the work that's ahead of it and its delivery date.
import icons { Icon }
import extra/sortable { Sortable }
import ../rules/calendar
import ../rules/order { Stage }
import ../state/dates
import ../state/foreman
import ../state/ordering
import ../state/session
import ../words
import ./badges { LatenessBadge, StatusBadge }

const hours_a_week = calendar.hours_a_day * calendar.days_a_week

// The timeline begins with this week, and shows five, or enough to reach the last ship date. If
// there are too many to label, a column stands for several.
const fewest_weeks = 5
const most_columns = 10
live first_week = calendar.week_of(session.shop.hour)

live last_hour =
  session.outlooks.filter_map(outlook => outlook.ships_at).max() else session.shop.hour

live weeks_needed = max(calendar.week_of(@last_hour) - @first_week + 1, fewest_weeks)
live weeks_a_column = @weeks_needed.ceil_div(most_columns)
live columns = @weeks_needed.ceil_div(@weeks_a_column)
live weeks_shown = @columns * @weeks_a_column

// How far along the timeline an hour is, in percent.
fn offset(hour: Int) -> F64 {
  100.0 * F64(hour - @first_week * hours_a_week) / F64(@weeks_shown * hours_a_week)
}

fn reorder(move: sortable.Move<Int>) {
  var priority = copy session.shop.priority
  move.apply(edit priority, id => id)
  foreman.set_priority(priority)
}

pub view OrderBook() {
  <section class="order-book" aria-labelledby="order-book-title" style.--columns="{@columns}">
    <header>
      <h2 id="order-book-title">"Order book"</h2>
      <strong class="score {if dates.on_time == session.shop.priority.size { "success" } else { "warning" }}">
        "{dates.on_time} of {session.shop.priority.size} on time"
      </strong>
      <button class="small" on.click={ordering.open()}><Icon name={icons.plus}/>"New order"</button>
      <small class="muted">"Drag an order up to raise its priority."</small>
      <Legend/>
    </header>
    <Headings/>
    <Sortable
      items={session.rows}
      id={id => id}
      name={id => words.tag(id)}
      label="Orders, most urgent first"
      on.move={reorder(value)}
    >
      view row(id) { <OrderRow id={id}/> }
    </Sortable>
  </section>
}

view Legend() {
  <small class="legend muted">
    for stage in Stage.all {
      if stage != :finished { <span class="tone-{stage.name}">{stage.label}</span> }
    }
  </small>
}

view Headings() {
  <div class="headings muted" aria-hidden="true">
    <span>"Order"</span>
    <span class="doing">"Now"</span>
    <div class="weeks" class.is-crowded={@columns > fewest_weeks}>
      for column in 0..@columns {
        week = @first_week + column * @weeks_a_column
        <span>{calendar.short_date(week * calendar.days_a_week)}</span>
      }
    </div>
    <span>"Ships"</span>
    <span>"◆ Promise"</span>
  </div>
}

view OrderRow(id: Int) {
  <div
    class="order"
    class.is-shipped={session.shop.jobs[id].is_shipped()}
    class.is-selected={session.selected == id}
    data-order={words.tag(id)}
  >
    <button class="plain name" aria-pressed={session.selected == id} on.click={session.select(id)}>
      <b>{words.tag(id)}</b>
      " {session.shop.jobs[id].order.customer}"
    </button>
    <span class="doing"><StatusBadge id={id}/></span>
    <Timeline id={id}/>
    <span class="when">
      <span class="ships">{words.ship_date(dates.ship_days[id])}</span>
      <Shift days={dates.shift(id)}/>
    </span>
    <LatenessBadge id={id}/>
  </div>
}

view Shift(days: Int) {
  if days < 0 {
    <small class="shift success" data-tip="{words.days(-days)} sooner than before the last change">
      "−{-days}d"
    </small>
  } else if days > 0 {
    <small class="shift danger" data-tip="{words.days(days)} later than before the last change">
      "+{days}d"
    </small>
  }
}

view Timeline(id: Int) {
  now = session.shop.hour
  job = session.shop.jobs[id]

  <div class="timeline" aria-hidden="true">
    <span class="past" style.width="{offset(now)}%"></span>
    for span in session.outlooks[id].spans key span.from {
      if span.to <= now { continue }
      from = offset(max(span.from, now))
      <span
        class="span tone-{span.stage.name}"
        data-tip={span.stage.label}
        style.left="{from}%"
        style.width="{offset(span.to) - from}%"
      ></span>
    }
    if not job.is_shipped() {
      <span
        class="promise"
        data-tip="Promised for {calendar.date(job.order.due_day)}"
        style.left="{offset((job.order.due_day + 1) * calendar.hours_a_day)}%"
      ></span>
    }
  </div>
}
