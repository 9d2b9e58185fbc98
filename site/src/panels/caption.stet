// The words that are laid over the picture: what to do, and at the end how it went.
import ../state/dates
import ../state/history
import ../state/session
import ../words

pub view Caption() {
  booked = session.shop.crane_free_at - session.shop.hour

  if session.shop.is_done() {
    <Ending/>
  } else {
    <p class="hint muted">
      <span>"Drag a tank to a bay, or press Run to watch the week."</span>
      <span class="crane status {if booked > 0 { "warning" } else { "success" }}">
        if booked > 0 { "Crane booked for {booked} h" } else { "Crane free" }
      </span>
    </p>
  }
}

view Ending() {
  late = session.shop.priority.size - dates.on_time
  days_lost = session.shop.priority.filter_map(id => dates.days_late(id)).sum()

  <div class="card ending" role="status">
    <h2>
      if late == 0 { "Bravo, capo!" } else { "The floor is empty" }
    </h2>
    if late == 0 {
      <p>"Every order left on time."</p>
    } else {
      <p>"{late.with_noun("order", "orders")} left late, by {words.days(days_lost)} in all."</p>
    }
    <p class="muted">
      "The last truck went on {words.ship_date(dates.ship_days.filter_map(day => day).max())}."
    </p>
    <button class="primary" on.click={history.start_over()}>"Run the month again"</button>
  </div>
}
