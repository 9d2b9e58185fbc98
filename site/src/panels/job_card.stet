// Everything about the selected tank.
import ../rules/calendar
import ../state/dates
import ../state/foreman
import ../state/placing
import ../state/presses
import ../state/session
import ../state/turning
import ../words
import ./badges { LatenessBadge, StatusBadge }
import ./proposal { Proposal }
import ./radiograph { Radiograph }
import ./stage_list { StageList }
import ./way_out { WayOut }

pub view JobCard(id: Int) {
  job = session.shop.jobs[id]
  order = job.order

  <article
    class="card stack job-card"
    aria-label="Selected tank"
    tabindex="-1"
    on.keydown.enter={presses.enter_on_card(event)}
  >
    <header>
      <h2><b>{words.tag(id)}</b>" {order.customer}"</h2>
      <StatusBadge id={id}/>
      <p class="muted size">
        "{order.product} · {order.diameter} m wide, {order.height} m tall · {order.hectoliters()} hl"
      </p>
    </header>
    // If the card went on to another order, a double click could cancel that one too.
    if job.is_cancelled() {
      <p class="muted cancelled" role="status">"This order is cancelled, and has left the book."</p>
    } else {
      // The key gives a turned card new buttons, so that one that had the focus for the last order
      // can't take Enter for this one.
      <Progress key={turning.turns} id={id}/>
    }
  </article>
}

view Progress(id: Int) {
  job = session.shop.jobs[id]

  <dl>
    <div><dt>"Promised"</dt><dd>{calendar.date(job.order.due_day)}</dd></div>
    <div>
      <dt>
        if job.is_shipped() { "Shipped" } else { "Ships" }
      </dt>
      <dd>{words.ship_date(dates.ship_days[id])}</dd>
    </div>
    <div><dt class="sr-only">"Against the promise"</dt><dd><LatenessBadge id={id}/></dd></div>
  </dl>
  if job.has_unanswered_pores() { <Radiograph/> }
  if placing.verdict is some(verdict) {
    <Proposal id={id} verdict={verdict}/>
  } else {
    <WayOut id={id}/>
  }
  <StageList job={job}/>
  if not job.is_shipped() { <Actions id={id}/> }
}

view Actions(id: Int) {
  job = session.shop.jobs[id]
  is_parked = session.shop.is_parked(id)

  if is_parked {
    <small class="warning parking">
      "Parked: the driver won't touch it until {calendar.moment(job.parked_until)}."
    </small>
  }
  if job.must_be_tested() {
    <small class="muted">
      "A porous or repaired weld has to be water tested, even if the customer has waived that."
    </small>
  }
  <div class="actions">
    // This comes first because "Ship it" can appear and push the buttons down, and the second half
    // of a double click would then press the one above.
    <button
      class="waive-test"
      disabled={not job.can_waive_test()}
      on.click={foreman.waive_test(id)}
    >
      "Waive the water test"
    </button>
    <button on.click={placing.suggest(id)}>"Suggest a place"</button>
    <button disabled={session.rows.first() == id} on.click={foreman.rush(id)}>
      "Put it first"
    </button>
    <button on.click={foreman.set_parked(id, not is_parked)}>
      if is_parked { "Release it" } else { "Park for a week" }
    </button>
    <button
      class.danger={job.has_unanswered_pores()}
      disabled={not job.can_fail_weld()}
      on.click={foreman.fail_weld(id)}
    >
      "Fail the weld"
    </button>
    <button class="cancel-order" disabled={job.place != :yard} on.click={foreman.cancel_order(id)}>
      "Cancel the order"
    </button>
  </div>
}
