// What the place that's being tried would mean, with the buttons to take it or leave it.
import ../rules/placement { Placement, Verdict }
import ../state/placing
import ../state/session
import ../words

pub view Proposal(id: Int, verdict: Verdict) {
  <section
    id="placement"
    class="notice {placing.tone}"
    aria-label="Placement"
    tabindex="-1"
    on.keydown={placing.press(id, event, () => placing.confirm())}
  >
    <div class="verdict" role="status">
      match verdict {
        :allowed(allowed) => <Outcome allowed={allowed}/>
        :refused(refusal) => <h3>{words.refusal(refusal, id, session.shop.jobs[id])}</h3>
      }
    </div>
    <div class="row">
      <button class="primary" disabled={verdict is :refused(_)} on.click={placing.confirm()}>
        if placing.threatened.is_empty() { "Lift it" } else { "Lift it anyway" }
      </button>
      <button on.click={placing.cancel()}>"Cancel"</button>
    </div>
    <small class="muted wide-only">"The arrow keys adjust the place. The clock waits."</small>
  </section>
}

view Outcome(allowed: Placement) {
  lift = allowed.lift
  job = session.shop.jobs[lift.id]

  <h3>{words.lift(lift, job)}</h3>
  for line in words.warning_lines(allowed.warning) { <p><strong>{line}</strong></p> }
  if allowed.warning.count() == 0 { <p>"It shuts nobody in."</p> }
  for line in words.still_trapped_lines(allowed.still_trapped) { <p>{line}</p> }
  if not lift.ships and not job.can_be_worked_at(lift.end()) {
    <p>"No work can be done on it there, so it will be parked for a week."</p>
  }
}
