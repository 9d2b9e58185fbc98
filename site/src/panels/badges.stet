// The small labels that more than one panel puts on a job.
import ../rules/status { Status }
import ../state/dates
import ../state/session
import ../words

table tone(status: Status) -> Literal {
  :trapped => "danger"
  :parked  => "warning"
  :working => "success"
  else     => "muted"
}

pub view StatusBadge(id: Int) {
  <span class="status {tone(session.statuses[id])}">{session.statuses[id].label}</span>
}

pub view LatenessBadge(id: Int) {
  match dates.days_late(id) {
    none => <span class="badge lateness danger">"Stuck"</span>
    some(0) => <span class="badge lateness success">"On time"</span>
    some(days) => <span class="badge lateness danger">"{words.days(days)} late"</span>
  }
}
