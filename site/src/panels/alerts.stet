// The tanks that need the foreman, apart from the one that he's looking at.
import icons { Icon }
import ../state/session
import ../words

fn trouble(id: Int) -> Text? {
  job = session.shop.jobs[id]
  if job.has_unanswered_pores() { return "{words.tag(id)} has a porous weld" }
  if job.stage == :finished and session.statuses[id] == :trapped {
    return "{words.tag(id)} is finished, but trapped"
  }

  none
}

pub view Alerts() {
  for id in session.shop.priority {
    if id != session.selected and trouble(id) is some(text) {
      <button class="notice is-warning trouble" on.click={session.select(id)}>
        <Icon name={icons.triangle_alert}/>{text}
      </button>
    }
  }
}
