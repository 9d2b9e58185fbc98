// Trying out a place for the selected tank. Nothing moves until the foreman confirms it.
import widgets/toasts
import ../rules/briefing { Step }
import ../rules/geometry { Spot }
import ../rules/hall
import ../rules/placement { Placement }
import ../words
import ./crane
import ./foreman
import ./session

pub live verdict = session.aim.map(spot => placement.assess(session.shop, session.selected, spot))

// The tanks that the placement would shut in.
pub live threatened: List<Int> = match @verdict {
  some(:allowed(Placement { warning, .. })) => warning.now + warning.later
  else => []
}

// The class that colors the placement, on the floor and on the card.
pub live tone: Literal = if @verdict is some(:refused(_)) {
  "is-bad"
} else if @threatened.is_empty() {
  "is-good"
} else {
  "is-warning"
}

pub fn begin(id: Int) {
  session.select(id)
  if not session.shop.jobs[id].is_open() { return }
  crane.skip_to_end()
  session.aim_at(session.shop.jobs[id].load().at)
}

pub fn cancel() { session.aim_at(none) }

pub fn suggest(id: Int) {
  spot = placement.suggest(session.shop, id) else {
    toasts.show("One lift can't take {words.tag(id)} anywhere better than where it is.")
    return
  }

  begin(id)
  session.aim_at(spot)
  Window.focus("placement")
}

pub fn confirm() {
  claim before foreman.place(step) {
    not step.lift.ships
      or (session.aim is some(spot)
        and placement.is_the_truck(session.shop.jobs[step.lift.id], spot))
  }

  if @verdict is some(:allowed(Placement { lift, warning, .. })) {
    foreman.place(Step { lift, warning })
  }
}

// Confirms from the picture, where the card may be out of sight. If the card has a warning or a
// refusal, this goes to it instead.
pub fn confirm_if_harmless() {
  claim before foreman.place(step) {
    step.warning.now.is_empty() and step.warning.later.is_empty()
  }

  if @verdict is some(:allowed(Placement { warning, .. })) and warning.count() == 0 {
    confirm()
  } else {
    Window.focus("placement")
  }
}

pub fn enter_on_tag(id: Int) {
  if session.selected == id and session.aim is not none {
    confirm_if_harmless()
  } else {
    session.select(id)
  }
}

// The arrow keys move job `id`'s placement a meter at a time, and Enter or Space calls `enter`.
pub fn press(id: Int, event: KeyEvent, enter: fn()) {
  match event.key {
    "ArrowLeft" => nudge(id, -1, 0)
    "ArrowRight" => nudge(id, 1, 0)
    "ArrowUp" => nudge(id, 0, -1)
    "ArrowDown" => nudge(id, 0, 1)
    // A key that's still down from "Suggest a place" would confirm a warning that's yet to be read.
    "Enter" | " " if event.target_is_self and event.repeat => {}
    "Enter" | " " if event.target_is_self => enter()
    else => return
  }

  event.prevent_default()
  event.stop_propagation()
}

fn nudge(id: Int, east: Int, south: Int) {
  if session.selected != id or session.aim is none { begin(id) }
  from = session.aim else return
  side = session.shop.jobs[id].order.diameter

  // One step past the east wall is the truck, or the yard.
  session.aim_at(Spot {
    x: (from.x + east).clamp(0, hall.width - side + 1),
    y: (from.y + south).clamp(0, hall.depth - side),
  })
}
