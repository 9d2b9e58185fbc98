// The page can change the card under the foreman's hand. This stops a press from doing anything but
// what the card offered when he began it.
import browser
import widgets/toasts
import ../rules/geometry { Spot }
import ./session
import ./turning

// All that decides what the card's buttons do.
data CardState { turns: Int, is_parked: Bool, aim: Spot?, moves: List<(Int, Spot)> }

live card = CardState {
  turns: turning.turns,
  is_parked: session.shop.is_parked(session.selected),
  aim: session.aim,
  moves: match session.selected_exit {
    :trapped(rescue) => rescue.moves.map(move => (move.step.lift.id, move.step.lift.end()))
    else => []
  },
}

// A press is `refused` from its release until the click that may follow.
type Press = idle | held(CardState) | too_soon | refused

var press = Press.idle

// Watches every control in `column`, since a card that shrinks leaves others under the pointer.
// A press is judged as it ends, because the browser sends no click if its button has gone.
pub fn guard(column: HTMLElement) {
  column.on_pointerdown(event => if event.button == 0 { begin() })
  document.on_pointerup(_ => end())
  document.on_pointercancel(_ => @press = :idle)
  column.on_keydown(event => if event.key == " " and not event.repeat { begin() })
  document.on_keyup(event => if event.key == " " { end_space(event) })
  column.on_click(event => check_click(event), capture: true)
}

fn begin() {
  @press = if turning.is_unnoticed { :too_soon } else { :held(@card) }
}

fn end() {
  is_stale = @press == :too_soon or (@press is :held(seen) and seen != @card)
  @press = if is_stale { :refused } else { :idle }
  if is_stale { say_so() }
}

fn end_space(event: KeyboardEvent) {
  end()
  if @press == :refused { event.prevent_default() }
}

// A click with no count comes from a key, and has nothing to do with the pointer's last press.
fn check_click(event: MouseEvent) {
  was_refused = @press == :refused and event.detail > 0
  if not was_refused and not turning.is_unnoticed { return }
  event.prevent_default()
  event.stop_propagation()
  if not was_refused { say_so() }
}

// A turned card has new buttons, so a focus that was on an old one is left on the card itself.
pub fn enter_on_card(event: KeyEvent) {
  if turning.is_turned and event.target_is_self and not event.repeat { say_so() }
}

fn say_so() {
  toasts.show("The card has changed, so nothing was done. Have another look.", kind: :warning)
}
