// The shop as it is now, its forecast, and the tank that the foreman is looking at.
import storage
import extra/undo
import ../rules/briefing { Step }
import ../rules/exit
import ../rules/forecast { Outlook }
import ../rules/geometry { Spot }
import ../rules/listing
import ../rules/opening
import ../rules/order { Order }
import ../rules/plans
import ../rules/saving
import ../rules/shop { Lift, Shop }
import ../rules/status
import ./findings { Findings }

live saved = storage.slot(
  "shop",
  opening.shop(),
  from_text: saving.read,
  on.outside_change: follow_other_tab(),
)

var history = undo.History<Shop>.new(max_steps: 200)

pub var shop = @saved.value
pub var selected = 0

// How often the page has turned the card to another order, and whether it chose this one.
pub var turns = 0
pub var is_turned = false

// The place that's being tried for the selected tank. It's dropped if that or the shop changes.
pub var aim: Spot? = none

// A forecast takes too long to make every hour, and holds until something unexpected happens.
pub var outlooks = Findings.outlooks(forecast.of(@shop))
pub var earlier_outlooks: List<Outlook> = []

// How often the shop has been swapped for another, which is the cue for the clock to stop.
pub var jumps = 0

pub live has_unread_save = @saved.is_unreadable
pub live can_undo = @history.can_undo()
pub live can_redo = @history.can_redo()
pub live rows = listing.rows(@shop)
pub live statuses = @shop.floor().ids().map(id => status.of(@shop, id))
pub live selected_exit = Findings.way_out(exit.of(@shop, @selected))

pub fn select(id: Int) {
  @selected = id
  @aim = none
  @is_turned = false
}

// Selects an order that the foreman didn't ask for.
pub fn turn_to(id: Int) {
  if id != @selected { note_a_turn() }
  @selected = id
  @aim = none
}

fn note_a_turn() {
  @turns += 1
  @is_turned = true
}

pub fn aim_at(spot: Spot?) { @aim = spot }

// Moves on by an hour, in which the driver made these lifts.
pub fn advance(take next: Shop, lifts: [Lift], is_as_forecast: Bool) {
  proved require plans.are_allowed(@shop, lifts) and plans.lead_to(@shop, lifts, next)

  keep(next)
  if not is_as_forecast { revise_forecast() }
}

// Takes a decision of the foreman's, which can be undone. That also turns the clock back to it.
// `agreed` has any lifts that it makes, with the warnings that he was given.
pub fn decide(take next: Shop, agreed: [Step]) {
  proved require briefing.is_true(@shop, agreed)
  proved require plans.lead_to(@shop, agreed.map(step => step.lift), next)

  @history.record(@shop)
  keep(next)
  revise_forecast()
}

// Takes or cancels an order, which can be undone too.
pub fn revise_book(take next: Shop) {
  proved require next.has_the_work_of(@shop)

  @history.record(@shop)
  keep(next)
  revise_forecast()
}

fn keep(take next: Shop) {
  @saved.set(next)
  @shop = next
  @aim = none
}

fn revise_forecast() {
  @earlier_outlooks = @outlooks
  @outlooks = Findings.outlooks(forecast.of(@shop))
}

pub fn undo_decision() {
  var earlier = copy @shop
  if @history.undo(edit earlier) { jump_to(earlier) }
}

pub fn redo_decision() {
  var later = copy @shop
  if @history.redo(edit later) { jump_to(later) }
}

pub fn start_over() {
  @history.clear()
  jump_to(opening.shop())
  @earlier_outlooks = []
  select(0)
}

// Another tab may have saved a moment ago, and the browser be yet to say so.
pub fn catch_up() { @saved.read_again() }

// Undo would otherwise erase what was done in the other tab.
fn follow_other_tab() {
  @history.clear()
  @jumps += 1
  shown = copy @shop.jobs[@selected].order
  @shop = @saved.value
  keep_a_job_selected(shown)
  revise_forecast()
}

fn jump_to(take next: Shop) {
  @jumps += 1
  shown = copy @shop.jobs[@selected].order
  keep(next)
  keep_a_job_selected(shown)
  revise_forecast()
}

// The shop may have been swapped for one from before the selected order was taken, or for one in
// which another order has its number.
fn keep_a_job_selected(shown: Order) {
  if @shop.jobs.get(@selected)?.order != shown { note_a_turn() }
  if @selected >= @shop.jobs.size { @selected = 0 }
  @aim = none
}
