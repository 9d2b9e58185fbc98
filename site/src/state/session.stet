// The shop as it is now, its forecast, and the tank that the foreman is looking at. The claims in
// app.stet say who may call each function here that changes the shop.
import ../rules/briefing { Step }
import ../rules/exit
import ../rules/forecast { Outlook }
import ../rules/geometry { Spot }
import ../rules/listing
import ../rules/plans
import ../rules/shop { Lift, Shop }
import ../rules/status
import ./findings { Findings }
import ./history
import ./saves
import ./turning

pub var shop = saves.saved_shop()
pub var selected = 0

// The place that's being tried for the selected tank. It's dropped if that or the shop changes.
pub var aim: Spot? = none

// A forecast takes too long to make every hour, and holds until something unexpected happens.
pub var outlooks = Findings.outlooks(forecast.of(@shop))
pub var earlier_outlooks: List<Outlook> = []

// How often the shop has been swapped for another, which is the cue for the clock to stop.
pub var jumps = 0

pub live rows = listing.rows(@shop)
pub live statuses = @shop.floor().ids().map(id => status.of(@shop, id))
pub live selected_exit = Findings.way_out(exit.of(@shop, @selected))

pub fn select(id: Int) {
  @selected = id
  @aim = none
  turning.note_his_choice()
}

// Selects an order that the foreman didn't ask for.
pub fn turn_to(id: Int) {
  if id != @selected { turning.note_a_turn() }
  @selected = id
  @aim = none
}

pub fn aim_at(spot: Spot?) { @aim = spot }

// Moves on by an hour, in which the driver made these lifts.
pub fn advance(take next: Shop, lifts: [Lift], is_as_forecast: Bool) {
  proved require plans.are_allowed(@shop, lifts) and plans.lead_to(@shop, lifts, next)

  keep(next, is_decision: false)
  if not is_as_forecast { revise_forecast() }
}

// Takes a decision about the orders that are in the book. `agreed` has any lifts that it makes,
// with the warnings that the foreman was given.
pub fn decide(take next: Shop, agreed: [Step]) {
  proved require briefing.is_true(@shop, agreed)
  proved require plans.lead_to(@shop, agreed.map(step => step.lift), next)

  keep_decision(next)
}

// Takes or cancels an order.
pub fn revise_book(take next: Shop) {
  proved require next.has_the_work_of(@shop)

  keep_decision(next)
}

fn keep_decision(take next: Shop) {
  history.record(@shop)
  keep(next, is_decision: true)
  revise_forecast()
}

fn keep(take next: Shop, is_decision: Bool) {
  saves.write(next, is_decision)
  @shop = next
  @aim = none
}

// Swaps the shop for one that has been saved already. That may be from before the selected order
// was taken, or have another order under its number.
pub fn jump_to(take next: Shop) {
  if next.jobs.get(@selected)?.order != @shop.jobs[@selected].order { turning.note_a_turn() }
  if @selected >= next.jobs.size { @selected = 0 }
  @shop = next
  @aim = none
  @jumps += 1
  revise_forecast()
}

fn revise_forecast() {
  @earlier_outlooks = @outlooks
  @outlooks = Findings.outlooks(forecast.of(@shop))
}

pub fn forget_earlier_dates() { @earlier_outlooks = [] }
