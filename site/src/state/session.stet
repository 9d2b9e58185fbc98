// The shop as it is now, its forecast, and the tank that the foreman is looking at.
import format { Flat }
import page
import storage
import extra/undo
import widgets/toasts
import ../rules/briefing { Step }
import ../rules/exit
import ../rules/forecast { Outlook }
import ../rules/geometry { Spot }
import ../rules/listing
import ../rules/opening
import ../rules/order { Order }
import ../rules/plans
import ../rules/saving { Receipt, Save }
import ../rules/shop { Lift, Shop }
import ../rules/status
import ./findings { Findings }
import ./turning

const shop_key = "shop"

live saved = storage.slot(
  shop_key,
  Save { shop: Flat(opening.shop()) },
  from_text: saving.read,
  on.outside_change: follow_other_tab(),
)

fn stored_text() -> Text? { Storage.get(:local, shop_key) }

// What was in the browser's storage when this tab last read or wrote the shop.
var known_text = stored_text()
var is_behind = false

// This tab's latest decision. It outlasts a reload, which may come before the news of its loss.
live receipt = storage.slot<Receipt?>("receipt", none, area: :tab, shows_notice: false)
var next_receipt = Receipt { visit: page.uuid(), number: 1 }

var history = undo.History<Shop>.new(max_steps: 200)

pub var shop = @saved.value.shop.value
pub var selected = 0

// The place that's being tried for the selected tank. It's dropped if that or the shop changes.
pub var aim: Spot? = none

// A forecast takes too long to make every hour, and holds until something unexpected happens.
pub var outlooks = Findings.outlooks(forecast.of(@shop))
pub var earlier_outlooks: List<Outlook> = []

// How often the shop has been swapped for another, which is the cue for the clock to stop.
pub var jumps = 0

pub live has_unread_save = @saved.is_unreadable
pub live can_undo = @history.can_undo()
pub live can_redo = @history.can_redo()
pub live rows = listing.rows(@shop)
pub live statuses = @shop.floor().ids().map(id => status.of(@shop, id))
pub live selected_exit = Findings.way_out(exit.of(@shop, @selected))

pub fn select(id: Int) {
  @selected = id
  @aim = none
  turning.note_his_choice()
}

// Selects an order that the foreman didn't ask for.
pub fn turn_to(id: Int) {
  if id != @selected { turning.note_a_turn() }
  @selected = id
  @aim = none
}

pub fn aim_at(spot: Spot?) { @aim = spot }

// Moves on by an hour, in which the driver made these lifts.
pub fn advance(take next: Shop, lifts: [Lift], is_as_forecast: Bool) {
  proved require plans.are_allowed(@shop, lifts) and plans.lead_to(@shop, lifts, next)

  keep(next, is_decision: false)
  if not is_as_forecast { revise_forecast() }
}

// Takes a decision of the foreman's, which can be undone. That also turns the clock back to it.
// `agreed` has any lifts that it makes, with the warnings that he was given.
pub fn decide(take next: Shop, agreed: [Step]) {
  proved require briefing.is_true(@shop, agreed)
  proved require plans.lead_to(@shop, agreed.map(step => step.lift), next)

  @history.record(@shop)
  keep(next)
  revise_forecast()
}

// Takes or cancels an order, which can be undone too.
pub fn revise_book(take next: Shop) {
  proved require next.has_the_work_of(@shop)

  @history.record(@shop)
  keep(next)
  revise_forecast()
}

fn keep(take next: Shop, is_decision: Bool = true) {
  var decisions = copy @saved.value.decisions
  if is_decision {
    decisions[@next_receipt.visit] = @next_receipt.number
    @receipt.set(@next_receipt)
    @next_receipt.number += 1
  }

  @saved.set(Save { shop: Flat(next), decisions })
  @known_text = stored_text()
  @shop = next
  @aim = none
}

fn revise_forecast() {
  @earlier_outlooks = @outlooks
  @outlooks = Findings.outlooks(forecast.of(@shop))
}

pub fn undo_decision() {
  if not may_decide() { return }
  var earlier = copy @shop
  if @history.undo(edit earlier) { jump_to(earlier) }
}

pub fn redo_decision() {
  if not may_decide() { return }
  var later = copy @shop
  if @history.redo(edit later) { jump_to(later) }
}

pub fn start_over() {
  catch_up()
  @history.clear()
  jump_to(opening.shop())
  @earlier_outlooks = []
  select(0)
}

// Another tab may have saved a moment ago, and the browser be yet to say so.
pub fn catch_up() {
  @saved.read_again()
  @known_text = stored_text()
  @is_behind = false
}

// Whether a save from here would erase nothing. If it would, this tab catches up in a moment, and
// not under the code that's asking.
pub fn is_up_to_date() -> Bool {
  @is_behind = stored_text() != @known_text
  not @is_behind
}

task catch_up_when_behind {
  run while @is_behind

  catch_up()
}

// A decision is refused, with a message, if the shop that it was made about has been replaced.
pub fn may_decide() -> Bool {
  if is_up_to_date() { return true }
  toasts.show(
    "Another tab had just changed the shop, so that wasn't kept. Have another look.",
    kind: :warning,
  )
  false
}

task check_receipt_on_opening { check_receipt() }

// The message stays until it's dismissed, since he may be looking at the other tab.
fn check_receipt() {
  if @receipt.value is some(latest) and not @saved.value.follows(latest) {
    @receipt.set(none)
    toasts.show(
      "A decision that you made in this tab wasn't kept. Another tab may have saved over it.",
      kind: :error,
      duration: 0s,
    )
  }
}

// Undo would otherwise erase what was done in the other tab.
fn follow_other_tab() {
  @history.clear()
  @jumps += 1
  shown = copy @shop.jobs[@selected].order
  @shop = @saved.value.shop.value
  @known_text = stored_text()
  check_receipt()
  keep_a_job_selected(shown)
  revise_forecast()
}

fn jump_to(take next: Shop) {
  @jumps += 1
  shown = copy @shop.jobs[@selected].order
  keep(next)
  keep_a_job_selected(shown)
  revise_forecast()
}

// The shop may have been swapped for one from before the selected order was taken, or for one in
// which another order has its number.
fn keep_a_job_selected(shown: Order) {
  if @shop.jobs.get(@selected)?.order != shown { turning.note_a_turn() }
  if @selected >= @shop.jobs.size { @selected = 0 }
  @aim = none
}
