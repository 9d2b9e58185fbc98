// What the foreman can do to the shop.
import widgets/toasts
import ../rules/briefing { Move, Step }
import ../rules/driver
import ../rules/forecast
import ../rules/news
import ../rules/order { Order }
import ../rules/quoting { Trial }
import ../rules/shop { Lift, Shop }
import ../words
import ./clock
import ./crane
import ./saves
import ./session

// Makes a change, after any lifts that he has agreed to.
fn decide(change: fn(edit Shop), agreed: [Step] = []) {
  proved require briefing.is_true(session.shop, agreed)

  before = copy session.shop
  lifts = agreed.map(step => step.lift)
  var next = copy before
  driver.carry_out(edit next, lifts)
  change(edit next)
  happenings = news.between(before, next)
  session.decide(next, agreed)
  crane.play_back(before, lifts)
  clock.announce(happenings)
}

// Makes a change that lifts nothing.
fn adjust(change: fn(edit Shop)) {
  // A button is never just dead.
  claim session.decide called or toasts.show called

  if saves.may_write() { decide(change) }
}

pub fn set_priority(priority: List<Int>) { adjust(it => it.set_priority(copy priority)) }

pub fn rush(id: Int) {
  set_priority([id] + session.shop.priority.filter(other => other != id))
}

pub fn set_parked(id: Int, is_parked: Bool) { adjust(it => it.set_parked(id, is_parked)) }

pub fn fail_weld(id: Int) { adjust(it => it.fail_weld(id)) }

// The tank may have been finished, or shown pores, just before the click.
pub fn waive_test(id: Int) {
  claim session.decide called or toasts.show called

  if session.shop.jobs[id].can_waive_test() {
    adjust(it => it.waive_test(id))
  } else {
    toasts.show("{words.tag(id)}'s water test can no longer be waived.", kind: :warning)
  }
}

// Takes a new order and selects it, unless its forecast would differ from the quote in any way.
pub fn take_order(order: Order, quoted: Trial) -> Bool {
  claim before session.revise_book(next) {
    quoting.tells_the_truth(quoted, session.shop, session.outlooks, forecast.of(next))
  }

  var next = copy session.shop
  next.take_order(order, quoted.position)
  if quoting.compare(session.shop, session.outlooks, forecast.of(next), quoted.position) != quoted {
    return false
  }

  session.revise_book(next)
  session.select(session.shop.jobs.size - 1)
  true
}

// The driver may have fetched the plates just before the click.
pub fn cancel_order(id: Int) {
  claim session.revise_book called or toasts.show called

  if not saves.may_write() { return }
  var next = copy session.shop
  if not next.cancel_order(id) {
    toasts.show(
      "{words.tag(id)} is no longer in the yard, so it can't be cancelled.",
      kind: :warning,
    )
    return
  }

  session.revise_book(next)
  if session.shop.is_done() { clock.stop() }
}

// A tank that's moved by a plan is handed back to the driver.
pub fn make_moves(shown: [Move]) {
  claim session.decide called or toasts.show called
  claim before session.decide(next, _) { briefing.hides_nothing(session.shop, shown, next) }

  if not saves.may_write() { return }
  steps = briefing.steps_of(shown)
  if briefing.still_holds(session.shop, steps) and briefing.has_true_upsets(session.shop, shown) {
    decide(agreed: steps, change: it => briefing.release_moved(edit it, steps))
  } else {
    say_the_floor_has_changed()
  }
}

// A tank that's put down outside its bay is parked, or the driver would take it straight back.
pub fn place(shown: Step) {
  claim session.decide called or toasts.show called

  if not saves.may_write() { return }
  lift = shown.lift
  if briefing.still_holds(session.shop, [shown]) {
    decide(
      agreed: [shown],
      change: it => it.set_parked(lift.id, not lift.ships and not it.jobs[lift.id].is_in_its_bay()),
    )
  } else {
    say_the_floor_has_changed()
  }
}

// A click can come just after the shop has moved on, when the card that he read is no longer true.
fn say_the_floor_has_changed() {
  toasts.show("The floor has changed, so nothing was moved. Have another look.", kind: :warning)
}
