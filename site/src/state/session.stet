// The shop as it is now, and what the foreman can do to it.
import ../rules/driver
import ../rules/opening
import ../rules/shop { Lift }
import ../rules/status
import ./clock
import ./crane
import ./dates

pub var shop = opening.shop()
pub var has_driver = true
pub var selected = 0

pub live statuses = @shop.floor().ids().map(id => status.of(@shop, id))

pub fn select(id: Int) { @selected = id }

pub fn set_priority(take priority: List<Int>) {
  @shop.set_priority(priority)
  dates.revise()
}

pub fn set_driver(is_on: Bool) { @has_driver = is_on }

pub fn pass_hour() {
  if @shop.is_done() { return }
  before = copy @shop
  lifts = driver.next_lifts(@shop)
  crane.skip_to_end()
  if @has_driver { make_lifts(lifts) }
  @shop.work_an_hour()

  // The forecast expects the driver's lifts, and doesn't expect pores.
  has_missed_lifts = not @has_driver and not lifts.is_empty()
  has_found_pores =
    @shop.priority.any(id => @shop.jobs[id].weld == :porous and before.jobs[id].weld != :porous)
  if has_missed_lifts or has_found_pores { dates.revise() }
  if @shop.is_done() { clock.stop() }
}

fn make_lifts(lifts: [Lift]) {
  crane.show(@shop, lifts)
  driver.carry_out(edit @shop, lifts)
}
