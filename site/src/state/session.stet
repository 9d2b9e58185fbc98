// The shop as it is now, and what the foreman can do to it.
import ../rules/driver
import ../rules/opening
import ./clock
import ./crane

pub var shop = opening.shop()
pub var has_driver = true

pub fn set_driver(is_on: Bool) { @has_driver = is_on }

pub fn pass_hour() {
  if @shop.is_done() { return }
  before = copy @shop
  crane.skip_to_end()
  if @has_driver {
    crane.show(before, driver.run_an_hour(edit @shop))
  } else {
    @shop.work_an_hour()
  }

  if @shop.is_done() { clock.stop() }
}
