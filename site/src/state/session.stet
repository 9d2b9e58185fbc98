// The shop as it is now, its forecast, and the tank that the foreman is looking at.
import ../rules/exit
import ../rules/forecast { Outlook }
import ../rules/geometry { Spot }
import ../rules/opening
import ../rules/shop { Shop }
import ../rules/status

pub var shop = opening.shop()
pub var selected = 0

// The place that's being tried for the selected tank. It's dropped if that or the shop changes.
pub var aim: Spot? = none

// A forecast takes too long to make every hour, and holds until something unexpected happens.
pub var outlooks = forecast.of(@shop)
pub var earlier_outlooks: List<Outlook> = []

pub live statuses = @shop.floor().ids().map(id => status.of(@shop, id))
pub live selected_exit = exit.of(@shop, @selected)

pub fn select(id: Int) {
  @selected = id
  @aim = none
}

pub fn aim_at(spot: Spot?) { @aim = spot }

// Moves on to a state that the forecast expected.
pub fn advance(take next: Shop) {
  @shop = next
  @aim = none
}

// Moves to a state that the forecast didn't expect.
pub fn amend(take next: Shop) {
  advance(next)
  @earlier_outlooks = @outlooks
  @outlooks = forecast.of(@shop)
}
