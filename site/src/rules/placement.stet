// Judges a place that has been proposed for a tank, and suggests one.
import ./geometry { Spot }
import ./goals { Goal }
import ./hall
import ./planner
import ./shop { Lift, Shop }
import ./traps { has_no_way_out }
import ./warnings { Warning }

pub type Refusal = already_there | outside | no_room | no_route
pub type Verdict = allowed(Lift, Warning) | refused(Refusal)

pub fn assess(shop: Shop, id: Int, spot: Spot) -> Verdict {
  spec placed = shop.floor().with_tank(id, shop.jobs[id].load().moved_to(spot))
  claim if result is :allowed(lift, warning) and not lift.ships {
    lift.id == id and lift.end() == spot and every other in 0..shop.jobs.size {
      warning.now.has(other)
        == (has_no_way_out(placed, other) and not has_no_way_out(shop.floor(), other))
    }
  }

  patch = spot.square(shop.jobs[id].order.diameter)
  if shop.jobs[id].footprint() == patch { return :refused(:already_there) }
  if patch.x + patch.width > hall.width { return assess_shipping(shop, id) }
  if not hall.area.contains(patch) { return :refused(:outside) }
  if not shop.floor().has_room(id, patch) { return :refused(:no_room) }
  lift = shop.lift_to(id, spot) else return :refused(:no_route)
  :allowed(lift, warnings.for_placing(shop.jobs, shop.floor(), id, spot))
}

// Anywhere past the door's end of the hall stands for the truck.
fn assess_shipping(shop: Shop, id: Int) -> Verdict {
  if shop.jobs[id].stage != :finished { return :refused(:outside) }
  tank = shop.jobs[id].tank() else return :refused(:outside)
  route = traps.way_out(shop.floor(), id, tank) else return :refused(:no_route)
  :allowed(Lift { id, route, ships: true }, Warning { now: [], later: [] })
}

// A place that one lift can reach, in the bay that the tank needs or else in the parking bay.
// There's none if the tank is already as well off as that.
pub fn suggest(shop: Shop, id: Int) -> Spot? {
  job = shop.jobs[id]
  for bay in [job.stage.bay else :parking, :parking] {
    if job.footprint() is some(patch) and bay.patch.contains(patch) { return none }
    if planner.plan(shop, id, Goal.bay(bay), [], most_pulls: 0) is some([lift]) {
      return lift.end()
    }
  }

  none
}

// Every spot that one lift could set the tank down on.
pub fn landings(shop: Shop, id: Int) -> List<Spot> {
  (reach, floor, side) = (shop.reach(id), shop.floor(), shop.jobs[id].order.diameter)
  hall.area.spots_for(side)
    .filter(spot => reach.has(spot) and floor.has_room(id, spot.square(side)))
}
