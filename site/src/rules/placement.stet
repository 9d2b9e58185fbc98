// Judges a place that has been proposed for a tank, and suggests one.
import ./geometry { Spot }
import ./hall { Bay }
import ./job { Job }
import ./planner
import ./shop { Lift, Shop }
import ./traps { has_no_way_out }
import ./warnings { Trapped }

pub type Refusal = already_there | outside | no_room | no_route

// What the card says of a place that's allowed. `warning` has the tanks that the lift shuts in, and
// `still_trapped` those that would have been trapped anyway.
pub data Placement { lift: Lift, warning: Trapped, still_trapped: Trapped }

pub type Verdict = allowed(Placement) | refused(Refusal)

// Whether any line of the card has this tank in it.
spec fn Placement.names(self, id: Int) -> Bool {
  @warning.now.has(id)
    or @warning.later.has(id)
    or @still_trapped.now.has(id)
    or @still_trapped.later.has(id)
}

spec fn is_past_the_wall(job: Job, spot: Spot) -> Bool { spot.x + job.order.diameter > hall.width }

// The tank's middle has to be level with the door, from 6 to 11 m south of the north wall.
pub spec fn is_the_truck(job: Job, spot: Spot) -> Bool {
  is_past_the_wall(job, spot) and 2 * 6 <= 2 * spot.y + job.order.diameter <= 2 * 11
}

// What's wrong with a place, if anything. Of several things, the foreman is told the first.
spec fn objection(shop: Shop, id: Int, spot: Spot) -> Refusal? {
  (job, floor) = (shop.jobs[id], shop.floor())
  if is_the_truck(job, spot) {
    if job.stage != :finished or job.place is not :floor(_) { return :outside }
    return if has_no_way_out(floor, id) { :no_route } else { none }
  }

  if is_past_the_wall(job, spot) {
    return if job.place == :yard { :already_there } else { :outside }
  }

  if job.place == :floor(spot) { return :already_there }
  if spot.x < 0 or spot.y < 0 or spot.y + job.order.diameter > hall.depth { return :outside }
  if not floor.has_room(id, spot.square(job.order.diameter)) { return :no_room }
  if not job.is_open() or not floor.has_route(id, job.load(), spot) { :no_route } else { none }
}

spec fn is_in_order(ids: [Int]) -> Bool {
  every i in 1..ids.size { ids[i - 1] < ids[i] }
}

pub fn assess(shop: Shop, id: Int, spot: Spot) -> Verdict {
  claim match result {
    :allowed(Placement { lift, .. }) => objection(shop, id, spot) is none
      and shop.would_allow(lift)
      and lift.id == id
      and lift.ships == is_the_truck(shop.jobs[id], spot)
      and (lift.ships or lift.end() == spot)
    :refused(refusal) => objection(shop, id, spot) == refusal
  }

  // Nothing that the shop would do is refused, unless it would move nothing.
  claim if shop.can_set_down(id, spot) { result is :allowed(_) | :refused(:already_there) }
  claim if result is :allowed(Placement { lift, warning, .. }) {
    warnings.is_exact(warning, shop.jobs, shop.floor(), lift.outcome(shop.jobs, shop.floor()))
  }

  // Each tank that the lift leaves trapped is named once, as shut in or as trapped already.
  claim if result is :allowed(Placement { lift, warning, still_trapped }) {
    after = lift.outcome(shop.jobs, shop.floor())
    every other: Int {
      (warning.now.has(other) or still_trapped.now.has(other))
          == (0 <= other < shop.jobs.size and has_no_way_out(after, other))
        and not (warning.now.has(other) and still_trapped.now.has(other))
    }
  }

  // The last line has each tank that's trapped once the welding is done, and is in no other line.
  claim if result is :allowed(Placement { lift, warning, still_trapped }) {
    welded = warnings.grown(shop.jobs, lift.outcome(shop.jobs, shop.floor()))
    every other: Int {
      still_trapped.later.has(other)
        == (0 <= other < shop.jobs.size
          and has_no_way_out(welded, other)
          and not (warning.now.has(other)
            or warning.later.has(other)
            or still_trapped.now.has(other)))
    }
  }

  claim if result is :allowed(Placement { still_trapped, .. }) {
    is_in_order(still_trapped.now) and is_in_order(still_trapped.later)
  }

  patch = spot.square(shop.jobs[id].order.diameter)
  if shop.jobs[id].footprint() == patch { return :refused(:already_there) }
  if hall.is_on_truck(patch) { return assess_shipping(shop, id) }
  if hall.is_past_east_wall(patch) and shop.jobs[id].place == :yard {
    return :refused(:already_there)
  }

  if not hall.area.contains(patch) { return :refused(:outside) }
  if not shop.floor().has_room(id, patch) { return :refused(:no_room) }
  lift = shop.lift_to(id, spot) else return :refused(:no_route)
  allow(shop, lift, warnings.for_placing(shop.jobs, shop.floor(), id, spot))
}

fn allow(shop: Shop, take lift: Lift, take warning: Trapped) -> Verdict {
  before = shop.floor()
  after = lift.outcome(shop.jobs, before)
  now = traps.still_trapped(before, after)

  // Growing frees nobody, so a tank that is trapped at once can turn up here too. The card
  // names each tank only once, and has that one in an earlier line.
  later = traps.still_trapped(warnings.grown(shop.jobs, before), warnings.grown(shop.jobs, after))
    .filter(id => not (now.has(id) or warning.now.has(id)))
  :allowed(Placement { lift, warning, still_trapped: Trapped { now, later } })
}

fn assess_shipping(shop: Shop, id: Int) -> Verdict {
  if shop.jobs[id].stage != :finished { return :refused(:outside) }
  tank = shop.jobs[id].tank() else return :refused(:outside)
  route = traps.way_out(shop.floor(), id, tank) else return :refused(:no_route)
  proof warnings.leaving_shuts_nobody_in(shop.jobs, shop.floor(), id)
  allow(shop, Lift { id, route, ships: true }, warnings.nobody)
}

// A place that one lift can reach, in the bay that the tank needs or else in the parking bay.
// There's none if the tank is already as well off as that.
pub fn suggest(shop: Shop, id: Int) -> Spot? {
  spec best = best_bay(shop, id)
  claim (result is none) == (best is none)
  claim if result is some(spot) and best is some(bay) { planner.fits_in(shop, id, bay, spot) }

  // Whoever takes the suggestion won't be refused, or be sent to the truck.
  claim if result is some(spot) {
    objection(shop, id, spot) is none and not is_the_truck(shop.jobs[id], spot)
  }

  job = shop.jobs[id]
  for bay in [job.stage.bay else :parking, :parking] {
    if job.footprint() is some(patch) and bay.patch.contains(patch) { return none }
    if planner.spot_in(shop, id, bay) is some(spot) { return spot }
  }

  none
}

spec fn best_bay(shop: Shop, id: Int) -> Bay? {
  job = shop.jobs[id]
  if job.is_in_its_bay() { return none }
  if job.stage.bay is some(needed) and can_get_into(shop, id, needed) { return needed }
  is_in_parking = job.footprint() is some(patch) and Bay.parking.patch.contains(patch)
  if not is_in_parking and can_get_into(shop, id, :parking) { :parking } else { none }
}

spec fn can_get_into(shop: Shop, id: Int, bay: Bay) -> Bool {
  any spot: Spot { planner.fits_in(shop, id, bay, spot) }
}

// Every spot that one lift could set the tank down on.
pub fn landings(shop: Shop, id: Int) -> List<Spot> {
  claim every spot: Spot { result.has(spot) == shop.can_set_down(id, spot) }

  if not shop.jobs[id].is_open() { return [] }
  (reach, floor, side) = (shop.reach(id), shop.floor(), shop.jobs[id].order.diameter)
  var spots = List<Spot>()
  candidates = hall.area.spots_for(side)
  for i, spot in candidates {
    invariant every other: Spot {
      spots.has(other) == (candidates[..i].has(other) and shop.can_set_down(id, other))
    }

    if floor.has_room(id, spot.square(side)) and reach.route_to(spot) is not none {
      spots.push(spot)
    }
  }

  spots
}

// The harm that warnings are for. However long the crews work after a placement, a tank that's then
// trapped was named on its card. It was in the warning, unless it was going to be trapped without
// that placement.
pub fn nobody_is_trapped_unwarned(
  shop: Shop,
  id: Int,
  spot: Spot,
  hours: Size,
  victim: Int,
) -> ProofOnly<Bool> {
  require 0 <= victim < shop.jobs.size
  claim result

  :allowed(told) = assess(shop, id, spot) else return proof_only(true)
  (lift, warning) = (told.lift, told.warning)
  spec placed = lift.outcome(shop.jobs, shop.floor())
  spec full_grown = warnings.grown(shop.jobs, placed)
  var later = copy shop
  _ = later.lift(lift)
  for _ in 0..hours {
    invariant later.jobs.size == shop.jobs.size
    invariant warnings.grown(later.jobs, later.floor()) == full_grown

    later.work_an_hour()
  }

  proof traps.more_steel_frees_nobody(later.floor(), full_grown, victim)
  proof_only(
    not has_no_way_out(later.floor(), victim)
      or warning.now.has(victim)
      or warning.later.has(victim)
      or (told.names(victim) and has_no_way_out(warnings.grown(shop.jobs, shop.floor()), victim))
  )
}
