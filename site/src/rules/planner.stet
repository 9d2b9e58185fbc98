// Works out the lifts that get a tank to a goal, shifting whatever is in its way. No lift of a
// plan can be left out, but another plan may be shorter.
import ./floor { Floor, Tank }
import ./geometry { Patch, Spot }
import ./goals { Goal }
import ./hall { Bay }
import ./plans
import ./routes { Reach }
import ./shifts { Shift }
import ./shop { Lift, Shop }
import ./traps { has_no_way_out }
import ./warnings

// The last lift is job `id`'s own. No other job is moved unless it's in `movable`. Blockers can
// block each other, and `walks` is how many tries a slower search gets at such a knot.
pub fn plan(
  shop: Shop,
  id: Int,
  goal: Goal,
  movable: [Int],
  walks: Size = shifts.ample_walks,
) -> List<Lift>? {
  claim if result is some(lifts) {
    plans.are_clear(shop, lifts)
      and ends_at_goal(shop, lifts, id, goal)
      and every lift in lifts { lift.id == id or movable.has(lift.id) }
  }

  claim if result is some(lifts) and goal == :door and shop.jobs[id].place is :floor(_) {
    stays_trapped(shop, lifts[..lifts.size - 1], id)
  }

  if not shop.jobs[id].is_open() { return none }
  (planner, errand) = (Planner(shop), Errand { id, goal })
  if not planner.is_possible_without(errand, movable) { return none }
  proposed = planner.propose(errand, movable, walks) else return none
  needed = shifts.needed(planner.floor, proposed, floor => planner.is_possible_on(errand, floor))
  planner.follow(needed, errand, movable)
}

// Whether job `id` has no way out as each of these lifts begins.
pub spec fn stays_trapped(shop: Shop, lifts: [Lift], id: Int) -> Bool {
  every made in 0..lifts.size { has_no_way_out(plans.floor_after(shop, lifts[..made]), id) }
}

// The best place in this bay that one lift can take the tank to.
pub fn spot_in(shop: Shop, id: Int, bay: Bay) -> Spot? {
  claim if result is some(spot) { fits_in(shop, id, bay, spot) }
  claim if result is none {
    every spot: Spot { not fits_in(shop, id, bay, spot) }
  }

  if not shop.jobs[id].is_open() { return none }
  planner = Planner(shop)
  (reach, spots) = planner.landings(Errand { id, goal: :bay(bay) }, planner.floor)
  reach.route_to(try planner.least_harmful(id, spots))?.last()
}

pub spec fn fits_in(shop: Shop, id: Int, bay: Bay, spot: Spot) -> Bool {
  bay.patch.contains(spot.square(shop.jobs[id].order.diameter)) and shop.can_set_down(id, spot)
}

pub spec fn ends_at_goal(shop: Shop, lifts: [Lift], id: Int, goal: Goal) -> Bool {
  lifts.last() is some(last)
    and last.id == id
    and last.ships == (goal == :door)
    and goal.is_met_by(last.end().square(shop.jobs[id].order.diameter))
}

// `floor` is as it will be after the lifts so far.
type Planner { shop: read Shop, floor: Floor, lifts: List<Lift> = [] }
  claim plans.are_clear(@shop, @lifts) and @floor == plans.floor_after(@shop, @lifts)
  claim every id, found in @floor.tanks {
    if found is some(tank) {
      @shop.jobs[id].is_open() and tank.diameter == @shop.jobs[id].order.diameter
    }
  }

fn Planner.new(shop: Shop) -> Planner { Planner { shop, floor: shop.floor() } }

// A plan ends when a tank goes out of the door.
spec fn Planner.is_open(self) -> Bool {
  every lift in @lifts { not lift.ships }
}

spec fn Planner.can_take_on(self, errand: Errand) -> Bool {
  @is_open() and 0 <= errand.id < @shop.jobs.size and @shop.jobs[errand.id].is_open()
}

spec fn adds_only(before: [Lift], after: [Lift], id: Int, movable: [Int]) -> Bool {
  every lift in after { before.has(lift) or lift.id == id or movable.has(lift.id) }
}

// `keep_clear` has the lanes that other tanks are waiting to use.
type Errand { id: Int, goal: Goal, keep_clear: List<Patch> = [] }

// Shifts after which the errand can be done, though it may not need them all.
fn Planner.propose(self, errand: Errand, movable: [Int], walks: Size) -> List<Shift>? {
  proved require @can_take_on(errand)

  if @is_possible_on(errand, @floor) { return [] }
  var attempt = copy self
  if attempt.bring(errand, movable) {
    lifts = attempt.lifts
    return lifts[..lifts.size - 1].map(lift => Shift { id: lift.id, to: lift.end() })
  }

  ids = @floor.ids()
    .filter(id => (id == errand.id or movable.has(id)) and @floor.tanks[id] is not none)
  shifts.search(@floor, ids, walks, floor => @is_possible_on(errand, floor))
}

// Makes shifts until the errand can be done, and then does it.
fn Planner.follow(take self, proposed: [Shift], errand: Errand, movable: [Int]) -> List<Lift> {
  proved require @can_take_on(errand) and @lifts.is_empty()
  claim plans.are_clear(old @shop, result)
    and ends_at_goal(old @shop, result, errand.id, errand.goal)
    and adds_only([], result, errand.id, movable)
  claim if errand.goal == :door and (old @shop).jobs[errand.id].place is :floor(_) {
    stays_trapped(old @shop, result[..result.size - 1], errand.id)
  }

  while not @lift_directly(errand) {
    invariant if errand.goal == :door and @shop.jobs[errand.id].place is :floor(_) {
      @floor.tanks[errand.id] is not none and stays_trapped(@shop, @lifts, errand.id)
    }

    shift = proposed[@lifts.size]
    if shift.id != errand.id and not movable.has(shift.id) { panic("that tank has to stay") }
    tank = @floor.tanks[shift.id] else panic("only a tank on the floor is shifted")
    route = routes.search(@floor, shift.id, tank).route_to(shift.to) else panic("it was tried out")
    if not @floor.has_room(shift.id, shift.to.square(tank.diameter)) { panic("it was tried out") }
    @make(Lift { id: shift.id, route })
  }

  @lifts
}

// Each level of the recursion has one less tank that it may move.
fn Planner.bring(edit self, errand: Errand, movable: [Int]) -> Bool {
  proved require @can_take_on(errand)
  claim identical(@shop, old @shop) and adds_only(old @lifts, @lifts, errand.id, movable)
  claim if result { ends_at_goal(@shop, @lifts, errand.id, errand.goal) }
  claim errand.goal == :door or @is_open()

  if @lift_directly(errand) { return true }
  others = movable.filter(id => id != errand.id and @floor.tanks[id] is not none)
  blockers = @blockers(errand, others) else return false
  route = @first_route(errand, @floor.without(blockers)) else return false
  lanes = errand.keep_clear + route.map(spot => spot.square(@tank(errand.id).diameter))
  for id in blockers {
    invariant identical(@shop, old @shop) and @is_open()
    invariant adds_only(old @lifts, @lifts, errand.id, movable)

    // It may have been shifted already, to let an earlier blocker out.
    if not crosses(lanes, @tank(id).patch()) { continue }
    if not @bring(Errand { id, goal: :aside, keep_clear: copy lanes }, others) { return false }
  }

  @lift_directly(errand)
}

fn Planner.tank(self, id: Int) -> Tank { @floor.tanks[id] else @shop.jobs[id].load() }

fn crosses(lanes: [Patch], patch: Patch) -> Bool { lanes.any(lane => lane.overlaps(patch)) }

fn Planner.lift_directly(edit self, errand: Errand) -> Bool {
  proved require @can_take_on(errand)
  claim identical(@shop, old @shop) and adds_only(old @lifts, @lifts, errand.id, [])
  claim if result { ends_at_goal(@shop, @lifts, errand.id, errand.goal) }
  claim (result and errand.goal == :door) or @is_open()
  claim if result { @lifts[..@lifts.size - 1] == old @lifts } else { identical(self, old self) }
  claim if errand.goal == :door and not result and @floor.tanks[errand.id] is not none {
    has_no_way_out(@floor, errand.id)
  }

  (reach, spots) = @landings(errand, @floor)
  ships = errand.goal == :door
  spot = (if ships { spots.first() } else { @least_harmful(errand.id, spots) }) else return false
  @make(Lift { id: errand.id, route: reach.route_to(spot) else panic("it was reached"), ships })
  true
}

fn Planner.make(edit self, take lift: Lift) {
  proved require @is_open() and lift.is_clear(@shop.jobs, @floor)

  @floor = lift.outcome(@shop.jobs, @floor)
  @lifts.push(lift)
}

// The spots on this floor that meet the errand, are free and can be reached, with the best first.
fn Planner.landings(self, errand: Errand, floor: Floor) -> (Reach, List<Spot>) {
  tank = floor.tanks[errand.id] else @tank(errand.id)
  reach = routes.search(floor, errand.id, tank)
  var spots = errand.goal.spots(@shop.jobs[errand.id]).filter(spot => reach.has(spot))
  if errand.goal != :door {
    spots.retain(spot => {
      patch = spot.square(tank.diameter)
      floor.has_room(errand.id, patch) and not crosses(errand.keep_clear, patch)
    })
  }

  (reach, spots)
}

fn Planner.first_route(self, errand: Errand, floor: Floor) -> List<Spot>? {
  (reach, spots) = @landings(errand, floor)
  reach.route_to(try spots.first())
}

// The first spot that shuts nobody in, or else the one that shuts in the fewest.
fn Planner.least_harmful(self, id: Int, spots: [Spot]) -> Spot? {
  claim if result is some(spot) { spots.has(spot) } else { spots.is_empty() }

  var best: Spot? = none, least_harm = Int.max_value()
  for i, spot in spots {
    invariant if best is some(found) {
      spots.has(found)
    } else {
      i == 0 and least_harm == Int.max_value()
    }

    harm = warnings.for_placing(@shop.jobs, @floor, id, spot).count()
    if harm == 0 { return spot }
    if harm < least_harm { (best, least_harm) = (some(spot), harm) }
  }

  best
}

// Tanks that the errand could be done without, of which none is shifted needlessly.
fn Planner.blockers(self, errand: Errand, movable: [Int]) -> List<Int>? {
  claim if result is some(ids) {
    every id in ids { movable.has(id) }
  }

  if not @is_possible_without(errand, movable) { return none }
  if movable.first_where(id => @is_possible_without(errand, [id])) is some(id) { return [id] }
  var blockers = movable.list()
  for id in movable {
    fewer = blockers.filter(other => other != id)
    if @is_possible_without(errand, fewer) { blockers = fewer }
  }

  blockers
}

fn Planner.is_possible_without(self, errand: Errand, ids: [Int]) -> Bool {
  @is_possible_on(errand, @floor.without(ids))
}

fn Planner.is_possible_on(self, errand: Errand, floor: Floor) -> Bool {
  @first_route(errand, floor) is not none
}
