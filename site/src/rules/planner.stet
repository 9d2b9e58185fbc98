// Works out the lifts that get a tank to a goal, shifting whatever is in its way. A plan is short,
// but may not be the shortest.
import ./floor { Floor, Tank }
import ./geometry { Patch, Spot }
import ./goals { Goal }
import ./hall
import ./job { Job }
import ./routes { Reach }
import ./shop { Lift, Shop }
import ./warnings

// The last lift is job `id`'s own. No other job is moved unless it's in `movable`.
pub fn plan(shop: Shop, id: Int, goal: Goal, movable: [Int], most_pulls: Size = 2) -> List<Lift>? {
  errand = Errand { id, goal }
  if not Planner(shop).is_possible_without(errand, movable) { return none }
  for pulls in 0..=most_pulls {
    if Planner(shop).untangle(errand, movable, pulls) is some(lifts) { return lifts }
  }

  none
}

// `floor` is as it will be after the lifts so far.
type Planner { jobs: [Job], floor: Floor, lifts: List<Lift> = [] }

fn Planner.new(shop: Shop) -> Planner { Planner { jobs: shop.jobs, floor: shop.floor() } }

// `keep_clear` has the lanes that other tanks are waiting to use.
type Errand { id: Int, goal: Goal, keep_clear: List<Patch> = [] }

// Blockers can block each other. Pulling a tank or two out of the knot first usually undoes it, but
// each pull multiplies the work.
fn Planner.untangle(take self, errand: Errand, movable: [Int], pulls: Size) -> List<Lift>? {
  if pulls == 0 {
    return if @bring(errand, movable) { @lifts } else { none }
  }

  for id in [errand.id] + movable.filter(other => other != errand.id) {
    tank = @floor.tanks[id] else continue
    var attempt = copy self
    if not attempt.lift_directly(Errand {
      id,
      goal: :aside,
      keep_clear: [tank.patch(), hall.aisle],
    }) {
      continue
    }

    if attempt.untangle(errand, movable, pulls - 1) is some(lifts) { return lifts }
  }

  none
}

// Each level of the recursion has one less tank that it may move.
fn Planner.bring(edit self, errand: Errand, movable: [Int]) -> Bool {
  if @lift_directly(errand) { return true }
  others = movable.filter(id => id != errand.id and @floor.tanks[id] is not none)
  blockers = @blockers(errand, others) else return false
  route = @first_route(errand, @floor.without(blockers)) else return false
  lanes = errand.keep_clear + route.map(spot => spot.square(@tank(errand.id).diameter))
  for id in blockers {
    // It may have been shifted already, to let an earlier blocker out.
    if not crosses(lanes, @tank(id).patch()) { continue }
    if not @bring(Errand { id, goal: :aside, keep_clear: copy lanes }, others) { return false }
  }

  @lift_directly(errand)
}

fn Planner.tank(self, id: Int) -> Tank { @floor.tanks[id] else @jobs[id].load() }

fn crosses(lanes: [Patch], patch: Patch) -> Bool { lanes.any(lane => lane.overlaps(patch)) }

fn Planner.lift_directly(edit self, errand: Errand) -> Bool {
  (reach, spots) = @landings(errand, @floor)
  ships = errand.goal == :door
  spot = (if ships { spots.first() } else { @least_harmful(errand.id, spots) }) else return false
  @lifts.push(Lift {
    id: errand.id,
    route: reach.route_to(spot) else panic("it was reached"),
    ships,
  })

  @floor.tanks[errand.id] = if ships { none } else { @tank(errand.id).moved_to(spot) }
  true
}

// The spots on this floor that meet the errand, are free and can be reached, with the best first.
fn Planner.landings(self, errand: Errand, floor: Floor) -> (Reach, List<Spot>) {
  tank = @tank(errand.id)
  reach = Reach(floor.airspace(errand.id, tank), tank.at)
  var spots = errand.goal.spots(@jobs[errand.id]).filter(spot => reach.has(spot))
  if errand.goal != :door {
    spots.retain(spot => {
      patch = spot.square(tank.diameter)
      floor.has_room(errand.id, patch) and not crosses(errand.keep_clear, patch)
    })
  }

  (reach, spots)
}

fn Planner.first_route(self, errand: Errand, floor: Floor) -> List<Spot>? {
  (reach, spots) = @landings(errand, floor)
  reach.route_to(try spots.first())
}

// The first spot that shuts nobody in, or else the one that shuts in the fewest.
fn Planner.least_harmful(self, id: Int, spots: [Spot]) -> Spot? {
  var best: Spot? = none, least_harm = Int.max_value()
  for spot in spots {
    harm = warnings.for_placing(@jobs, @floor, id, spot).count()
    if harm == 0 { return spot }
    if harm < least_harm { (best, least_harm) = (some(spot), harm) }
  }

  best
}

// Tanks that the errand could be done without, of which none is shifted needlessly.
fn Planner.blockers(self, errand: Errand, movable: [Int]) -> List<Int>? {
  if not @is_possible_without(errand, movable) { return none }
  if movable.first_where(id => @is_possible_without(errand, [id])) is some(id) { return [id] }
  var blockers = movable.list()
  for id in movable {
    fewer = blockers.filter(other => other != id)
    if @is_possible_without(errand, fewer) { blockers = fewer }
  }

  blockers
}

fn Planner.is_possible_without(self, errand: Errand, ids: [Int]) -> Bool {
  @first_route(errand, @floor.without(ids)) is not none
}
