// Which tanks can reach the door, and which ones a change to the floor would shut in.
import ./floor { Floor, Tank }
import ./geometry { Spot }
import ./hall
import ./routes { Reach }

spec fn leads_out(floor: Floor, id: Int, tank: Tank, route: [Spot]) -> Bool {
  floor.is_clear_route(id, tank, route)
    and hall.is_at_door(route[route.size - 1].square(tank.diameter))
}

// This speaks of every route that there could be, and not of what a search finds.
pub spec fn has_no_way_out(floor: Floor, id: Int) -> Bool {
  floor.tanks[id] is some(tank)
    and every route: List<Spot> { not leads_out(floor, id, tank, route) }
}

pub fn way_out(floor: Floor, id: Int, tank: Tank) -> List<Spot>? {
  claim if result is some(route) { leads_out(floor, id, tank, route) }
  claim if result is none {
    every route: List<Spot> { not leads_out(floor, id, tank, route) }
  }

  reach = Reach(floor.airspace(id, tank), tank.at)
  exit = exit_within(reach, tank) else {
    prove every route: List<Spot> { not leads_out(floor, id, tank, route) } by {
      if leads_out(floor, id, tank, route) { routes.search_misses_nothing(reach, route) }
    }

    return none
  }

  reach.route_to(exit)
}

// The place in the doorway that's most nearly in line with the tank.
fn exit_within(reach: Reach, tank: Tank) -> Spot? {
  claim if result is some(spot) {
    reach.has(spot) and hall.is_at_door(spot.square(tank.diameter))
  }

  claim if result is none {
    every spot: Spot {
      not (reach.has(spot) and hall.is_at_door(spot.square(tank.diameter)))
    }
  }

  hall.exits(tank.diameter)
    .filter(spot => reach.has(spot))
    .min_by(spot => (spot.y - tank.at.y).abs())
}

pub fn is_trapped(floor: Floor, id: Int) -> Bool {
  claim result == has_no_way_out(floor, id)

  floor.tanks[id] is some(tank)
    and not has_a_plain_way_out(floor, id, tank)
    and way_out(floor, id, tank) is none
}

// Most tanks can go straight to the aisle and then along it. Trying that before a search saves up
// to half of a forecast's time.
fn has_a_plain_way_out(floor: Floor, id: Int, tank: Tank) -> Bool {
  claim if result {
    any route: List<Spot> { leads_out(floor, id, tank, route) }
  }

  for exit in hall.exits(tank.diameter) {
    var route: List<Spot> = [tank.at]
    for y in tank.at.y + 1..=exit.y { route.push(Spot { ..tank.at, y }) }
    for y in reverse exit.y..tank.at.y { route.push(Spot { ..tank.at, y }) }
    for x in tank.at.x + 1..=exit.x { route.push(Spot { ..exit, x }) }

    if route.last() == exit and floor.allows_route(id, tank, route) { return true }
  }

  false
}

// Whether a job is trapped on the floor `after`, and wasn't on the floor `before`.
pub spec fn is_shut_in(before: Floor, after: Floor, id: Int) -> Bool {
  0 <= id < after.tanks.size and has_no_way_out(after, id) and not has_no_way_out(before, id)
}

pub fn shut_in(before: Floor, after: Floor) -> List<Int> {
  claim every id: Int { result.has(id) == is_shut_in(before, after, id) }

  after.ids().filter(id => is_trapped(after, id) and not is_trapped(before, id))
}

// The jobs that are trapped on both floors, in the order of their ids.
pub fn still_trapped(before: Floor, after: Floor) -> List<Int> {
  claim every id: Int {
    result.has(id)
      == (0 <= id < after.tanks.size and has_no_way_out(before, id) and has_no_way_out(after, id))
  }

  claim every i in 1..result.size { result[i - 1] < result[i] }

  var ids = List<Int>()
  for id in 0..after.tanks.size {
    if is_trapped(before, id) and is_trapped(after, id) { ids.push(id) }
  }

  ids
}

// Whether each tank on the floor `low` is on the floor `high` too, in the same place and no lower.
pub spec fn is_under(low: Floor, high: Floor) -> Bool {
  low.tanks.size == high.tanks.size and every id, found in low.tanks {
    if found is some(tank) {
      high.tanks[id] is some(other)
        and other.patch() == tank.patch()
        and other.height >= tank.height
    }
  }
}

pub proof fn more_steel_frees_nobody(low: Floor, high: Floor, id: Int) {
  require is_under(low, high) and 0 <= id < low.tanks.size
  claim if has_no_way_out(low, id) { has_no_way_out(high, id) }

  // Any route out of the higher floor is a route out of the lower one too.
  if low.tanks[id] is some(tank) and high.tanks[id] is some(taller) {
    prove every route: List<Spot> {
      if leads_out(high, id, taller, route) { leads_out(low, id, tank, route) }
    }
  }
}
