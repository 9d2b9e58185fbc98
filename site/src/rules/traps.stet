// Which tanks can reach the door, and which ones a change to the floor would shut in.
import ./floor { Floor, Tank }
import ./geometry { Spot }
import ./hall
import ./routes { Reach }

spec fn leads_out(floor: Floor, id: Int, tank: Tank, route: [Spot]) -> Bool {
  floor.is_clear_route(id, tank, route)
    and hall.is_at_door(route[route.size - 1].square(tank.diameter))
}

// This speaks of every route that there could be, and not of what a search finds.
pub spec fn has_no_way_out(floor: Floor, id: Int) -> Bool {
  floor.tanks[id] is some(tank)
    and every route: List<Spot> { not leads_out(floor, id, tank, route) }
}

pub fn way_out(floor: Floor, id: Int, tank: Tank) -> List<Spot>? {
  claim if result is some(route) { leads_out(floor, id, tank, route) }
  claim if result is none {
    every route: List<Spot> { not leads_out(floor, id, tank, route) }
  }

  reach = Reach(floor.airspace(id, tank), tank.at)
  exit = exit_within(reach, tank) else {
    prove every route: List<Spot> { not leads_out(floor, id, tank, route) } by {
      if leads_out(floor, id, tank, route) { routes.search_misses_nothing(reach, route) }
    }

    return none
  }

  reach.route_to(exit)
}

// The place in the doorway that's most nearly in line with the tank.
fn exit_within(reach: Reach, tank: Tank) -> Spot? {
  claim if result is some(spot) {
    reach.has(spot) and hall.is_at_door(spot.square(tank.diameter))
  }

  claim if result is none {
    every spot: Spot {
      not (reach.has(spot) and hall.is_at_door(spot.square(tank.diameter)))
    }
  }

  hall.exits(tank.diameter)
    .filter(spot => reach.has(spot))
    .min_by(spot => (spot.y - tank.at.y).abs())
}

pub fn is_trapped(floor: Floor, id: Int) -> Bool {
  claim result == has_no_way_out(floor, id)

  floor.tanks[id] is some(tank) and way_out(floor, id, tank) is none
}

// The jobs that are trapped on the floor `after`, and weren't on the floor `before`.
pub fn shut_in(before: Floor, after: Floor) -> List<Int> {
  claim every id: Int {
    result.has(id)
      == (0 <= id < after.tanks.size
        and has_no_way_out(after, id)
        and not has_no_way_out(before, id))
  }

  after.ids().filter(id => is_trapped(after, id) and not is_trapped(before, id))
}
