// Finding routes. The search is proved both ways: a route that it finds is clear, and if it finds
// none, there is none.
import ./floor { Airspace, Floor, Tank }
import ./geometry { Spot }
import ./hall

const cell_count = hall.width * hall.depth

fn is_on_grid(spot: Spot) -> Bool { 0 <= spot.x < hall.width and 0 <= spot.y < hall.depth }

fn cell(spot: Spot) -> Int { spot.y * hall.width + spot.x }

// For each spot that a search has come to, the spot that it came from.
type Trail { came_from: List<Spot?> }
  claim @came_from.size == cell_count

fn Trail.new() -> Trail {
  claim every spot: Spot { result.before(spot) is none }

  Trail { came_from: List<Spot?>.filled(cell_count, none) }
}

fn Trail.before(self, spot: Spot) -> Spot? {
  if is_on_grid(spot) { @came_from[cell(spot)] } else { none }
}

fn Trail.has(self, spot: Spot) -> Bool { @before(spot) is not none }

fn Trail.mark(edit self, spot: Spot, from: Spot) {
  require is_on_grid(spot)
  claim every other: Spot {
    @before(other) == if other == spot { some(from) } else { (old self).before(other) }
  }

  @came_from[cell(spot)] = from
}

spec fn Trail.leads_back(self, airspace: Airspace, start: Spot) -> Bool {
  every spot: Spot {
    if @before(spot) is some(from) {
      airspace.is_open(spot) and (spot == start or (from.is_next_to(spot) and @has(from)))
    }
  }
}

spec fn Trail.has_explored(self, airspace: Airspace, spot: Spot) -> Bool {
  every next: Spot {
    if spot.is_next_to(next) and airspace.is_open(next) { @has(next) }
  }
}

pub spec fn is_route(airspace: Airspace, start: Spot, route: [Spot]) -> Bool {
  route.first() == start
    and (every i in 1..route.size { route[i - 1].is_next_to(route[i]) })
    and every spot in route { airspace.is_open(spot) }
}

// Everywhere that a load can be carried from `start`.
pub type Reach { pub readonly airspace: Airspace, pub readonly start: Spot, trail: Trail }
  claim @trail.leads_back(@airspace, @start)
  claim if @airspace.is_open(@start) { @trail.has(@start) }
  claim every spot: Spot {
    if @trail.has(spot) { @trail.has_explored(@airspace, spot) }
  }

// The search goes breadth first, so that its routes are the shortest.
pub fn Reach.new(take airspace: Airspace, start: Spot) -> Reach {
  claim result.airspace == airspace and result.start == start

  var trail = Trail()
  if not airspace.is_open(start) { return Reach { airspace, start, trail } }
  trail.mark(start, start)
  var queue: List<Spot> = [start], done = 0
  while done < queue.size {
    invariant 0 <= done <= queue.size and trail.has(start) and trail.leads_back(airspace, start)
    invariant every spot in queue { trail.has(spot) }
    invariant every spot: Spot {
      if trail.has(spot) { queue.has(spot) }
    }

    invariant every i in 0..done { trail.has_explored(airspace, queue[i]) }

    from = queue[done]
    visit(edit trail, edit queue, airspace, from, Spot { ..from, y: from.y + 1 })
    visit(edit trail, edit queue, airspace, from, Spot { ..from, x: from.x + 1 })
    visit(edit trail, edit queue, airspace, from, Spot { ..from, x: from.x - 1 })
    visit(edit trail, edit queue, airspace, from, Spot { ..from, y: from.y - 1 })
    done += 1
  }

  Reach { airspace, start, trail }
}

fn visit(edit trail: Trail, edit queue: List<Spot>, airspace: Airspace, from: Spot, next: Spot) {
  if trail.has(next) or not airspace.is_open(next) { return }
  trail.mark(next, from)
  queue.push(next)
}

pub fn Reach.has(self, spot: Spot) -> Bool { @trail.has(spot) }

pub fn Reach.route_to(self, goal: Spot) -> List<Spot>? {
  claim (result is none) == not @has(goal)
  claim if result is some(route) { is_route(@airspace, @start, route) and route.last() == goal }

  if not @has(goal) { return none }
  var route: List<Spot> = [goal]
  while route[0] != @start { route.insert(0, @trail.before(route[0]) else never) }

  route
}

// Everywhere that job `id`'s tank can be carried on this floor.
pub fn search(floor: Floor, id: Int, tank: Tank) -> Reach {
  claim result.is_for(floor, id, tank)
  claim every spot: Spot { result.has(spot) or not floor.has_route(id, tank, spot) }

  reach = Reach(floor.airspace(id, tank), tank.at)
  prove every route: List<Spot> {
    if floor.is_clear_route(id, tank, route) { reach.has(route[route.size - 1]) }
  } by {
    search_misses_nothing(reach, route)
  }

  reach
}

pub spec fn Reach.is_for(self, floor: Floor, id: Int, tank: Tank) -> Bool {
  @start == tank.at and every spot: Spot {
    @airspace.is_open(spot) == floor.can_hang(id, tank.moved_to(spot))
  }
}

pub proof fn search_misses_nothing(reach: Reach, route: [Spot]) {
  require is_route(reach.airspace, reach.start, route)
  claim reach.has(route[route.size - 1])

  if route.size > 1 { search_misses_nothing(reach, route[..route.size - 1]) }
}
