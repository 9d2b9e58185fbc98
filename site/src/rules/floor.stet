// Where a tank may stand, and where the crane may carry it.
import ./geometry { Block, Meters, Patch, Spot }
import ./hall

// The works builds tanks from 2 to 4 meters across.
pub type Diameter = Int where 2 <= it <= 4

// A tank stands on a square cradle as wide as itself, whose northwest corner is `at`.
pub data Tank { at: Spot, diameter: Diameter, height: Meters }

pub fn Tank.patch(self) -> Patch { @at.square(@diameter) }

pub fn Tank.block(self) -> Block { Block { patch: @patch(), height: @height } }

pub fn Tank.moved_to(self, at: Spot) -> Tank { Tank { ..self, at } }

// A picture of the floor, on which planners can try things out. A job's id is its position in
// `tanks`, which has none for a job that's outside the hall.
pub data Floor { tanks: List<Tank?> }

pub fn Floor.ids(self) -> List<Int> {
  claim every id: Int { result.has(id) == (0 <= id < @tanks.size) }

  var ids = List<Int>()
  for id in 0..@tanks.size { ids.push(id) }

  ids
}

pub fn Floor.with_tank(self, id: Int, tank: Tank?) -> Floor {
  require 0 <= id < @tanks.size
  claim never panics
  claim result.tanks.size == @tanks.size
  claim every other, found in @tanks {
    result.tanks[other] == if other == id { tank } else { found }
  }

  var tanks = copy @tanks
  tanks[id] = tank
  Floor { tanks }
}

pub fn Floor.without(self, ids: [Int]) -> Floor {
  var tanks = copy @tanks
  for id in ids { tanks[id] = none }

  Floor { tanks }
}

// Whether job `id` could set its tank down on this patch.
pub fn Floor.has_room(self, id: Int, patch: Patch) -> Bool {
  claim result
    == (fits_hall(patch) and every other, found in @tanks {
      if other != id and found is some(standing) { not standing.patch().overlaps(patch) }
    })

  for other, found in @tanks {
    if other != id and found is some(standing) and standing.patch().overlaps(patch) { return false }
  }

  fits_hall(patch)
}

pub fn fits_hall(patch: Patch) -> Bool {
  hall.area.contains(patch) and hall.fixtures.all(fixture => not fixture.patch.overlaps(patch))
}

// Whether a tank that hangs here would strike the block, however high it was hoisted.
pub fn Tank.strikes(self, block: Block) -> Bool {
  @height + block.height > hall.hook_height and block.patch.overlaps(@patch())
}

// This is what "clear" means in every claim about routes.
pub spec fn Floor.can_hang(self, id: Int, tank: Tank) -> Bool {
  hall.area.contains(tank.patch())
    and (every fixture in hall.fixtures { not tank.strikes(fixture) })
    and every other, found in @tanks {
      if other != id and found is some(standing) { not tank.strikes(standing.block()) }
    }
}

// The floor as one load sees it, with only the things that it can't be lifted over.
pub data Airspace { diameter: Diameter, obstacles: List<Block> }

pub fn Airspace.is_open(self, spot: Spot) -> Bool {
  patch = spot.square(@diameter)
  hall.area.contains(patch) and @obstacles.all(obstacle => not obstacle.patch.overlaps(patch))
}

pub fn Floor.airspace(self, id: Int, tank: Tank) -> Airspace {
  claim result.diameter == tank.diameter
  claim every spot: Spot { result.is_open(spot) == @can_hang(id, tank.moved_to(spot)) }

  obstacles = @blocks_around(id).filter(block => tank.height + block.height > hall.hook_height)
  Airspace { diameter: tank.diameter, obstacles }
}

// Everything solid in the hall, apart from job `id`'s own tank.
pub fn Floor.blocks_around(self, id: Int) -> List<Block> {
  claim every tank: Tank {
    @can_hang(id, tank)
      == (hall.area.contains(tank.patch()) and every block in result { not tank.strikes(block) })
  }

  var blocks = copy hall.fixtures
  for other, found in @tanks {
    if other != id and found is some(standing) { blocks.push(standing.block()) }
  }

  blocks
}

// A route starts where the tank is, goes a meter at a time, and is clear all the way.
pub spec fn Floor.is_clear_route(self, id: Int, tank: Tank, route: [Spot]) -> Bool {
  route.first() == tank.at
    and (every i in 1..route.size { route[i - 1].is_next_to(route[i]) })
    and every spot in route { @can_hang(id, tank.moved_to(spot)) }
}

// This speaks of every route that there could be, and not of what a search finds.
pub spec fn Floor.has_route(self, id: Int, tank: Tank, goal: Spot) -> Bool {
  any route: List<Spot> { @is_clear_route(id, tank, route) and route.last() == goal }
}

pub fn Floor.allows_route(self, id: Int, tank: Tank, route: [Spot]) -> Bool {
  claim result == @is_clear_route(id, tank, route)

  for i in 1..route.size {
    if not route[i - 1].is_next_to(route[i]) { return false }
  }

  airspace = @airspace(id, tank)
  route.first() == tank.at and route.all(spot => airspace.is_open(spot))
}
