// Getting tanks out of the way by trial and error. Nothing here has to be trusted, since the
// planner checks each shift again as it makes it into a lift.
import random
import ./floor { Floor, Tank }
import ./geometry { Spot }
import ./hall
import ./routes

// A tank on the floor goes to another spot, by whatever route is clear by then.
pub data Shift { id: Int, to: Spot }

// One walk nearly always gets there, in a few dozen shifts. Further ones look for a shorter way.
pub const ample_walks = 10
const longest_walk = 300

// Shifts these tanks about at random, until the floor is as it's wanted. The dice always fall the
// same way, or a forecast wouldn't come true.
pub fn search(start: Floor, ids: [Int], walks: Size, is_wanted: fn(Floor) -> Bool) -> List<Shift>? {
  var dice = random.new(0), best: List<Shift>? = none
  for _ in 0..walks {
    var floor = copy start, walk = List<Shift>()
    for _ in 1..(best?.size else longest_walk) {
      id = try dice.choice(ids)
      tank = floor.tanks[id] else panic("only a tank on the floor is shifted")
      to = random_spot(floor, id, tank, edit dice) else continue
      floor = floor.with_tank(id, tank.moved_to(to))
      walk.push(Shift { id, to })
      if is_wanted(floor) {
        best = walk
        break
      }
    }
  }

  best
}

// Any spot that the tank can get to, but most often one that's out of the aisle and far from the
// door.
fn random_spot(floor: Floor, id: Int, tank: Tank, edit dice: random.Rng) -> Spot? {
  (reach, side) = (routes.search(floor, id, tank), tank.diameter)
  spots = hall.area.spots_for(side)
    .filter(spot => reach.has(spot) and floor.has_room(id, spot.square(side)))
  dice.sample(spots, 1 + dice.below(40))
    .min_by(spot => (hall.aisle.overlaps(spot.square(side)), spot.x))
}

// Of shifts that leave the floor as it's wanted, enough to do that with none to spare.
pub fn needed(floor: Floor, take shifts: List<Shift>, is_wanted: fn(Floor) -> Bool) -> List<Shift> {
  var i = 0
  while i < shifts.size {
    if try_out(floor, shifts[..i] + shifts[i + 1..], is_wanted) is some(fewer) {
      // An earlier shift may have been needed only for the sake of this one.
      (shifts, i) = (fewer, 0)
    } else {
      i += 1
    }
  }

  shifts
}

// Those of the shifts that can be made, up to where the floor is as it's wanted, if it ever is.
fn try_out(start: Floor, shifts: [Shift], is_wanted: fn(Floor) -> Bool) -> List<Shift>? {
  var floor = copy start, made = List<Shift>()
  for shift in shifts {
    if is_wanted(floor) { return made }
    tank = floor.tanks[shift.id] else panic("only a tank on the floor is shifted")
    if floor.has_room(shift.id, shift.to.square(tank.diameter))
        and routes.search(floor, shift.id, tank).has(shift.to) {
      floor = floor.with_tank(shift.id, tank.moved_to(shift.to))
      made.push(shift)
    }
  }

  if is_wanted(floor) { made } else { none }
}
