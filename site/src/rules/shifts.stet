// Getting tanks out of the way by trial and error. Nothing here has to be trusted, since the
// planner checks each shift again as it makes it into a lift.
import ./floor { Floor }
import ./geometry { Spot }
import ./routes

// A tank on the floor goes to another spot, by whatever route is clear by then.
pub data Shift { id: Int, to: Spot }

// Of shifts that leave the floor as it's wanted, enough to do that with none to spare.
pub fn needed(floor: Floor, take shifts: List<Shift>, is_wanted: fn(Floor) -> Bool) -> List<Shift> {
  var i = 0
  while i < shifts.size {
    if try_out(floor, shifts[..i] + shifts[i + 1..], is_wanted) is some(fewer) {
      // An earlier shift may have been needed only for the sake of this one.
      (shifts, i) = (fewer, 0)
    } else {
      i += 1
    }
  }

  shifts
}

// Those of the shifts that can be made, up to where the floor is as it's wanted, if it ever is.
fn try_out(start: Floor, shifts: [Shift], is_wanted: fn(Floor) -> Bool) -> List<Shift>? {
  var floor = copy start, made = List<Shift>()
  for shift in shifts {
    if is_wanted(floor) { return made }
    tank = floor.tanks[shift.id] else panic("only a tank on the floor is shifted")
    if floor.has_room(shift.id, shift.to.square(tank.diameter))
        and routes.search(floor, shift.id, tank).has(shift.to) {
      floor = floor.with_tank(shift.id, tank.moved_to(shift.to))
      made.push(shift)
    }
  }

  if is_wanted(floor) { made } else { none }
}
