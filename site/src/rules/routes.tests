import ./floor { Tank }
import ./samples { at, floor_of, tank_at }

fn reach_of(load: Tank, others: List<Tank>) -> Reach {
  Reach(floor_of([load] + others).airspace(0, load), load.at)
}

test "a low tank goes straight over a partition, and a tall one goes round by the aisle" {
  expect reach_of(tank_at(7, 0, 3, 5), []).route_to(at(11, 0))?.size == 1 + 4
  expect reach_of(tank_at(7, 0, 3, 6), []).route_to(at(11, 0))?.size == 1 + 6 + 4 + 6
}

test "a gap lets a tank through only if it's as wide as the tank" {
  wall: List<Tank> = [tank_at(9, 9, 3, 8), tank_at(9, 12, 4, 8)]
  expect reach_of(tank_at(0, 0, 3, 7), wall).has(at(20, 7))
  expect reach_of(tank_at(0, 0, 4, 7), wall).route_to(at(20, 7)) is none
}

test "a tank can stay where it is, but can't go through the wall" {
  reach = reach_of(tank_at(0, 0, 2, 3), [])
  expect reach.route_to(at(0, 0)) == some([at(0, 0)])
  expect reach.has(at(28, 0)) and not reach.has(at(29, 0)) and not reach.has(at(-1, 1))
}
