import ./samples { at, floor_of, tank_at }

test "a tall tank in the doorway traps the tall ones, but not the low ones" {
  floor = floor_of([tank_at(0, 0, 3, 7), tank_at(4, 0, 3, 4), tank_at(27, 7, 3, 6)])
  expect floor.ids().filter(id => is_trapped(floor, id)) == [0]
}

test "the way out ends in the doorway" {
  tank = tank_at(27, 0, 3, 7)
  expect way_out(floor_of([tank]), 0, tank) == some(List.filled_by(7, y => at(27, y)))
}

test "a tank at the side of the doorway shuts in only those too wide for the gap" {
  before = floor_of([tank_at(0, 0, 3, 7), tank_at(4, 0, 2, 7), tank_at(12, 12, 3, 6)])
  expect shut_in(before, before.with_tank(2, tank_at(27, 8, 3, 6))) == [0]
  expect shut_in(before, before.with_tank(2, tank_at(27, 7, 3, 6))) == [0, 1]
  expect shut_in(before, before.with_tank(2, tank_at(15, 12, 3, 6))) == []
}

test "a job that's outside the hall isn't trapped" {
  expect not is_trapped(Floor { tanks: [none, tank_at(27, 7, 3, 8)] }, 0)
}
