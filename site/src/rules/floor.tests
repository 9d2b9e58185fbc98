import ./samples { at, floor_of, tank_at }

test "tanks may touch, but not share floor, however low they are" {
  floor = floor_of([tank_at(0, 6, 3, 1), tank_at(5, 6, 3, 1)])
  expect floor.has_room(0, at(2, 6).square(3))
  expect not floor.has_room(0, at(3, 8).square(3))
}

test "a tank can't stand on a partition, or partly outside" {
  floor = floor_of([tank_at(0, 6, 3, 1)])
  expect floor.has_room(0, at(7, 0).square(3))
  expect not floor.has_room(0, at(8, 0).square(3))
  expect not floor.has_room(0, at(28, 7).square(3))
  expect not floor.has_room(0, at(0, -1).square(3))
}

test "one tank passes over another only if both fit under the hook" {
  height = each(1..=8)
  load = tank_at(0, 6, 2, height)
  floor = floor_of([load, tank_at(2, 6, 2, 6)])
  route = [at(0, 6), at(1, 6), at(2, 6), at(3, 6), at(4, 6)]
  expect floor.allows_route(0, load, route) == (height <= 4)
}

test "a route can't be empty, start elsewhere, jump or cut a corner" {
  load = tank_at(0, 6, 2, 3)
  floor = floor_of([load])
  expect floor.allows_route(0, load, [at(0, 6), at(1, 6), at(1, 7)])
  expect not floor.allows_route(0, load, [])
  expect not floor.allows_route(0, load, [at(1, 6), at(2, 6)])
  expect not floor.allows_route(0, load, [at(0, 6), at(2, 6)])
  expect not floor.allows_route(0, load, [at(0, 6), at(1, 7)])
}

test "every bay is inside the hall, and clear of the fixtures, the aisle and the other bays" {
  for bay in hall.Bay.all {
    expect hall.area.contains(bay.patch) and not bay.patch.overlaps(hall.aisle)
    expect hall.fixtures.all(fixture => not fixture.patch.overlaps(bay.patch))
    expect hall.Bay.all.filter(other => other.patch.overlaps(bay.patch)) == [bay]
  }
}
