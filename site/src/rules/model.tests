// A slow, plain picture of the hall, square by square, to compare placements with. It has its own
// numbers and its own geometry on purpose, since the claims share those with the code.
import random
import ./geometry { Spot }
import ./job { Job }
import ./placement { Placement, Refusal }
import ./samples { at, job_at }
import ./shop { Shop }
import ./order

// The northwest corner, width, depth and height of each partition, the rolls and the office.
const fixtures = [
  (10, 0, 1, 6, 5), (16, 0, 1, 6, 5), (23, 0, 1, 6, 5), (0, 11, 2, 5, 2), (26, 12, 4, 4, 3),
]

// The height of what stands on each square meter, leaving out job `id`'s own tank.
fn skyline(shop: Shop, id: Int) -> List<List<Int>> {
  var solids = fixtures.list(), heights = List.filled(30, List.filled(16, 0))
  for other, job in shop.jobs {
    if other != id and job.place is :floor(spot) {
      solids.push((spot.x, spot.y, job.order.diameter, job.order.diameter, job.height()))
    }
  }

  for (west, north, width, depth, height) in solids {
    for x in west..west + width {
      for y in north..north + depth { heights[x][y] = height }
    }
  }

  heights
}

// The tallest thing under a tank, or none if part of the tank is outside the hall.
fn tallest_under(heights: [List<Int>], spot: Spot, side: Int) -> Int? {
  var tallest = 0
  for x in spot.x..spot.x + side {
    for y in spot.y..spot.y + side { tallest = max(tallest, try (try heights.get(x)).get(y)) }
  }

  tallest
}

fn flood(shop: Shop, id: Int) -> Set<Spot> {
  (job, heights) = (shop.jobs[id], skyline(shop, id))
  side = job.order.diameter
  var reached = Set<Spot>()
  var to_try: List<Spot> = [if job.place is :floor(spot) { spot } else { at(30 - side, 7) }]
  while to_try.pop() is some(spot) {
    tallest = tallest_under(heights, spot, side) else continue
    if reached.has(spot) or tallest + job.height() > 10 { continue }
    reached.add(spot)
    for (east, south) in [(1, 0), (-1, 0), (0, 1), (0, -1)] {
      to_try.push(at(spot.x + east, spot.y + south))
    }
  }

  reached
}

fn trapped(shop: Shop) -> List<Int> {
  shop.priority.filter(id => {
    side = shop.jobs[id].order.diameter
    shop.jobs[id].place is :floor(_)
      and not flood(shop, id).any(spot => spot.x == 30 - side and 6 <= spot.y <= 11 - side)
  })
}

fn trapped_once_the_crews_are_done(take shop: Shop) -> List<Int> {
  while not shop.staffed().is_empty() { shop.work_an_hour() }

  trapped(shop)
}

// Three shells that are tried in the welding bay, and five tall tanks that are tried anywhere.
fn shop_with_shells(seed: u64) -> Shop {
  var dice = random.new(seed), jobs = List<Job>()
  for id in 0..8 {
    stage = if id < 3 { order.Stage.welding } else { :finished }
    jobs.push(job_at(stage, 2 + dice.below(3), 4 + dice.below(5)))
  }

  var shop = Shop(jobs)
  for id in 0..8 {
    for _ in 0..10 {
      (width, depth) = if id < 3 { (8, 4) } else { (29, 15) }
      if shop.lift(shop.lift_to(id, at(dice.below(width), dice.below(depth))) else continue) {
        break
      }
    }
  }

  shop
}

test "every spot in and round the hall is allowed or refused as the plain picture says" {
  seed = each(0..8)
  (shop, id) = (shop_with_shells(u64(seed)), seed)
  (job, heights, reached) = (shop.jobs[id], skyline(shop, id), flood(shop, id))
  landings = placement.landings(shop, id)
  for spot in geometry.Patch { x: -1, y: -1, width: 32 - job.order.diameter, depth: 18 }.spots_for(
    1
  ) {
    tallest = tallest_under(heights, spot, job.order.diameter)
    expected: Refusal? = match tallest {
      none => :outside
      some(0) if job.place == :floor(spot) => :already_there
      some(0) => if reached.has(spot) { none } else { :no_route }
      some(_) => :no_room
    }

    expect expected
      == if placement.assess(shop, id, spot) is :refused(why) { some(why) } else { none }
    expect landings.has(spot) == (tallest == 0 and reached.has(spot))
  }
}

test "a warning names just the tanks that turn out to be shut in, once the lift and the work are done" {
  var shut_in_now = 0, shut_in_later = 0, left_trapped = 0, left_doomed = 0
  for seed in 0..150 {
    (shop, id) = (shop_with_shells(u64(seed)), seed % 8)
    spots = placement.landings(shop, id).filter(spot => spot.y <= 7 and not 8 < spot.x < 24)
    spot = spots.get(seed * 7 % max(spots.size, 1)) else continue
    :allowed(Placement { lift, warning, still_trapped }) =
      placement.assess(shop, id, spot) else continue
    var placed = copy shop
    expect placed.lift(lift)
    (before, doomed) = (trapped(shop), trapped_once_the_crews_are_done(copy shop))
    now = trapped(placed).filter(other => not before.has(other))
    later = trapped_once_the_crews_are_done(placed)
      .filter(other => not doomed.has(other) and not now.has(other))
    expect warning.now == now and warning.later == later
    expect still_trapped.now == trapped(placed).filter(other => before.has(other))
    named = now + later + still_trapped.now
    expect still_trapped.later
      == trapped_once_the_crews_are_done(placed).filter(other => not named.has(other))
    left_trapped += still_trapped.now.size
    left_doomed += still_trapped.later.size
    shut_in_now += now.size
    shut_in_later += later.size
  }

  expect shut_in_now >= 10 and shut_in_later >= 10 and left_trapped >= 10 and left_doomed >= 10
}

test "past the east wall, a finished tank of any size ships from the truck alone" {
  (side, norths_on_the_truck) = each((2, (5, 10)), (3, (5, 9)), (4, (4, 9)))
  shop = samples.shop_of([(job_at(:finished, side), at(24, 0))])
  for x in [31 - side, 33, 50] {
    for y in -20..=30 {
      verdict = placement.assess(shop, 0, at(x, y))
      if norths_on_the_truck.0 <= y <= norths_on_the_truck.1 {
        expect verdict is :allowed(Placement { lift, .. }) and lift.ships
      } else {
        expect verdict == :refused(:outside)
      }
    }
  }
}
