import ./samples { at, cluttered_shop, job_at, shop_of }

test "a refusal says what's wrong" {
  shop = shop_of([(job_at(:finished), at(11, 0)), (job_at(:inspection), at(12, 3))])
  expect assess(shop, 0, at(11, 0)) == :refused(:already_there)
  expect assess(shop, 0, at(11, 1)) == :refused(:no_room)
  expect assess(shop, 0, at(11, -1)) == :refused(:outside)
  expect assess(shop, 0, at(20, 7)) == :refused(:no_route)
  expect assess(shop, 0, at(32, 7)) == :refused(:no_route)
  expect assess(shop, 1, at(32, 7)) == :refused(:outside)
}

test "plates are there already anywhere in the yard, and nowhere else outside the hall" {
  shop = Shop([job_at(:rolling, 4)])
  for spot in [at(27, 3), at(31, 0), at(31, 10), at(50, -20)] {
    expect assess(shop, 0, spot) == :refused(:already_there)
  }

  for spot in [at(27, 4), at(31, 9), at(26, -1), at(26, 13), at(-1, 0)] {
    expect assess(shop, 0, spot) == :refused(:outside)
  }
}

test "the suggestion is the tank's own bay, or else the parking bay, or else nothing" {
  shop = shop_of([
    (job_at(:inspection, 4), at(11, 0)),
    (job_at(:inspection), at(0, 0)),
    (job_at(:polishing), at(4, 0)),
    (job_at(:inspection), at(20, 12)),
  ])
  expect shop.priority.map(id => suggest(shop, id)) == [none, at(12, 13), at(17, 0), none]
}

test "no tank ever loses its way out without a warning" (seed: u64, pick: u16) {
  var shop = cluttered_shop(seed, 9)
  before = shop.floor()
  id = Int(pick % 9)
  spots = landings(shop, id)
  :allowed(Placement { lift, warning, .. }) =
    assess(shop, id, spots.get(pick % max(spots.size, 1)) else return) else return
  expect shop.lift(lift)
  for other in shop.priority {
    if traps.is_trapped(shop.floor(), other) {
      expect traps.is_trapped(before, other) or warning.now.has(other)
    }
  }
}

test "a finished tank with a way out is shipped by a drop on the truck" {
  var shop = shop_of([(job_at(:finished), at(27, 0))])
  :allowed(Placement { lift, warning, .. }) =
    assess(shop, 0, at(each(28, 50), each(5, 7, 9))) else panic("it's clear")
  expect lift.ships and lift.meters() == 6 and warning.count() == 0
  expect shop.lift(lift) and shop.is_done()
  expect landings(shop, 0).is_empty() and suggest(shop, 0) is none
}

test "a tank that ships leaves trapped just those that something else blocks" {
  shop = shop_of([
    (job_at(:finished), at(11, 0)), (job_at(:finished), at(12, 3)), (job_at(:finished), at(27, 7)),
  ])
  expect shop.priority.filter(id => traps.is_trapped(shop.floor(), id)) == [0, 1]
  expect assess(shop, 2, at(32, 7)) is :allowed(Placement { still_trapped, .. })
    and still_trapped == Trapped { now: [0], later: [] }
}

test "a tall tank that's penned in its bay can only be set down inside it" {
  shop = shop_of([(job_at(:finished, 4), at(11, 0)), (job_at(:finished, 4), at(11, 5))])
  expect landings(shop, 0) == [at(11, 0), at(12, 0), at(11, 1), at(12, 1)]
}

fn harm_at(shop: Shop, id: Int, spot: Spot) -> Int? {
  if assess(shop, id, spot) is :allowed(Placement { warning, .. }) { warning.count() } else { none }
}

test "no other place in its bay would shut in fewer tanks than the suggested one" {
  var real_choices = 0
  for seed in 0..30 {
    shop = cluttered_shop(u64(seed), 12)
    for id, job in shop.jobs {
      spot = suggest(shop, id) else continue
      bay = hall.bay_around(spot.square(job.order.diameter)) else panic("it's in no bay")
      harms = bay.patch.spots_for(job.order.diameter).filter_map(it => harm_at(shop, id, it))
      expect harm_at(shop, id, spot) == harms.min()
      if harms.min() != harms.max() { real_choices += 1 }
    }
  }

  expect real_choices >= 10
}
