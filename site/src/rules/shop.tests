import ./samples { at, job_at, order_of, shop_of }

fn eastward(id: Int, from: Int, to: Int, ships: Bool = false) -> Lift {
  Lift { id, route: List.filled_by(to - from + 1, step => at(from + step, 7)), ships }
}

test "a tall tank can be brought up to another, but not onto it or past it" {
  var shop = shop_of([(job_at(:finished), at(10, 7)), (job_at(:polishing), at(15, 7))])
  expect not shop.lift(eastward(0, 10, 13))
  expect not shop.lift(eastward(0, 10, 20))
  expect shop.lift(eastward(0, 10, 12))
  expect shop.jobs[0].place == :floor(at(12, 7)) and shop.crane_free_at == 1
}

test "a rolled shell can be lifted over a tall tank, but not set down on it" {
  var shop = shop_of([(job_at(:welding), at(10, 7)), (job_at(:polishing), at(15, 7))])
  expect not shop.lift(eastward(0, 10, 17))
  expect shop.lift(eastward(0, 10, 18))
}

test "a tank ships only when it's finished, only by the door, and only once" {
  var shop = shop_of([(job_at(:finished, height: 4), at(10, 7)), (job_at(:water_test), at(15, 7))])
  expect not shop.lift(eastward(1, 15, 27, ships: true))
  expect not shop.lift(eastward(0, 10, 26, ships: true))
  expect shop.lift(eastward(0, 10, 27, ships: true))
  expect not shop.lift(eastward(0, 27, 27, ships: true)) and not shop.lift(eastward(0, 27, 27))
}

test "the two welding crews go to the most urgent of three tanks" {
  var shop = shop_of([0, 3, 6].map(x => (job_at(:welding), at(x, 0))))
  shop.work_an_hour()
  shop.set_priority([2, 0, 1])
  for _ in 0..2 { shop.work_an_hour() }

  expect shop.jobs.map(job => job.hours_done) == [3, 1, 2]
}

test "an urgent tank that's outside its bay takes no crew" {
  shop = shop_of([(job_at(:polishing), at(12, 12)), (job_at(:polishing), at(17, 0))])
  expect shop.staffed() == [1]
}

test "parking runs out after forty working hours" {
  var shop = shop_of([(job_at(:polishing), at(12, 12))])
  shop.set_parked(0, true)
  for _ in 0..39 { shop.work_an_hour() }

  expect shop.is_parked(0)
  shop.work_an_hour()
  expect not shop.is_parked(0)
}

test "a waiver partway through the test frees its crew for the next tank, and ends no parking" {
  var shop = shop_of([24, 27].map(x => (job_at(:water_test), at(x, 0))))
  shop.set_parked(0, true)
  shop.work_an_hour()
  expect shop.staffed() == [0]
  shop.waive_test(0)
  expect shop.staffed() == [1] and shop.is_parked(0)
  expect shop.jobs[0].stage == :finished and shop.jobs[0].place == :floor(at(24, 0))
}

test "only plates in the yard can be cancelled, and then nothing can lift them" {
  var shop = Shop(List.filled(3, job_at(:rolling)))
  _ = shop.lift(shop.lift_to(0, at(2, 11)) else panic("it's clear"))
  fetch = shop.lift_to(1, at(6, 11)) else panic("it's clear")
  expect not shop.cancel_order(0) and shop.cancel_order(1) and not shop.cancel_order(1)
  expect shop.priority == [0, 2] and shop.jobs.size == 3
  expect not shop.lift(fetch) and shop.lift_to(1, at(6, 11)) is none
}

test "a new order gets the next number, even if the last was cancelled" {
  var shop = Shop(List.filled(3, job_at(:rolling)))
  expect shop.cancel_order(2)
  shop.take_order(order_of(4, 8), 1)
  expect shop.priority == [0, 3, 1] and shop.jobs[3] == Job(order_of(4, 8))
}

test "twenty orders can be open, and numbers stop at 99" {
  var shop = Shop(List.filled(19, job_at(:rolling)))
  for id in 19..98 {
    shop.take_order(order_of(2, 3), 0)
    expect shop.limit_reached() == Limit.open_orders
    expect shop.cancel_order(id) and shop.limit_reached() is none
  }

  shop.take_order(order_of(2, 3), 0)
  expect shop.cancel_order(98) and shop.limit_reached() == Limit.numbers
}
