import random
import ./job { Job, Mark, Place }
import ./opening
import ./samples { at, cluttered_shop, gridlocked_shop, job_at, order_of, played_out, shop_of }

test "a lone tank ships after the sum of its stages" {
  outlook = of(Shop([job_at(:rolling)]))[0]
  expect outlook.spans.map(span => (span.from, span.to))
    == [(0, 8), (8, 34), (34, 40), (40, 52), (52, 63)]
  expect outlook.ships_at == 63
}

test "a tank parked in the doorway holds up a finished one until its week is over" {
  var shop = shop_of([(job_at(:finished), at(27, 0)), (job_at(:polishing), at(27, 7))])
  expect of(shop)[0].ships_at == 0
  shop.set_parked(1, true)
  expect of(shop)[0].ships_at == 40
}

test "failing a finished tank's weld costs a repair, an inspection, a polish and a water test" {
  var shop = shop_of([(job_at(:finished), at(27, 0))])
  shop.fail_weld(0)
  expect of(shop)[0].ships_at == 8 + 6 + 12 + 11
}

test "a flaw counts from when the X-ray shows it, and failing the weld then saves time" {
  var shop = Shop([Job(order_of(3, 6), :hidden_flaw)])
  expect of(shop)[0].ships_at == 63
  while shop.jobs[0].weld != :porous { _ = driver.run_an_hour(edit shop) }

  expect of(shop)[0].ships_at == 63 + 37
  shop.fail_weld(0)
  expect of(shop)[0].ships_at == 35 + 37
}

test "a waiver saves the hours of the test, until an X-ray shows pores" {
  var shop = Shop([Job(order_of(3, 6), :hidden_flaw)])
  shop.waive_test(0)
  expect of(shop)[0].ships_at == 63 - 11 and of(shop)[0].spans.last()?.stage == Stage.polishing
  while shop.jobs[0].weld != :porous { _ = driver.run_an_hour(edit shop) }

  expect of(shop)[0].ships_at == 63 + 37
}

// By the `ending`, each order in the book has shipped at the hour that was forecast at the `start`.
fn expect_as_forecast(start: Shop, ending: Shop) {
  outlooks = of(start)
  for id in start.priority {
    expect outlooks[id].ships_at.map(hour => Place.shipped(hour)) == ending.jobs[id].place
  }
}

test "with tests waived and welds failed at any time, every tank ships as forecast" {
  var shop = opening.shop(), dice = random.new(u64(each(0..30)))
  shop.forget_hidden_flaws()
  for _ in 0..8 {
    for _ in 0..dice.below(12) { _ = driver.run_an_hour(edit shop) }

    shop.waive_test(dice.below(12))
    if dice.below(2) == 0 { shop.fail_weld(dice.below(12)) }
  }

  ending = played_out(shop)
  expect_as_forecast(shop, ending)
  for job in ending.jobs {
    expect job.card.last()?.mark
      == if job.has_waiver { Mark.test_waived } else { :done(:water_test) }
  }
}

test "if the foreman does nothing, every tank ships at the hour that was forecast" (seed: u64) {
  var shop = cluttered_shop(seed, 7)
  shop.set_parked(6, true)
  expect_as_forecast(shop, played_out(shop))
}

test "a standstill ends at the very hour that each parking runs out" {
  var shop = shop_of([(job_at(:finished), at(27, 0)), (job_at(:finished), at(0, 0))])
  shop.set_parked(0, true)
  for _ in 0..7 { shop.work_an_hour() }

  shop.set_parked(1, true)
  expect of(shop).map(outlook => outlook.ships_at) == [40, 47]
}

test "a gridlocked floor has all its dates, and they come true, with a tank parked or not" {
  var shop = gridlocked_shop()
  shop.set_parked(0, each(false, true))
  expect_as_forecast(shop, played_out(shop))
}

test "orders of any size, taken and cancelled at any time, ship as forecast" {
  var shop = opening.shop(), dice = random.new(u64(each(0..30)))
  shop.forget_hidden_flaws()
  for _ in 0..12 {
    for _ in 0..dice.below(8) { _ = driver.run_an_hour(edit shop) }

    _ = shop.cancel_order(dice.below(shop.jobs.size))
    if shop.limit_reached() is not none { continue }
    order = order_of(2 + dice.below(3), 3 + dice.below(6))
    shop.take_order(order, dice.below(shop.priority.size + 1))
  }

  expect_as_forecast(shop, played_out(shop))
}
