import random
import ./exit
import ./forecast
import ./order { Order }
import ./quoting { Request }
import ./samples {
  after_the_two_moves, at, cluttered_shop, crowded_shop, gridlocked_shop, job_at, order_of,
  played_out, shop_of,
}

fn next_moved(shop: Shop) -> List<Int> { next_lifts(shop).map(lift => lift.id) }

test "the most urgent tank gets the bay, and the other waits" {
  var shop = shop_of([(job_at(:polishing), at(12, 12)), (job_at(:polishing), at(16, 12))])
  shop.set_priority([1, 0])
  expect run_an_hour(edit shop).map(lift => lift.id) == [1]
  expect next_moved(shop) == []
  shop.set_priority([0, 1])
  expect next_moved(shop) == [0]
}

test "the driver shifts an idle blocker, but not a parked one" {
  var shop = shop_of([(job_at(:finished), at(27, 0)), (job_at(:polishing), at(27, 7))])
  expect next_moved(shop) == [1, 0]
  shop.set_parked(1, true)
  expect next_moved(shop) == []
}

test "the driver doesn't take a tank from its crew" {
  shop = shop_of([(job_at(:finished), at(11, 0)), (job_at(:inspection), at(12, 3))])
  expect next_moved(shop) == []
}

test "plates are fetched onto a floor of eleven tanks, but not of twelve, however urgent they are" {
  standing = each(11, 12)
  var shop = shop_of(List.filled_by(standing, i => (job_at(:finished, 2, 3), at(2 * i, 7))))
  for id in 0..standing { shop.set_parked(id, true) }

  shop.take_order(order_of(3, 6), 0)
  expect next_moved(shop) == if standing == 11 { [11] } else { [] }

  // The floor has room again once the parkings have run out, and a tank has left.
  expect has_every_date(shop)
}

test "two lifts keep the crane busy for two hours" {
  var shop = shop_of([
    (job_at(:finished), at(27, 0)), (job_at(:finished), at(0, 0)), (job_at(:polishing), at(27, 7)),
  ])
  expect run_an_hour(edit shop).size == 2
  expect run_an_hour(edit shop).size == 0
  expect run_an_hour(edit shop).size == 1
}

test "left alone, the driver ships everything from a cluttered or crowded floor" (seed: u64) {
  // The driver may have knots to search through.
  set_time_limit(240s)
  expect played_out(each(cluttered_shop(seed, 12), crowded_shop(seed))).is_done()
}

test "the driver undoes a knot that has brought the shop to a halt" {
  expect not next_lifts(gridlocked_shop()).is_empty()
}

fn has_every_date(shop: Shop) -> Bool {
  outlooks = forecast.of(shop)
  shop.priority.all(id => outlooks[id].ships_at is not none)
}

fn put_first(edit shop: Shop, id: Int) {
  shop.set_priority([id] + shop.priority.filter(other => other != id))
}

fn ships_everything(shop: Shop) -> Bool { played_out(shop, last_hour: shop.hour + 2000).is_done() }

test "a full book of large tanks, with the last put first each morning, never loses a date" {
  set_time_limit(600s)
  var shop = after_the_two_moves()

  // Day 56 is Tue 30 Mar.
  for _ in 0..=56 {
    while shop.limit_reached() is none {
      // There's a quote only if every order would have a date.
      quote = quoting.make(shop, forecast.of(shop), Request { diameter: 4, height: 8 })
        else panic("there's no quote")
      shop.take_order(Order { ..order_of(4, 8), due_day: quote.promise }, quote.trial.position)
    }

    if shop.priority.last_where(id => shop.jobs[id].place == :yard) is some(id) {
      put_first(edit shop, id)
    }

    expect has_every_date(shop)
    for _ in 0..8 { _ = run_an_hour(edit shop) }

    expect has_every_date(shop)
  }

  expect ships_everything(shop)
}

// The book is kept full for twelve weeks, of tanks that are mostly too tall to pass one another.
test "whatever is ordered and hurried, the driver can get out every tank that he has brought in" {
  // Each run plays months of a crowded floor.
  set_time_limit(240s)
  var shop = after_the_two_moves(), dice = random.new(u64(each(0..12)))
  (narrowest, shortest) = (3 + dice.below(2), 5 + dice.below(4))
  while shop.hour < 480 {
    while shop.limit_reached() is none {
      order = order_of(narrowest + dice.below(5 - narrowest), shortest + dice.below(9 - shortest))
      shop.take_order(order, dice.below(shop.priority.size + 1))
    }

    if dice.choice(shop.priority.filter(id => shop.jobs[id].place == :yard)) is some(id) {
      put_first(edit shop, id)
    }

    for _ in 0..1 + dice.below(12) { _ = run_an_hour(edit shop) }
  }

  expect shop.priority.all(id => exit.of(shop, id) is not :stuck)
  expect has_every_date(shop) and ships_everything(shop)
}
