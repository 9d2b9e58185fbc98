import random
import ./calendar
import ./driver
import ./opening
import ./samples { after_the_two_moves, job_at, order_of, played_out }

// The position, the ship date, the promise and each harm. A harm is the number on the order's tag,
// and its days late now and then.
fn summary(shop: Shop, request: Request) -> (Int, Text, Text, List<(Int, Int, Int)>) {
  quote = make(shop, forecast.of(shop), request) else panic("every order has a date")
  (
    quote.trial.position,
    calendar.date(quote.trial.ship_day),
    calendar.date(quote.promise),
    quote.trial.harms.map(harm => (harm.id + 1, harm.days_late_now, harm.days_late_then)),
  )
}

test "with no wanted date, an order goes last, and is promised for the day that it ships" {
  request = Request { diameter: 3, height: 6 }
  expect summary(after_the_two_moves(), request) == (12, "Fri 5 Feb", "Fri 5 Feb", [])
  expect summary(opening.shop(), request).1 == "Wed 10 Feb"
}

test "an order goes no higher than it has to, unless that does less harm" {
  (shop, request) = (after_the_two_moves(), Request { diameter: 4, height: 8, wanted_day: 22 })
  expect summary(shop, request) == (12, "Wed 10 Feb", "Wed 10 Feb", [])
  expect summary(shop, Request { ..request, wanted_day: 20 }) == (10, "Thu 4 Feb", "Mon 8 Feb", [])
  expect try_place(shop, forecast.of(shop), request, 11) == Trial {
    position: 11,
    ship_day: 20,
    harms: [Harm { id: 11, days_late_now: 0, days_late_then: 1 }],
  }
}

test "a date that can't be met is quoted as the earliest that can" {
  (wanted_day, promise) = each((10, "Mon 25 Jan"), (4, "Fri 22 Jan"))
  expect summary(after_the_two_moves(), Request { diameter: 3, height: 6, wanted_day })
    == (5, "Fri 22 Jan", promise, [(6, 0, 2), (11, 3, 5)])
}

fn shipping_on(days: [Int?]) -> List<Outlook> {
  days.map(day => Outlook { ships_at: day.map(it => it * 8 + 7) })
}

// These orders are all promised for day 10.
test "a gain, a slip that's still on time and a first date aren't harms, and offset none" {
  shop = Shop(List.filled(4, job_at(:rolling)))
  trial = compare(shop, shipping_on([19, 5, none, 9]), shipping_on([10, 10, 30, 11, 7]), 0)
  expect trial?.harms == [Harm { id: 3, days_late_now: 0, days_late_then: 1 }]
  expect trial?.total_harm() == 1 and trial?.ship_day == 7
}

test "a place is no good if it leaves any order with no date, apart from a cancelled one" {
  var shop = Shop(List.filled(2, job_at(:rolling)))
  expect shop.cancel_order(0)
  now = shipping_on([none, each(some(5), none)])
  expect compare(shop, now, shipping_on([none, 5, 6]), 0) is not none
  expect compare(shop, now, shipping_on([none, none, 6]), 0) is none
  expect compare(shop, now, shipping_on([none, 5, none]), 0) is none
}

// The day on which each job really ships, if the driver is left to it and no new flaw turns up.
fn days_shipped(take shop: Shop) -> List<Int> {
  shop.forget_hidden_flaws()
  ending = played_out(shop)
  expect ending.is_done()
  ending.jobs.map(job => if job.place is :shipped(hour) { hour / 8 } else { -1 })
}

// README.md's rule for a quote, step by step, with every place played out. It gives the position,
// the ship day, the promise and the harm.
fn plain_quote(shop: Shop, request: Request) -> (Int, Int, Int, Int) {
  before = days_shipped(shop)
  var places = List<(Int, Int, Int)>()
  for position in 0..=shop.priority.size {
    if shop.priority.get(position) is some(id) and shop.jobs[id].is_shipped() { continue }
    var tried = copy shop
    tried.take_order(order_of(request.diameter, request.height), position)
    after = days_shipped(tried)
    harm = shop.priority.sum(id => max(after[id] - max(before[id], shop.jobs[id].order.due_day), 0))
    places.push((position, after[shop.jobs.size], harm))
  }

  var wanted = request.wanted_day
  if wanted is some(day) and places.all(place => place.1 > day) {
    wanted = places.map(place => place.1).min()
  }

  in_time = places.filter(place => place.1 <= (wanted else place.1))
  least = in_time.map(place => place.2).min()
  (position, day, harm) = in_time.last_where(place => place.2 == least) else panic("there's one")
  (position, day, wanted else day, harm)
}

test "a quote is the one that playing out every place would give" {
  // Each run plays out every place in the book.
  set_time_limit(240s)
  var shop = opening.shop(), dice = random.new(u64(each(0..12))), priority = copy shop.priority
  has_waivers = each(false, true)
  dice.shuffle(edit priority)
  shop.set_priority(priority)
  _ = shop.cancel_order(dice.below(12))
  for _ in 0..dice.below(160) { _ = driver.run_an_hour(edit shop) }

  if has_waivers {
    for id in 0..12 by 2 { shop.waive_test(id) }
  }

  wanted_day = if dice.below(4) == 0 { none } else { some(shop.hour / 8 + dice.below(20)) }
  request = Request { diameter: 2 + dice.below(3), height: 3 + dice.below(6), wanted_day }
  quote = make(shop, forecast.of(shop), request) else panic("every order has a date")
  expect (quote.trial.position, quote.trial.ship_day, quote.promise, quote.trial.total_harm())
    == plain_quote(shop, request)
}
