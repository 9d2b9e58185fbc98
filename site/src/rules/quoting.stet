// Where a new order should go in the book, when it would ship, and whose promises that would break.
// Days are working days.
import ./floor { Diameter }
import ./forecast { Outlook }
import ./order { Height, Order }
import ./shop { Shop }

// All that a quote goes by. The names on the order make no difference to it.
pub data Request { diameter: Diameter, height: Height, wanted_day: Int? = none }

// An order that would be later, against its promise, than it is now.
pub data Harm { id: Int, days_late_now: Int, days_late_then: Int }

// What would come of putting the new order at this position in the book.
pub data Trial { position: Int, ship_day: Int, harms: List<Harm> }

pub data Quote { trial: Trial, promise: Int }

// One order's gain doesn't offset another's loss, since it isn't among the harms.
fn Trial.total_harm(self) -> Int {
  claim result == days_added(self)

  @harms.sum(harm => harm.days_late_then - harm.days_late_now)
}

spec fn days_added(trial: Trial) -> Int {
  trial.harms.sum(harm => harm.days_late_then - harm.days_late_now)
}

// The end of the book, or just above an open order.
fn is_a_place(shop: Shop, position: Int) -> Bool {
  position == shop.priority.size or shop.jobs[shop.priority[position]].is_open()
}

// `now` is the shop's forecast without the order. There's no quote if each place would leave some
// order with no date.
pub fn make(shop: Shop, now: [Outlook], request: Request) -> Quote? {
  require shop.limit_reached() is none and now.size == shop.jobs.size

  claim if result is some(quote) { is_offered(quote, shop, now, request) }
  claim every position in 0..=shop.priority.size {
    if try_place(shop, now, request, position) returns found {
      if is_a_place(shop, position) and found is some(other) {
        result is some(quote) and is_preferred(quote, other, request.wanted_day)
      }
    }
  }

  var best: Quote? = none
  for position in reverse 0..=shop.priority.size {
    invariant if best is some(quote) {
      position < quote.trial.position
        and is_offered(quote, shop, now, request)
        and (days_added(quote.trial) > 0
          or (request.wanted_day is some(day) and quote.promise > day))
    }

    invariant every lower in position + 1..=shop.priority.size {
      if try_place(shop, now, request, lower) returns found {
        if is_a_place(shop, lower) and found is some(other) {
          best is some(quote) and is_preferred(quote, other, request.wanted_day)
        }
      }
    }

    if not is_a_place(shop, position) { continue }
    trial = try_place(shop, now, request, position) else continue
    promise = max(trial.ship_day, request.wanted_day else trial.ship_day)
    quote = Quote { trial, promise }

    // Nothing higher up can do better than this, and each forecast takes a while.
    if cost(quote, request) == (0, 0) { return quote }
    if best is some(lower) and cost(lower, request) <= cost(quote, request) { continue }
    best = quote
  }

  best
}

// The days by which the wanted date is missed, which counts for most, and then the harm.
fn cost(quote: Quote, request: Request) -> (Int, Int) {
  (quote.promise - (request.wanted_day else quote.promise), quote.trial.total_harm())
}

// The quote is for one of the places, and never promises a day before the order would ship.
spec fn is_offered(quote: Quote, shop: Shop, now: [Outlook], request: Request) -> Bool {
  0 <= quote.trial.position <= shop.priority.size
    and is_a_place(shop, quote.trial.position)
    and try_place(shop, now, request, quote.trial.position) == quote.trial
    and quote.trial.ship_day <= quote.promise
    and has_the_right_promise(quote, request.wanted_day)
}

// The promise is the wanted day, unless there's none or the order would ship after it.
spec fn has_the_right_promise(quote: Quote, wanted_day: Int?) -> Bool {
  if wanted_day is some(day) and quote.trial.ship_day <= day {
    quote.promise == day
  } else {
    quote.promise == quote.trial.ship_day
  }
}

// A wanted day is only missed for the earliest that can be had. Of the places that ship in time,
// the quote's does the least harm, and is the lowest of those that do.
spec fn is_preferred(quote: Quote, other: Trial, wanted_day: Int?) -> Bool {
  (harm, other_harm) = (days_added(quote.trial), days_added(other))
  (if wanted_day is some(day) and quote.promise != day { quote.promise <= other.ship_day })
    and if wanted_day is none or other.ship_day <= quote.promise {
      harm < other_harm or (harm == other_harm and quote.trial.position >= other.position)
    }
}

fn try_place(shop: Shop, now: [Outlook], request: Request, position: Int) -> Trial? {
  proved require shop.limit_reached() is none and 0 <= position <= shop.priority.size
  claim if result is some(trial) { trial.position == position and days_added(trial) >= 0 }

  // Neither the crews nor the driver look at an order's names or its promise.
  order = Order {
    customer: "",
    product: "",
    diameter: request.diameter,
    height: request.height,
    due_day: 0,
  }

  var tried = copy shop

  // allow(slow-guard): It counts 99 jobs at most, beside a whole forecast.
  tried.take_order(order, position)
  compare(shop, now, forecast.of(tried), position)
}

// `shop` and `now` are from before the new order, and `then` is the forecast with it.
pub fn compare(shop: Shop, now: [Outlook], then: [Outlook], position: Int) -> Trial? {
  require now.size == shop.jobs.size and then.size == shop.jobs.size + 1
  claim (result is none)
    == (then[shop.jobs.size].ships_at is none
      or any id in shop.priority { then[id].ships_at is none })
  claim if result is some(trial) {
    trial.position == position and tells_the_truth(trial, shop, now, then)
  }

  if shop.priority.any(id => then[id].ships_at is none) { return none }
  ship_day = try then[shop.jobs.size].ship_day()
  var harms = List<Harm>()
  for id, job in shop.jobs {
    invariant every harm in harms { harm.id < id and is_real(harm, shop, now, then) }
    invariant every i in 1..harms.size { harms[i - 1].id < harms[i].id }
    invariant every other in 0..id {
      if is_harmed(other, shop, now, then) {
        any harm in harms { harm.id == other }
      }
    }

    if job.is_cancelled() { continue }

    // An order that has no date now can only gain by getting one.
    days_late_now = now[id].days_late(job.order) else continue
    days_late_then = then[id].days_late(job.order) else panic("every order has a date")
    if days_late_then > days_late_now { harms.push(Harm { id, days_late_now, days_late_then }) }
  }

  Trial { position, ship_day, harms }
}

// The new order ships on the trial's day. The orders whose lateness grows are exactly those that it
// lists, with its figures, each once and in the order of their numbers.
pub spec fn tells_the_truth(trial: Trial, shop: Shop, now: [Outlook], then: [Outlook]) -> Bool {
  now.size == shop.jobs.size
    and then.size == shop.jobs.size + 1
    and then[shop.jobs.size].ship_day() == trial.ship_day
    and (every harm in trial.harms { is_real(harm, shop, now, then) })
    and (every id in shop.priority {
      if is_harmed(id, shop, now, then) {
        any harm in trial.harms { harm.id == id }
      }
    })
    and every i in 1..trial.harms.size { trial.harms[i - 1].id < trial.harms[i].id }
}

spec fn is_real(harm: Harm, shop: Shop, now: [Outlook], then: [Outlook]) -> Bool {
  is_harmed(harm.id, shop, now, then)
    and now[harm.id].days_late(shop.jobs[harm.id].order) == harm.days_late_now
    and then[harm.id].days_late(shop.jobs[harm.id].order) == harm.days_late_then
}

spec fn is_harmed(id: Int, shop: Shop, now: [Outlook], then: [Outlook]) -> Bool {
  shop.priority.has(id)
    and now[id].days_late(shop.jobs[id].order) is some(before)
    and then[id].days_late(shop.jobs[id].order) is some(after)
    and before < after
}
