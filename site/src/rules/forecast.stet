// Delivery dates come from running a copy of the shop to its end, with the driver left to it.
import ./calendar
import ./driver
import ./order { Order, Stage }
import ./shop { Shop }

// A stretch of hours in which a crew works on a tank.
pub data Span { stage: Stage, from: Int, to: Int }

// `ships_at` is none if the driver would get stuck before the tank had left.
pub data Outlook { spans: List<Span> = [], ships_at: Int? = none }

pub fn Outlook.ship_day(self) -> Int? { @ships_at.map(calendar.day_of) }

pub fn Outlook.days_late(self, order: Order) -> Int? {
  // An order is on time until the end of the eight-hour day that it's promised for.
  claim (result is none) == (@ships_at is none)
  claim if @ships_at is some(hour) and result is some(days) {
    days >= 0
      and hour < 8 * (order.due_day + days + 1)
      and (days == 0 or hour >= 8 * (order.due_day + days))
  }

  @ship_day().map(day => max(day - order.due_day, 0))
}

// An outlook for each job. A cancelled one has no date.
pub fn of(take shop: Shop) -> List<Outlook> {
  shop.forget_hidden_flaws()
  var outlooks = List.filled(shop.jobs.size, Outlook {})
  loop {
    lifts = driver.next_lifts(shop)
    driver.carry_out(edit shop, lifts)
    if is_at_a_standstill(shop) {
      if parked_count(shop) == 0 { break }
      wait_for_a_release(edit shop)
      continue
    }

    for id in shop.staffed() { outlooks[id].add_hour(shop.jobs[id].stage, shop.hour) }

    shop.work_an_hour()
  }

  for id, job in shop.jobs {
    if job.place is :shipped(hour) { outlooks[id].ships_at = hour }
  }

  outlooks
}

fn is_at_a_standstill(shop: Shop) -> Bool { not shop.is_crane_busy() and shop.staffed().is_empty() }

fn parked_count(shop: Shop) -> Int { shop.priority.count(id => shop.is_parked(id)) }

// Until a parking runs out, the driver would give the same answer each hour. On a knotted floor he
// takes a second over it.
fn wait_for_a_release(edit shop: Shop) {
  parked = parked_count(shop)
  while parked_count(shop) == parked { shop.work_an_hour() }
}

fn Outlook.add_hour(edit self, stage: Stage, hour: Int) {
  if edit @spans.last() is some(span) and span.stage == stage and span.to == hour {
    span.to += 1
  } else {
    @spans.push(Span { stage, from: hour, to: hour + 1 })
  }
}
