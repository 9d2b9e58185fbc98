// Which saved shops the page opens. A shop can keep all of its claims, and still have numbers in it
// that would overflow, or that a forecast would take minutes to wait out.
import format { Flat }
import json { Json }
import ./job { Job }
import ./shop { Shop, last_number, most_open_orders, parking_hours }

// Play doesn't come near either of these. It would take two years of running at the top speed, or
// ten thousand lifts by hand with the clock stopped.
const last_hour = 1_000_000_000
const longest_booking = 10_000

pub fn read(text: Str) -> Save? {
  // The page has a tank to select, and a forecast has only so long to wait for any of them.
  claim if result is some(save) {
    shop = save.shop.value
    1 <= shop.jobs.size <= last_number
      and shop.open_count() <= most_open_orders
      and 0 <= shop.hour <= last_hour
      and shop.crane_free_at - shop.hour <= longest_booking
      and every job in shop.jobs { job.parked_until - shop.hour <= parking_hours }
  }

  save = try json.try_decode<Save>(text)
  if is_within_reason(save.shop.value) { save } else { none }
}

// A decision, by the visit to the page in which it was made, and its number in that visit.
pub data Receipt { visit: Text, number: Int }
pub Receipt is Json

// A browser can't lock its storage, so one tab may save over another's decision before it has heard
// of it. To let the other tell, a save has the latest decision of each visit that led up to it.
pub data Save { shop: Flat<Shop>, decisions: Map<Text, Int> = Map() }
pub Save is Json

pub fn Save.follows(self, receipt: Receipt) -> Bool {
  @decisions.get(receipt.visit) is some(latest) and latest >= receipt.number
}

fn is_within_reason(shop: Shop) -> Bool {
  1 <= shop.jobs.size <= last_number
    and shop.open_count() <= most_open_orders
    and 0 <= shop.hour <= last_hour
    and 0 <= shop.crane_free_at <= shop.hour + longest_booking
    and shop.jobs.all(job => has_likely_dates(job, shop.hour))
}

fn has_likely_dates(job: Job, now: Int) -> Bool {
  if job.place is :shipped(hour) and not 0 <= hour <= now { return false }
  job.parked_until <= now + parking_hours and -last_hour <= job.order.due_day <= last_hour
}
