// The delivery dates, and how they compare with the promises. Days are working days.
import ../rules/calendar
import ../rules/forecast { Outlook }
import ./session

pub live ship_days = session.outlooks.map(ship_day)
pub live on_time = session.shop.priority.count(id => days_late(id) == 0)

fn ship_day(outlook: Outlook) -> Int? { outlook.ships_at.map(calendar.day_of) }

// How much later the last change has made a delivery.
pub fn shift(id: Int) -> Int {
  earlier = session.earlier_outlooks.get(id) else return 0
  if @ship_days[id] is some(now) and ship_day(earlier) is some(before) { now - before } else { 0 }
}

pub fn days_late(id: Int) -> Int? {
  @ship_days[id].map(day => max(day - session.shop.jobs[id].order.due_day, 0))
}
