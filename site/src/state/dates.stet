// The delivery dates, and how they compare with the promises. Days are working days.
import ./session

pub live ship_days = session.outlooks.map(outlook => outlook.ship_day())
pub live on_time = session.shop.priority.count(id => days_late(id) == 0)

// How much later the last change has made a delivery.
pub fn shift(id: Int) -> Int {
  earlier = session.earlier_outlooks.get(id) else return 0
  if @ship_days[id] is some(now) and earlier.ship_day() is some(before) { now - before } else { 0 }
}

pub fn days_late(id: Int) -> Int? { session.outlooks[id].days_late(session.shop.jobs[id].order) }
