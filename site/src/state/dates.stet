// The delivery dates, and how they compare with the promises.
import ../rules/calendar
import ../rules/forecast
import ./session

// A forecast takes too long to make every hour, and holds until something unexpected happens.
pub var outlooks = forecast.of(session.shop)
var days_before_change: List<Int?> = []

pub live ship_days = @outlooks.map(outlook => outlook.ships_at.map(calendar.day_of))
pub live on_time = session.shop.priority.count(id => days_late(id) == 0)

pub fn revise() {
  @days_before_change = @ship_days
  @outlooks = forecast.of(session.shop)
}

// How many working days later the last change has made a delivery.
pub fn shift(id: Int) -> Int {
  if @ship_days[id] is some(now) and @days_before_change.get(id) is some(some(before)) {
    now - before
  } else {
    0
  }
}

pub fn days_late(id: Int) -> Int? {
  @ship_days[id].map(day => max(day - session.shop.jobs[id].order.due_day, 0))
}
