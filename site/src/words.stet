// How the page names things.
import ./rules/calendar

// The number that's painted on a tank.
pub fn tag(id: Int) -> Text { "T{id + 1}" }

pub fn days(count: Int) -> Text { count.with_noun("day", "days") }

pub fn ship_date(day: Int?) -> Text { day.map(calendar.date) else "No date" }
