// The shop counts working hours and working days from 08:00 on Monday 11 January 2027. It works
// from Monday to Friday, from 08:00 to 17:00, and stops at noon for an hour's lunch.
import time

pub const hours_a_day = 8
pub const days_a_week = 5

// Dates and weekdays repeat every 400 years, so a date that has no year can be given for any day.
const days_a_cycle = 20_871 * days_a_week

const first_monday = time.Date { year: 2027, month: 1, day: 11 }
const weekdays: List<Text> = ["Mon", "Tue", "Wed", "Thu", "Fri"]

const months: List<Text> = [
  "Jan", "Feb", "Mar", "Apr", "May", "Jun", "Jul", "Aug", "Sep", "Oct", "Nov", "Dec",
]

pub fn day_of(hour: Int) -> Int { hour.floor_div(hours_a_day) }

pub fn week_of(hour: Int) -> Int { day_of(hour).floor_div(days_a_week) }

// There's none after the year 9999.
pub fn full_date(day: Int) -> time.Date? {
  first_monday.plus_days(7 * day.floor_div(days_a_week) + day.floor_mod(days_a_week))
}

// A Saturday or a Sunday counts as the Friday before.
pub fn working_day(date: time.Date) -> Int {
  days_on = Int(date.day_number()) - first_monday.day_number()
  days_on.floor_div(7) * days_a_week + min(days_on.floor_mod(7), days_a_week - 1)
}

// Such as "11 Jan".
pub fn short_date(day: Int) -> Text {
  claim never panics

  date = full_date(day.floor_mod(days_a_cycle)) else never
  "{date.day} {months[date.month - 1]}"
}

// Such as "Mon 11 Jan".
pub fn date(day: Int) -> Text { "{weekdays[day.floor_mod(days_a_week)]} {short_date(day)}" }

fn time_of_day(hour: Int) -> Text {
  worked = hour.floor_mod(hours_a_day)
  lunch = if worked < 4 { 0 } else { 1 }
  "{(8 + worked + lunch).zero_pad(2)}:00"
}

// Such as "Mon 11 Jan, 08:00".
pub fn moment(hour: Int) -> Text { "{date(day_of(hour))}, {time_of_day(hour)}" }

expect [-1, 0, 4, 5, 15].map(date)
  == ["Fri 8 Jan", "Mon 11 Jan", "Fri 15 Jan", "Mon 18 Jan", "Mon 1 Feb"]

expect [-1, 0, 3, 4, 7, 8].map(time_of_day)
  == ["16:00", "08:00", "11:00", "13:00", "16:00", "08:00"]

expect [-1, 7, 8].map(day_of) == [-1, 0, 1] and [39, 40].map(week_of) == [0, 1]

// 29 February 2028 is 59 weeks and a day on, and so is the same day 400 or 40,000 years later.
expect [0, 1, 100].map(cycles => date(296 + cycles * days_a_cycle)) == List.filled(3, "Tue 29 Feb")

test "a working day's date reads back as that day" (day: i16) {
  expect full_date(day).map(working_day) == Int(day)
}
