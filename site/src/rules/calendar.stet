// The shop counts working hours and working days from 08:00 on Monday 11 January 2027. It works
// from Monday to Friday, from 08:00 to 17:00, and stops at noon for an hour's lunch.
import time

pub const hours_a_day = 8
pub const days_a_week = 5

const first_monday = time.Date { year: 2027, month: 1, day: 11 }
const weekdays: List<Text> = ["Mon", "Tue", "Wed", "Thu", "Fri"]

const months: List<Text> = [
  "Jan", "Feb", "Mar", "Apr", "May", "Jun", "Jul", "Aug", "Sep", "Oct", "Nov", "Dec",
]

pub fn day_of(hour: Int) -> Int { hour.floor_div(hours_a_day) }

pub fn week_of(hour: Int) -> Int { day_of(hour).floor_div(days_a_week) }

// Such as "11 Jan".
pub fn short_date(day: Int) -> Text {
  days_on = 7 * day.floor_div(days_a_week) + day.floor_mod(days_a_week)
  date = first_monday.plus_days(days_on) else panic("the calendar has run out")
  "{date.day} {months[date.month - 1]}"
}

// Such as "Mon 11 Jan".
pub fn date(day: Int) -> Text { "{weekdays[day.floor_mod(days_a_week)]} {short_date(day)}" }

fn time_of_day(hour: Int) -> Text {
  worked = hour.floor_mod(hours_a_day)
  lunch = if worked < 4 { 0 } else { 1 }
  "{(8 + worked + lunch).zero_pad(2)}:00"
}

// Such as "Mon 11 Jan, 08:00".
pub fn moment(hour: Int) -> Text { "{date(day_of(hour))}, {time_of_day(hour)}" }

expect [-1, 0, 4, 5, 15].map(date)
  == ["Fri 8 Jan", "Mon 11 Jan", "Fri 15 Jan", "Mon 18 Jan", "Mon 1 Feb"]

expect [-1, 0, 3, 4, 7, 8].map(time_of_day)
  == ["16:00", "08:00", "11:00", "13:00", "16:00", "08:00"]

expect [-1, 7, 8].map(day_of) == [-1, 0, 1] and [39, 40].map(week_of) == [0, 1]
