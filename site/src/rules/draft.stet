// A new order as it's being typed, and what each of its fields has to be.
import time
import unicode
import ./calendar
import ./floor { Diameter }
import ./order { Height, Order }
import ./quoting { Request }

pub const longest_name = 40
const weeks_ahead = 26

// The browser gives a date that's only partly typed as no text at all, so that has a flag.
pub data Draft {
  customer: Text = "",
  product: Text = "",
  diameter: Diameter = 3,
  height: Height = 6,
  wanted: Text = "",
  is_wanted_half_typed: Bool = false,
}

pub fn is_a_name(typed: Str) -> Bool { 1 <= unicode.trim(typed).char_count() <= longest_name }

// The last working day that can be asked for.
pub fn last_day(today: Int) -> Int { today + weeks_ahead * calendar.days_a_week }

// There's none if the wanted date is bad.
pub fn Draft.request(self, today: Int) -> Request? {
  claim if result is some(request) {
    request.diameter == @diameter
      and request.height == @height
      and (request.wanted_day is none) == @wanted.is_empty()
      and if request.wanted_day is some(day) { today <= day <= today + 130 }
  }

  if @is_wanted_half_typed { return none }
  if @wanted.is_empty() { return Request { diameter: @diameter, height: @height } }
  wanted_day = calendar.working_day(try time.Date.parse(@wanted))
  if not today <= wanted_day <= last_day(today) { return none }
  Request { diameter: @diameter, height: @height, wanted_day }
}

pub fn Draft.has_names(self) -> Bool { is_a_name(@customer) and is_a_name(@product) }

pub fn Draft.order(self, promise: Int) -> Order {
  require @has_names()
  claim result.diameter == @diameter and result.height == @height and result.due_day == promise

  Order {
    customer: unicode.trim(@customer),
    product: unicode.trim(@product),
    diameter: @diameter,
    height: @height,
    due_day: promise,
  }
}
