test "a name has from 1 to 40 characters, not counting the spaces round it" {
  for name in ["a", "é".repeat(40), "  {"a".repeat(40)} "] { expect is_a_name(name) }
  for name in ["", "   ", "\u{a0}\t", "a".repeat(41)] { expect not is_a_name(name) }
}

test "an order has its names trimmed" {
  order = Draft { customer: " Oleificio  Marano ", product: "Brine tank\u{a0}" }.order(19)
  expect (order.customer, order.product, order.due_day) == ("Oleificio  Marano", "Brine tank", 19)
}

fn day_read(wanted: Text, today: Int) -> Text {
  (Draft { wanted }.request(today)?.wanted_day).map(calendar.date) else "bad"
}

test "a wanted date is from today to 26 weeks on, and a weekend counts as the Friday before" {
  (wanted, today, day) = each(
    ("2027-01-08", 0, "bad"),
    ("2027-01-10", 0, "bad"),
    ("2027-01-11", 0, "Mon 11 Jan"),
    ("2027-02-06", 0, "Fri 5 Feb"),
    ("2027-02-07", 0, "Fri 5 Feb"),
    ("2027-07-12", 0, "Mon 12 Jul"),
    ("2027-07-13", 0, "bad"),
    ("2027-01-14", 4, "bad"),
    ("2027-01-16", 4, "Fri 15 Jan"),
    ("2027-07-18", 4, "Fri 16 Jul"),
    ("2027-07-19", 4, "bad"),
    ("2028-02-29", 250, "Tue 29 Feb"),
    ("0002-01-11", 0, "bad"),
    ("20271-01-11", 0, "bad"),
    ("2027-02-30", 0, "bad"),
  )
  expect day_read(wanted, today) == day
}

test "the wanted date can be left out, but not left half typed" {
  expect Draft {}.request(0) == Request { diameter: 3, height: 6, wanted_day: none }
  expect Draft { is_wanted_half_typed: true }.request(0) is none
}
