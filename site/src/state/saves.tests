import json
import test_tabs { css, open_tab }
import ../rules/driver
import ../rules/opening
import ../rules/samples { job_at }
import ../rules/shop { Shop }
import ../steps {
  accept_order, is_standing_at, open_after_the_two_moves, open_saved, pass_hours, rows,
}

with test_tabs

test "the shop outlasts a reload, until the foreman starts over" {
  tab = open_after_the_two_moves()
  pass_hours(tab, 1)
  tab.click("Start over")
  tab.press("escape")
  tab.reload()
  expect tab.is_visible("Mon 11 Jan, 09:00") and is_standing_at(tab, "T2", 12, 13)
  tab.click("Start over")
  tab.click("Go back")
  expect tab.is_visible("Mon 11 Jan, 08:00") and is_standing_at(tab, "T2", 27, 7)
}

test "orders can still be taken when the browser has no room to save them" {
  tab = open_after_the_two_moves()
  tab.set_storage_full(true)
  for _ in 0..2 { accept_order(tab, 2, 3) }

  expect rows(tab)[11..] == ["T12", "T13", "T14"]
}

test "a saved shop whose tanks overlap isn't opened" {
  tab = open_tab("/")
  pass_hours(tab, 1)
  text = tab.stored(:local, "shop") else ""
  (x, time) = each((20, "09:00"), (26, "08:00"))
  other = open_saved(text.replace(`"x":25,"y":8`, `"x":` + "{x}" + `,"y":8`), browser: "other")
  expect other.is_visible("Mon 11 Jan, {time}")
}

// The shop after an hour in which T1 was freed and shipped, so that it has every kind of number.
fn text_after_an_hour() -> Text {
  var played = opening.shop()
  for id in [1, 2] { played.set_parked(id, false) }

  _ = driver.run_an_hour(edit played)
  played.set_parked(3, true)
  json.encode(played)
}

// Sets the number that follows `before`, wherever that appears.
fn with_number(text: Str, before: Str, was: Int, now: Int) -> Text {
  expect text.contains("{before}{was}")
  text.replace("{before}{was}", "{before}{now}")
}

test "a saved shop with no jobs, or more than can be open, gives way to the first Monday" {
  tab = open_saved(json.encode(Shop(List.filled(each(0, 21), job_at(:rolling)))))
  expect tab.count(css(".order")) == 12 and is_standing_at(tab, "T2", 27, 7)
  expect tab.count(css(".unread")) == 1
}

test "a saved shop with a number that's out of all reason gives way to the first Monday" {
  (before, was, now) = each(
    (`],"hour":`, 1, 999_999_999_999),
    (`"parked_until":`, 41, 999_999_999),
    (`"crane_free_at":`, 3, 999_999_999),
    (`"crane_free_at":`, 3, Int.min_value()),
    (`"due_day":`, 21, Int.max_value()),
    (`"shipped":`, 0, Int.max_value()),
  )
  tab = open_saved(with_number(text_after_an_hour(), before, was, now))
  expect tab.is_visible("Mon 11 Jan, 08:00") and is_standing_at(tab, "T2", 27, 7)
  expect tab.count(css(".unread")) == 1
}

test "a saved shop at every limit at once is opened, and goes on" {
  var text = with_number(text_after_an_hour(), `],"hour":`, 1, 1_000_000_000)
  text = with_number(text, `"parked_until":`, 41, 1_000_000_040)
  text = with_number(text, `"crane_free_at":`, 3, 1_000_010_000)
  text = with_number(text, `"due_day":`, 21, each(-1_000_000_000, 1_000_000_000))
  text = with_number(text, `"hour":`, -72, each(Int.min_value(), Int.max_value()))
  tab = open_saved(text)
  pass_hours(tab, 1)
  expect tab.is_visible("Week 25000001") and tab.is_visible("Crane booked for 9999 h")
  expect tab.count(css(".order .ships")) == 12 and tab.count(css(".stages .done")) == 5
}

test "the foreman is told if his saved shop can't be opened, until it has been replaced" {
  tab = open_saved(text_after_an_hour()[..500])
  expect tab.is_visible("Mon 11 Jan, 08:00")
  expect tab.texts(css(".unread")) == [
    "The shop that was saved in this browser can't be opened. The one that you see will replace it as soon as you go on.",
  ]
  pass_hours(tab, 1)
  expect tab.count(css(".unread")) == 0
}

test "a save that can't be opened is put aside when it's replaced" {
  tab = open_saved("not a shop")
  pass_hours(tab, 1)
  expect tab.is_visible("Mon 11 Jan, 09:00") and tab.stored(:local, "shop.unread") == "not a shop"
}

// Each sample changes one digit of a real save, which may or may not spoil it.
test "the page shows the saved shop, or else says that it can't" {
  // This opens the page eight times.
  set_time_limit(240s)
  text = text_after_an_hour()
  digits = List.filled_by(text.size, i => i).filter(i => text[i].is_digit())
  var spoiled = 0
  for sample in 0..8 {
    place = digits[sample * digits.size / 8]
    changed = "{text[..place]}9{text[place + 1..]}"
    tab = open_saved(changed, browser: "number {sample}")
    is_shown = tab.is_visible("Mon 11 Jan, 09:00")
    expect tab.count(css(".unread")) == if is_shown { 0 } else { 1 }
    if not is_shown { spoiled += 1 }
    tab.close()
  }

  expect 0 < spoiled < 8
}
