import test_tabs { BrowserTab, css, open_tab, wait }
import ./rules/saving
import ./steps { is_standing_at, open_after_the_two_moves, pass_hours, raise, rows, score }

with test_tabs

// Presses Run whenever the clock stops, until the floor is empty.
fn play_to_the_end(tab: BrowserTab, fails_bad_welds: Bool) {
  tab.set_frame_rate(4)
  tab.click("10×")
  while tab.count(css(".ending")) == 0 {
    if fails_bad_welds and tab.count(css(".actions .danger")) == 1 { tab.click("Fail the weld") }
    if tab.texts(css(".run")) == ["Run"] { tab.click("Run") }
    wait(20s)
  }
}

test "a foreman who frees the trap, fails bad welds and hurries two orders keeps every promise" {
  // This plays a whole month.
  set_time_limit(240s)
  tab = open_after_the_two_moves()
  raise(tab, "T4", 2)
  raise(tab, "T11", 3)
  play_to_the_end(tab, true)
  expect tab.texts(css(".ending :is(h2, p)"))[..2] == ["Bravo, capo!", "Every order left on time."]
  expect tab.is_disabled("Run") and tab.count(css(".tank")) == 0
}

test "a foreman who only watches is told what that cost" {
  // This plays a whole month.
  set_time_limit(240s)
  tab = open_tab("/")
  play_to_the_end(tab, false)
  days_late = tab.texts(css(".order .lateness")).filter_map(text => text.cut(' ').0.to_int())
  expect tab.texts(css(".ending p")) == [
    "{days_late.size} orders left late, by {days_late.sum()} days in all.",
    "The last truck went on {tab.texts(css("[data-order=T12] .ships"))[0]}.",
  ]
}

test "the listed keys work, and each lift books the crane for an hour" {
  tab = open_tab("/")
  tab.double_click("Make these 2 moves")
  expect tab.texts(css(".crane")) == ["Crane booked for 2 h"]
  tab.press("h")
  expect tab.texts(css(".crane")) == ["Crane booked for 1 h"]
  tab.press("ctrl+z")
  expect tab.texts(css(".crane")) == ["Crane free"] and is_standing_at(tab, "T2", 27, 7)
  tab.press("ctrl+shift+z")
  tab.press("p")
  expect tab.texts(css(".run")) == ["Pause"] and is_standing_at(tab, "T2", 12, 13)
}

test "the picture fills its column, and the page fits a phone" {
  tab = open_tab("/")
  tab.resize(1440, 950)
  expect tab.bounding_box(css("#hall")).width > 1000.0
  tab.resize(390, 800)
  expect not tab.overflows_horizontally(css("html"))
}

test "random use doesn't break the page" {
  // Any of the steps may make a forecast or a quote.
  set_time_limit(240s)
  tab = open_tab("/")
  tab.set_frame_rate(4)
  tab.run_random_steps(80)

  // The steps may take or cancel orders.
  saved =
    saving.read(tab.stored(:local, "shop") else "")?.shop.value else panic("the shop was saved")
  expect rows(tab) == saved.priority.map(id => "T{id + 1}")
}

test "a porous weld that's let through leaks, the month ends late, and it can be run again" {
  // This plays a whole month, a click at a time.
  set_time_limit(240s)
  tab = open_after_the_two_moves()
  pass_hours(tab, 65)
  expect tab.is_visible("Thu 21 Jan, 09:00")
  expect tab.is_visible("T5 leaked in its water test, and needs a repair.")
  expect tab.texts(css(".job-card h2 b")) == ["T5"] and tab.is_disabled("Waive the water test")
  expect tab.texts(css(".stages span"))[3..]
    == ["Polishing", "Leaked under water", "Weld repair", "Inspection", "Polishing", "Water test"]
  expect tab.texts(css(".stages small"))[4..] == ["Thu 21 Jan", "0 of 8 h", "6 h", "19 h", "13 h"]

  pass_hours(tab, 124)
  expect tab.is_visible("Thu 11 Feb, 14:00")
  expect tab.texts(css(".ending :is(h2, p)"))[..2]
    == ["The floor is empty", "5 orders left late, by 15 days in all."]

  tab.click("Run the month again")
  expect not tab.is_visible("Go back to the first Monday?")
  expect tab.is_visible("Mon 11 Jan, 08:00") and score(tab) == "3 of 12 on time"
  expect tab.is_disabled("Undo") and tab.is_disabled("Redo")
}
