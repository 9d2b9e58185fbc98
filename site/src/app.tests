import test_tabs { BrowserTab, css, open_tab, wait }
import ./rules/saving
import ./steps { is_standing_at, raise, rows }

with test_tabs

// Presses Run whenever the clock stops, until the floor is empty.
fn play_to_the_end(tab: BrowserTab, fails_bad_welds: Bool) {
  tab.set_frame_rate(4)
  tab.click("10×")
  while tab.count(css(".ending")) == 0 {
    if fails_bad_welds and tab.count(css(".actions .danger")) == 1 { tab.click("Fail the weld") }
    if tab.texts(css(".run")) == ["Run"] { tab.click("Run") }
    wait(20s)
  }
}

test "a foreman who frees the trap, fails bad welds and hurries two orders keeps every promise" {
  set_time_limit(240s)
  tab = open_tab("/")
  tab.click("Make these 2 moves")
  raise(tab, "T4", 2)
  raise(tab, "T11", 3)
  play_to_the_end(tab, true)
  expect tab.texts(css(".ending :is(h2, p)"))[..2] == ["Bravo, capo!", "Every order left on time."]
  expect tab.is_disabled("Run") and tab.count(css(".tank")) == 0
}

test "a foreman who only watches is told what that cost" {
  set_time_limit(240s)
  tab = open_tab("/")
  play_to_the_end(tab, false)
  days_late = tab.texts(css(".order .lateness")).filter_map(text => text.cut(' ').0.to_int())
  expect tab.texts(css(".ending p")) == [
    "{days_late.size} orders left late, by {days_late.sum()} days in all.",
    "The last truck went on {tab.texts(css("[data-order=T12] .ships"))[0]}.",
  ]
}

test "the listed keys work, and each lift books the crane for an hour" {
  tab = open_tab("/")
  tab.double_click("Make these 2 moves")
  expect tab.texts(css(".crane")) == ["Crane booked for 2 h"]
  tab.press("h")
  expect tab.texts(css(".crane")) == ["Crane booked for 1 h"]
  tab.press("ctrl+z")
  expect tab.texts(css(".crane")) == ["Crane free"] and is_standing_at(tab, "T2", 27, 7)
  tab.press("ctrl+shift+z")
  tab.press("p")
  expect tab.texts(css(".run")) == ["Pause"] and is_standing_at(tab, "T2", 12, 13)
}

test "the picture fills its column, and the page fits a phone" {
  tab = open_tab("/")
  tab.resize(1440, 950)
  expect tab.bounding_box(css("#hall")).width > 1000.0
  tab.resize(390, 800)
  expect not tab.overflows_horizontally(css("html"))
}

test "random use doesn't break the page" {
  set_time_limit(240s)
  tab = open_tab("/")
  tab.set_frame_rate(4)
  tab.run_random_steps(80)

  // The steps may take or cancel orders.
  saved =
    saving.read(tab.stored(:local, "shop") else "")?.shop.value else panic("the shop was saved")
  expect rows(tab) == saved.priority.map(id => "T{id + 1}")
}
