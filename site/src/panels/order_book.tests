import json
import test_tabs { css, open_tab }
import ../rules/samples { full_book, long_game }
import ../state/findings { Findings }
import ../state/stand_ins { StandIn }
import ../steps {
  open_after_the_two_moves, open_saved, order_line, pass_hours, raise, rows, score, select,
}

with test_tabs

test "the trapped order, promised for Tuesday, waits out its blockers' week" {
  tab = open_tab("/")
  expect order_line(tab, "T1") == ["Trapped", "Mon 18 Jan", "4 days late"]
  expect tab.texts(css(".order .status"))[..8]
    == ["Trapped", "Parked", "Trapped", "Trapped", "Trapped", "In work", "In work", "In the yard"]
  expect tab.count(css(".order .lateness", text: "On time")) == 3
  expect score(tab) == "3 of 12 on time"
}

test "an order that's put first waits for nobody" {
  tab = open_tab("/")
  expect order_line(tab, "T11") == ["In the yard", "Fri 5 Feb", "6 days late"]
  raise(tab, "T11", 10)
  expect rows(tab)[..3] == ["T11", "T1", "T2"]

  // It needs 6 + 18 + 6 + 8 + 10 hours, which is six whole days.
  expect order_line(tab, "T11") == ["In the yard", "Tue 19 Jan", "On time"]
  expect tab.texts(css("[data-order=T11] .shift")) == ["−13d"]
}

test "the timeline, which is 200 hours long, shows the work that's left and the promise" {
  tab = open_tab("/")
  pass_hours(tab, 4)

  // T5 is welded until hour 14, and promised by the end of its twelfth day.
  expect tab.attribute(css("[data-order=T5] .tone-welding"), "style") == "left: 2%; width: 5%;"
  expect tab.attribute(css("[data-order=T5] .promise"), "style") == "left: 48%;"
}

test "a row's tips say how far its date has moved, and what was promised" {
  tab = open_after_the_two_moves()
  shift = css("[data-order=T4] .shift")
  expect tab.texts(shift) == ["−2d"]
  expect tab.attribute(shift, "data-tip") == "2 days sooner than before the last change"
  expect tab.attribute(css("[data-order=T4] .promise"), "data-tip") == "Promised for Fri 15 Jan"
}

test "dates slip while the driver is off and a tank waits for him" {
  tab = open_tab("/")
  raise(tab, "T11", 10)
  tab.click("Crane driver")
  pass_hours(tab, 8)
  expect order_line(tab, "T11") == ["In the yard", "Wed 20 Jan", "On time"]
}

test "an order with no date is stuck, and isn't counted as on time"
    with Findings = StandIn.no_date(4) {
  tab = open_tab("/")

  // T5 is otherwise one of the three that are on time.
  expect order_line(tab, "T5") == ["Trapped", "No date", "Stuck"]
  expect score(tab) == "2 of 12 on time"
  select(tab, "T5")
  expect tab.texts(css(".job-card dd"))[1..] == ["No date", "Stuck"]
  expect tab.count(css(".lateness.danger", text: "Stuck")) == 2
}

test "the timeline grows to reach the last ship date" {
  tab = open_saved(json.encode(full_book()))
  tab.resize(1600, 950)
  tab.click("Make these 2 moves")
  expect order_line(tab, "T20")[1] == "Mon 8 Mar"
  expect tab.texts(css(".weeks span"))
    == ["11 Jan", "18 Jan", "25 Jan", "1 Feb", "8 Feb", "15 Feb", "22 Feb", "1 Mar", "8 Mar"]

  // The last bar ends on the first day of the ninth week.
  timeline = tab.bounding_box(css("[data-order=T20] .timeline"))
  bar = tab.bounding_box(css("[data-order=T20] .tone-water_test"))
  expect 40.0 <= 45.0 * (bar.x + bar.width - timeline.x) / timeline.width <= 41.0
}

test "late in a long game there are twenty rows, which can be put in order, and all are scored" {
  // This first plays until 78 orders have shipped.
  set_time_limit(240s)
  shop = long_game(18)
  tab = open_saved(json.encode(shop))
  before = rows(tab)
  expect before.size == 20 and tab.count(css(".order.is-shipped")) == 2
  expect score(tab).ends_with(" of 96 on time")
  raise(tab, "T96", 19)
  expect rows(tab) == ["T96"] + before[..19] and score(tab).ends_with(" of 96 on time")
  select(tab, "T96")
  expect tab.is_disabled("Put it first")
}
