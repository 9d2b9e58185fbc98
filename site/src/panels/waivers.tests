// Waiving a water test, on the card, in the order book and in a quote.
import json
import test_tabs { BrowserTab, css, open_tab }
import ../rules/samples { job_at, long_game }
import ../rules/shop { Shop }
import ../steps {
  accept_order, ask_for_quote, is_standing_at, open_after_the_two_moves, open_saved, order_line,
  pass_hours, quote, rows, score, select, waive_test,
}

with test_tabs

const waive = "Waive the water test"

fn last_stage(tab: BrowserTab) -> List<Text> {
  tab.texts(css(".stages li:last-child :is(span, small)"))
}

fn cradles(tab: BrowserTab) -> List<(Text?, Text?)> {
  List.filled_by(7, id => {
    cradle = css("[data-cradle=T{id + 1}]")
    (tab.attribute(cradle, "x"), tab.attribute(cradle, "y"))
  })
}

test "a waiver brings the dates forward, and changes no promise, no row and no tank's place" {
  tab = open_after_the_two_moves()
  (rows_before, cradles_before) = (rows(tab), cradles(tab))
  bar = css("[data-order=T4] .tone-water_test")

  // A more urgent tank takes its crew after an hour, so its test has two bars.
  expect order_line(tab, "T4")[1..] == ["Tue 19 Jan", "2 days late"] and tab.count(bar) == 2
  waive_test(tab, "T4")
  expect order_line(tab, "T4")[1..] == ["Thu 14 Jan", "On time"] and tab.count(bar) == 0
  expect tab.texts(css(".job-card dd")) == ["Fri 15 Jan", "Thu 14 Jan", "On time"]
  expect order_line(tab, "T5")[1] == "Wed 20 Jan" and order_line(tab, "T8")[1] == "Tue 26 Jan"
  expect score(tab) == "11 of 12 on time"
  expect last_stage(tab) == ["Water test", "Waived"] and tab.is_disabled(waive)
  expect rows(tab) == rows_before and cradles(tab) == cradles_before
}

test "a waiver is one step of Undo, even by a double click, and outlasts a reload" {
  tab = open_after_the_two_moves()
  select(tab, "T4")
  tab.double_click(waive)
  tab.click("Undo")
  expect order_line(tab, "T4")[1] == "Tue 19 Jan" and last_stage(tab) == ["Water test", "10 h"]
  tab.click("Redo")
  expect order_line(tab, "T4")[1] == "Thu 14 Jan" and last_stage(tab) == ["Water test", "Waived"]
  tab.reload()
  select(tab, "T4")
  expect order_line(tab, "T4")[1] == "Thu 14 Jan" and last_stage(tab) == ["Water test", "Waived"]
}

test "a tank with a waiver is finished in the polishing bay, and ships with its test unticked" {
  tab = open_after_the_two_moves()
  waive_test(tab, "T4")
  pass_hours(tab, 27)
  select(tab, "T4")
  expect tab.texts(css(".stages .to-do span")) == ["Polishing"]
  pass_hours(tab, 1)
  expect tab.is_visible("Thu 14 Jan, 13:00") and is_standing_at(tab, "T4", 20, 2)
  expect tab.count(css(".stages .to-do")) == 0 and tab.is_visible("Ship it")
  pass_hours(tab, 1)
  expect order_line(tab, "T4") == ["Shipped", "Thu 14 Jan", "On time"]
  expect last_stage(tab) == ["Water test", "Waived"]
  expect tab.texts(css(".stages .done span")) == ["Rolling", "Welding", "Inspection", "Polishing"]
}

test "a tank that's partway through its test is finished where it stands, and can be shipped" {
  tab = open_after_the_two_moves()
  pass_hours(tab, 22)
  select(tab, "T2")
  expect last_stage(tab) == ["Water test", "3 of 11 h"] and not tab.is_visible("Ship it")
  expect order_line(tab, "T2")[1] == "Thu 14 Jan" and order_line(tab, "T3")[1] == "Mon 18 Jan"
  (x, y) =
    (tab.attribute(css("[data-cradle=T2]"), "x"), tab.attribute(css("[data-cradle=T2]"), "y"))
  tab.click(waive)
  expect (tab.attribute(css("[data-cradle=T2]"), "x"), tab.attribute(css("[data-cradle=T2]"), "y"))
    == (x, y)
  expect last_stage(tab) == ["Water test", "Waived"]
  expect order_line(tab, "T2")[1] == "Wed 13 Jan" and order_line(tab, "T3")[1] == "Fri 15 Jan"
  tab.click("Ship it")
  expect order_line(tab, "T2") == ["Shipped", "Wed 13 Jan", "On time"]
}

test "a finished tank's test can't be waived, but one in the yard can, and then be cancelled" {
  tab = open_after_the_two_moves()
  select(tab, "T1")
  expect tab.is_disabled(waive)
  expect order_line(tab, "T11")[1] == "Tue 2 Feb"
  waive_test(tab, "T11")
  expect order_line(tab, "T11") == ["In the yard", "Fri 29 Jan", "1 day late"]
  tab.click("Cancel the order")
  expect not rows(tab).has("T11")
}

const no_waiver =
  "A porous or repaired weld has to be water tested, even if the customer has waived that."

test "failing the weld ends a waiver, and the card says why there can't be another" {
  tab = open_after_the_two_moves()
  select(tab, "T4")
  tab.click("Fail the weld")
  unwaived = order_line(tab, "T4")
  tab.click("Undo")
  tab.click(waive)
  expect not tab.is_visible(no_waiver)
  tab.click("Fail the weld")
  expect last_stage(tab) == ["Water test", "10 h"] and order_line(tab, "T4") == unwaived
  expect tab.is_disabled(waive) and tab.is_visible(no_waiver)
}

test "a tank that was finished by a waiver is tested after a repair" {
  tab = open_saved(json.encode(Shop([job_at(:water_test)])))
  tab.click(waive)
  tab.click("Fail the weld")
  expect tab.texts(css(".stages span"))[4..]
    == ["Water test", "Weld failed", "Weld repair", "Inspection", "Polishing", "Water test"]
  expect tab.count(css(".stages .waived")) == 1 and last_stage(tab) == ["Water test", "11 h"]
}

test "pores end a waiver, and the dates allow for the leak" {
  tab = open_tab("/")
  waive_test(tab, "T5")
  expect last_stage(tab) == ["Water test", "Waived"] and not tab.is_visible(no_waiver)
  pass_hours(tab, 15)
  expect tab.is_visible("The X-ray shows pores") and order_line(tab, "T5")[2] == "7 days late"
  expect last_stage(tab) == ["Water test", "13 h"]
  expect tab.is_disabled(waive) and tab.is_visible(no_waiver)
}

test "a quote allows for a waiver" {
  tab = open_after_the_two_moves()
  waive_test(tab, "T6")
  ask_for_quote(tab, 3, 6, "2027-01-25")
  expect quote(tab)
    == ["Just above T7", "Mon 25 Jan", "Mon 25 Jan", "T11: 3 days late now, then 5 days late"]
}

test "a new order whose test is waived ships sooner, and keeps its promise" {
  tab = open_after_the_two_moves()
  accept_order(tab, 3, 6)
  expect tab.texts(css(".job-card dd")) == ["Fri 5 Feb", "Fri 5 Feb", "On time"]
  waive_test(tab, "T13")
  expect tab.texts(css(".job-card dd")) == ["Fri 5 Feb", "Thu 4 Feb", "On time"]
}

test "the last order's test can be waived late in a long game, with twenty open" {
  // This first plays until 78 orders have shipped.
  set_time_limit(240s)
  tab = open_saved(json.encode(long_game(20)))
  bars = css("[data-order=T98] .tone-water_test")
  expect tab.count(bars) > 0
  waive_test(tab, "T98")
  tab.reload()
  expect tab.count(bars) == 0 and rows(tab).size == 20 and score(tab).ends_with(" of 98 on time")
}
