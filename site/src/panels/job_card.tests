import json
import test_tabs { BrowserTab, css, open_tab, wait }
import ../rules/samples { at, job_at }
import ../rules/shop { Shop }
import ../steps {
  cancel_order, open_after_the_two_moves, open_saved, order_line, pass_hours, rows, score, select,
  is_standing_at, waive_test,
}

with test_tabs

test "the card has the selected order's size, dates and stages" {
  tab = open_tab("/")
  select(tab, "T4")
  expect tab.is_visible("Milk silo · 3 m wide, 5 m tall · 353 hl")
  expect tab.texts(css(".job-card dd")) == ["Fri 15 Jan", "Thu 21 Jan", "4 days late"]
  expect tab.texts(css(".stages small"))
    == ["Mon 4 Jan", "Thu 7 Jan", "Fri 8 Jan", "3 of 10 h", "10 h"]
}

test "a finished tank whose weld is failed has to be inspected and tested again" {
  tab = open_tab("/")
  tab.click("Fail the weld")
  expect tab.texts(css(".stages .failed span")) == ["Weld failed"]
  expect tab.texts(css(".stages .to-do span"))
    == ["Weld repair", "Inspection", "Polishing", "Water test"]
  expect tab.is_disabled("Fail the weld")

  // It's trapped for 40 hours, and needs 8 + 6 + 17 + 12 of work. It's too wide to share a bay with
  // the tanks that are in work, and waits 18 + 8 + 6 for them, so it ships at hour 115.
  expect order_line(tab, "T1") == ["Trapped", "Fri 29 Jan", "13 days late"]
  expect tab.texts(css("[data-order=T1] .shift")) == ["+9d"]
}

test "the clock stops when an X-ray shows pores, and the dates allow for the leak" {
  tab = open_tab("/")
  expect order_line(tab, "T5")[2] == "On time"
  tab.set_frame_rate(4)
  tab.click("Run")
  wait(60s)
  expect tab.is_visible("Tue 12 Jan, 16:00") and tab.is_visible("The X-ray shows pores")
  expect order_line(tab, "T5")[2] == "7 days late"
  select(tab, "T1")
  tab.click("T5 has a porous weld")
  tab.click("Fail the weld")
  expect order_line(tab, "T5")[2] == "2 days late" and not tab.is_visible("The X-ray shows pores")
}

test "releasing the tanks by the door lets the driver free the finished one" {
  tab = open_tab("/")
  for tag in ["T2", "T3"] {
    select(tab, tag)
    expect tab.is_visible("Parked: the driver won't touch it until Mon 18 Jan, 08:00.")
    tab.click("Release it")
  }

  expect tab.is_visible("T1 is finished, but trapped")
  pass_hours(tab, 1)
  expect order_line(tab, "T1") == ["Shipped", "Mon 11 Jan", "On time"]
  expect tab.is_visible("T1 has left for Cantina Bellombra.")
}

test "an order can be put first from its card" {
  tab = open_tab("/")
  select(tab, "T3")
  tab.click("Put it first")
  expect rows(tab)[..4] == ["T3", "T1", "T2", "T4"] and tab.is_disabled("Put it first")
}

test "a cancelled order leaves the book, the yard and the score, until it's undone" {
  tab = open_after_the_two_moves()
  select(tab, "T7")
  expect tab.is_disabled("Cancel the order")
  cancel_order(tab, "T8")
  expect rows(tab)[6..] == ["T7", "T9", "T10", "T11", "T12"]
  expect tab.count(css("[data-tank=T8]")) == 0 and tab.count(css(".tank")) == 11
  expect order_line(tab, "T9")[1] == "Wed 27 Jan"
  expect order_line(tab, "T11") == ["In the yard", "Mon 1 Feb", "2 days late"]
  expect score(tab) == "9 of 11 on time"
  expect tab.texts(css(".job-card :is(h2, .status, dd, button)"))
    == ["T8 Conserve Del Golfo", "Cancelled"]
  tab.click("Undo")
  expect order_line(tab, "T8")[0] == "In the yard" and tab.count(css("[data-tank=T8]")) == 1
  expect score(tab) == "10 of 12 on time"
  tab.click("Redo")
  tab.reload()
  expect not rows(tab).has("T8") and score(tab) == "9 of 11 on time"
}

test "cancelling the last open order stops the clock, and doesn't count as a late one" {
  var shop = Shop([job_at(:finished), job_at(:rolling)])
  _ = shop.lift(shop.lift_to(0, at(27, 7)) else panic("it's clear"))
  shop.free_crane()
  tab = open_saved(json.encode(shop))
  tab.click("Ship it")
  tab.click("Run")
  cancel_order(tab, "T2")
  expect tab.texts(css(".run")) == ["Run"] and tab.is_disabled("Run")
  expect tab.is_visible("Every order left on time.") and score(tab) == "1 of 1 on time"
}

const waive = "Waive the water test"

fn last_stage(tab: BrowserTab) -> List<Text> {
  tab.texts(css(".stages li:last-child :is(span, small)"))
}

fn cradles(tab: BrowserTab) -> List<(Text?, Text?)> {
  List.filled_by(7, id => {
    cradle = css("[data-cradle=T{id + 1}]")
    (tab.attribute(cradle, "x"), tab.attribute(cradle, "y"))
  })
}

test "a waiver brings the dates forward, and changes no promise, no row and no tank's place" {
  set_time_limit(240s)
  tab = open_after_the_two_moves()
  (rows_before, cradles_before) = (rows(tab), cradles(tab))
  bar = css("[data-order=T4] .tone-water_test")

  // A more urgent tank takes its crew after an hour, so its test has two bars.
  expect order_line(tab, "T4")[1..] == ["Tue 19 Jan", "2 days late"] and tab.count(bar) == 2
  waive_test(tab, "T4")
  expect order_line(tab, "T4")[1..] == ["Thu 14 Jan", "On time"] and tab.count(bar) == 0
  expect tab.texts(css(".job-card dd")) == ["Fri 15 Jan", "Thu 14 Jan", "On time"]
  expect order_line(tab, "T5")[1] == "Wed 20 Jan" and order_line(tab, "T8")[1] == "Tue 26 Jan"
  expect score(tab) == "11 of 12 on time"
  expect last_stage(tab) == ["Water test", "Waived"] and tab.is_disabled(waive)
  expect rows(tab) == rows_before and cradles(tab) == cradles_before
}

test "a waiver is one step of Undo, even by a double click, and outlasts a reload" {
  set_time_limit(240s)
  tab = open_after_the_two_moves()
  select(tab, "T4")
  tab.double_click(waive)
  tab.click("Undo")
  expect order_line(tab, "T4")[1] == "Tue 19 Jan" and last_stage(tab) == ["Water test", "10 h"]
  tab.click("Redo")
  expect order_line(tab, "T4")[1] == "Thu 14 Jan" and last_stage(tab) == ["Water test", "Waived"]
  tab.reload()
  select(tab, "T4")
  expect order_line(tab, "T4")[1] == "Thu 14 Jan" and last_stage(tab) == ["Water test", "Waived"]
}

test "a tank with a waiver is finished in the polishing bay, and ships with its test unticked" {
  set_time_limit(240s)
  tab = open_after_the_two_moves()
  waive_test(tab, "T4")
  pass_hours(tab, 27)
  select(tab, "T4")
  expect tab.texts(css(".stages .to-do span")) == ["Polishing"]
  pass_hours(tab, 1)
  expect tab.is_visible("Thu 14 Jan, 13:00") and is_standing_at(tab, "T4", 20, 2)
  expect tab.count(css(".stages .to-do")) == 0 and tab.is_visible("Ship it")
  pass_hours(tab, 1)
  expect order_line(tab, "T4") == ["Shipped", "Thu 14 Jan", "On time"]
  expect last_stage(tab) == ["Water test", "Waived"]
  expect tab.texts(css(".stages .done span")) == ["Rolling", "Welding", "Inspection", "Polishing"]
}

test "a tank that's partway through its test is finished where it stands, and can be shipped" {
  set_time_limit(240s)
  tab = open_after_the_two_moves()
  pass_hours(tab, 22)
  select(tab, "T2")
  expect last_stage(tab) == ["Water test", "3 of 11 h"] and not tab.is_visible("Ship it")
  expect order_line(tab, "T2")[1] == "Thu 14 Jan" and order_line(tab, "T3")[1] == "Mon 18 Jan"
  (x, y) =
    (tab.attribute(css("[data-cradle=T2]"), "x"), tab.attribute(css("[data-cradle=T2]"), "y"))
  tab.click(waive)
  expect (tab.attribute(css("[data-cradle=T2]"), "x"), tab.attribute(css("[data-cradle=T2]"), "y"))
    == (x, y)
  expect last_stage(tab) == ["Water test", "Waived"]
  expect order_line(tab, "T2")[1] == "Wed 13 Jan" and order_line(tab, "T3")[1] == "Fri 15 Jan"
  tab.click("Ship it")
  expect order_line(tab, "T2") == ["Shipped", "Wed 13 Jan", "On time"]
}

test "a finished tank's test can't be waived, but one in the yard can, and then be cancelled" {
  set_time_limit(240s)
  tab = open_after_the_two_moves()
  select(tab, "T1")
  expect tab.is_disabled(waive)
  expect order_line(tab, "T11")[1] == "Tue 2 Feb"
  waive_test(tab, "T11")
  expect order_line(tab, "T11") == ["In the yard", "Fri 29 Jan", "1 day late"]
  tab.click("Cancel the order")
  expect not rows(tab).has("T11")
}

const no_waiver =
  "A porous or repaired weld has to be water tested, even if the customer has waived that."

test "failing the weld ends a waiver, and the card says why there can't be another" {
  set_time_limit(240s)
  tab = open_after_the_two_moves()
  select(tab, "T4")
  tab.click("Fail the weld")
  unwaived = order_line(tab, "T4")
  tab.click("Undo")
  tab.click(waive)
  expect not tab.is_visible(no_waiver)
  tab.click("Fail the weld")
  expect last_stage(tab) == ["Water test", "10 h"] and order_line(tab, "T4") == unwaived
  expect tab.is_disabled(waive) and tab.is_visible(no_waiver)
}

test "a tank that was finished by a waiver is tested after a repair" {
  set_time_limit(240s)
  tab = open_saved(json.encode(Shop([job_at(:water_test)])))
  tab.click(waive)
  tab.click("Fail the weld")
  expect tab.texts(css(".stages span"))[4..]
    == ["Water test", "Weld failed", "Weld repair", "Inspection", "Polishing", "Water test"]
  expect tab.count(css(".stages .waived")) == 1 and last_stage(tab) == ["Water test", "11 h"]
}

test "pores end a waiver, and the dates allow for the leak" {
  set_time_limit(240s)
  tab = open_tab("/")
  waive_test(tab, "T5")
  expect last_stage(tab) == ["Water test", "Waived"] and not tab.is_visible(no_waiver)
  pass_hours(tab, 15)
  expect tab.is_visible("The X-ray shows pores") and order_line(tab, "T5")[2] == "7 days late"
  expect last_stage(tab) == ["Water test", "13 h"]
  expect tab.is_disabled(waive) and tab.is_visible(no_waiver)
}
