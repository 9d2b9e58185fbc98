import json
import test_tabs { css, open_tab, wait }
import ../rules/samples { at, job_at }
import ../rules/shop { Shop }
import ../steps {
  cancel_order, open_after_the_two_moves, open_saved, order_line, pass_hours, rows, score, select,
}

with test_tabs

test "the card has the selected order's size, dates and stages" {
  tab = open_tab("/")
  select(tab, "T4")
  expect tab.is_visible("Milk silo · 3 m wide, 5 m tall · 353 hl")
  expect tab.texts(css(".job-card dd")) == ["Fri 15 Jan", "Thu 21 Jan", "4 days late"]
  expect tab.texts(css(".stages small"))
    == ["Mon 4 Jan", "Thu 7 Jan", "Fri 8 Jan", "3 of 10 h", "10 h"]
}

test "a finished tank whose weld is failed has to be inspected and tested again" {
  tab = open_tab("/")
  tab.click("Fail the weld")
  expect tab.texts(css(".stages .failed span")) == ["Weld failed"]
  expect tab.texts(css(".stages .to-do span"))
    == ["Weld repair", "Inspection", "Polishing", "Water test"]
  expect tab.is_disabled("Fail the weld")

  // It's trapped for 40 hours, and needs 8 + 6 + 17 + 12 of work. It's too wide to share a bay with
  // the tanks that are in work, and waits 18 + 8 + 6 for them, so it ships at hour 115.
  expect order_line(tab, "T1") == ["Trapped", "Fri 29 Jan", "13 days late"]
  expect tab.texts(css("[data-order=T1] .shift")) == ["+9d"]
}

test "the clock stops when an X-ray shows pores, and the dates allow for the leak" {
  tab = open_tab("/")
  expect order_line(tab, "T5")[2] == "On time"
  tab.set_frame_rate(4)
  tab.click("Run")
  wait(60s)
  expect tab.is_visible("Tue 12 Jan, 16:00") and tab.is_visible("The X-ray shows pores")
  expect order_line(tab, "T5")[2] == "7 days late"
  select(tab, "T1")
  tab.click("T5 has a porous weld")
  tab.click("Fail the weld")
  expect order_line(tab, "T5")[2] == "2 days late" and not tab.is_visible("The X-ray shows pores")
}

test "releasing the tanks by the door lets the driver free the finished one" {
  tab = open_tab("/")
  for tag in ["T2", "T3"] {
    select(tab, tag)
    expect tab.is_visible("Parked: the driver won't touch it until Mon 18 Jan, 08:00.")
    tab.click("Release it")
  }

  expect tab.is_visible("T1 is finished, but trapped")
  pass_hours(tab, 1)
  expect order_line(tab, "T1") == ["Shipped", "Mon 11 Jan", "On time"]
  expect tab.is_visible("T1 has left for Cantina Bellombra.")
}

test "an order can be put first from its card" {
  tab = open_tab("/")
  select(tab, "T3")
  tab.click("Put it first")
  expect rows(tab)[..4] == ["T3", "T1", "T2", "T4"] and tab.is_disabled("Put it first")
}

test "a cancelled order leaves the book, the yard and the score, until it's undone" {
  tab = open_after_the_two_moves()
  select(tab, "T7")
  expect tab.is_disabled("Cancel the order")
  cancel_order(tab, "T8")
  expect rows(tab)[6..] == ["T7", "T9", "T10", "T11", "T12"]
  expect tab.count(css("[data-tank=T8]")) == 0 and tab.count(css(".tank")) == 11
  expect order_line(tab, "T9")[1] == "Wed 27 Jan"
  expect order_line(tab, "T11") == ["In the yard", "Mon 1 Feb", "2 days late"]
  expect score(tab) == "9 of 11 on time"
  expect tab.texts(css(".job-card :is(h2, .status, dd, button)"))
    == ["T8 Conserve Del Golfo", "Cancelled"]
  tab.click("Undo")
  expect order_line(tab, "T8")[0] == "In the yard" and tab.count(css("[data-tank=T8]")) == 1
  expect score(tab) == "10 of 12 on time"
  tab.click("Redo")
  tab.reload()
  expect not rows(tab).has("T8") and score(tab) == "9 of 11 on time"
}

test "cancelling the last open order stops the clock, and doesn't count as a late one" {
  var shop = Shop([job_at(:finished), job_at(:rolling)])
  _ = shop.lift(shop.lift_to(0, at(27, 7)) else panic("it's clear"))
  shop.free_crane()
  tab = open_saved(json.encode(shop))
  tab.click("Ship it")
  tab.click("Run")
  cancel_order(tab, "T2")
  expect tab.texts(css(".run")) == ["Run"] and tab.is_disabled("Run")
  expect tab.is_visible("Every order left on time.") and score(tab) == "1 of 1 on time"
}
