import json
import test_tabs { css, open_tab, wait }
import ../rules/samples { after_the_two_moves, played_out }
import ../steps {
  accept_order, ask_for_quote, cancel_order, open_after_the_two_moves, open_saved, order_line,
  pass_hours, promise, quote_out_of_date, rows, score, select, wanted_by,
}
import ./stand_ins { StandIn }

with test_tabs

test "an accepted order is selected, is one step of Undo, and lasts until the foreman starts over" {
  tab = open_after_the_two_moves()
  accept_order(tab, 3, 6)
  expect rows(tab).last() == "T13"
    and tab.texts(css(".is-selected .name")) == ["T13 Oleificio Marano"]
  expect order_line(tab, "T13") == ["In the yard", "Fri 5 Feb", "On time"]
  expect tab.is_visible("Brine tank · 3 m wide, 6 m tall · 424 hl") and promise(tab) == "Fri 5 Feb"
  expect score(tab) == "11 of 13 on time" and tab.count(css(".new-order")) == 0
  tab.click("Undo")
  expect rows(tab).last() == "T12" and score(tab) == "10 of 12 on time"
  expect tab.texts(css(".job-card h2")) == ["T1 Cantina Bellombra"]
  tab.click("Redo")
  tab.reload()
  expect order_line(tab, "T13") == ["In the yard", "Fri 5 Feb", "On time"]
  select(tab, "T13")
  tab.click("Start over")
  tab.click("Go back")
  expect rows(tab).size == 12 and score(tab) == "3 of 12 on time"
}

test "an order goes in at its quoted place, with the promise that was wanted" {
  tab = open_after_the_two_moves()
  ask_for_quote(tab, 4, 8, "2027-02-06")
  tab.press_in("Product", "enter")
  expect rows(tab)[9..] == ["T10", "T13", "T11", "T12"] and promise(tab) == "Fri 5 Feb"
  expect order_line(tab, "T13") == ["In the yard", "Thu 4 Feb", "On time"]
  expect order_line(tab, "T12") == ["In the yard", "Mon 8 Feb", "On time"]
}

test "harm is accepted only by its button, and is then just as it was quoted" {
  tab = open_after_the_two_moves()
  ask_for_quote(tab, 3, 6, "2027-01-25")
  for field in ["Customer", "Product", wanted_by] { tab.press_in(field, "enter") }

  expect rows(tab).size == 12 and tab.texts(css(".offer button")) == ["Close", "Accept it anyway"]
  tab.click("Accept it anyway")
  expect rows(tab)[4..7] == ["T5", "T13", "T6"] and promise(tab) == "Mon 25 Jan"
  expect order_line(tab, "T13")[1..] == ["Fri 22 Jan", "On time"]
  expect order_line(tab, "T6")[1..] == ["Tue 26 Jan", "2 days late"]
  expect order_line(tab, "T11")[1..] == ["Thu 4 Feb", "5 days late"]
  expect tab.texts(css("[data-order=T7] .shift")) == ["+2d"] and score(tab) == "10 of 13 on time"
}

test "a quote that the forecast doesn't bear out isn't accepted"
    with Findings = StandIn.quote_without_its_harms {
  tab = open_after_the_two_moves()
  ask_for_quote(tab, 3, 6, "2027-01-25")
  tab.click("Accept it")
  expect tab.is_visible(quote_out_of_date) and rows(tab).size == 12
}

test "a cancelled order's number isn't given again" {
  tab = open_after_the_two_moves()
  accept_order(tab, 2, 3)
  cancel_order(tab, "T13")
  tab.reload()
  accept_order(tab, 2, 3)
  expect rows(tab)[11..] == ["T12", "T14"]
}

test "an order can be undone while the pointer is holding its plates" {
  tab = open_tab("/")
  accept_order(tab, 2, 3)
  tab.hover("T13 on the floor plan")
  tab.pointer_down()
  tab.press("ctrl+z")
  tab.hover("T1 on the floor plan")
  tab.pointer_up()
  expect rows(tab).size == 12 and tab.count(css("#placement")) == 0
}

test "a full book takes no more, until an order ships and gives up its row" {
  set_time_limit(480s)
  tab = open_after_the_two_moves()
  for _ in 0..8 { accept_order(tab, 4, 8) }

  expect ["T13", "T20"].map(tag => order_line(tab, tag)[1]) == ["Wed 10 Feb", "Mon 8 Mar"]
  expect score(tab) == "18 of 20 on time" and tab.is_visible("+7 more")
  expect tab.texts(css(".tag-name"))[7..] == ["T8", "T9", "T10", "T11", "T12", "T13"]
  tab.click("New order")
  expect tab.has_text(css(".limit"), "20 orders are open") and tab.count(css("form")) == 0
  tab.click("Close")
  pass_hours(tab, 3)
  expect order_line(tab, "T1")[0] == "Shipped"
  accept_order(tab, 4, 8)
  expect rows(tab) == List.filled_by(20, i => "T{i + 2}") and score(tab) == "19 of 21 on time"
}

test "an order that's taken when all the others have shipped goes through every stage" {
  // This plays a month, and then a new order's week.
  set_time_limit(240s)
  tab = open_saved(json.encode(played_out(after_the_two_moves())))
  tab.set_frame_rate(4)
  expect tab.is_visible("Thu 11 Feb, 14:00") and tab.is_disabled("Run")
  accept_order(tab, 2, 3)
  expect promise(tab) == "Thu 18 Feb" and tab.count(css(".ending")) == 0
  tab.click("10×")
  tab.click("Run")
  wait(30s)
  expect order_line(tab, "T13") == ["Shipped", "Thu 18 Feb", "On time"]
  expect tab.texts(css(".stages .done span"))
    == ["Rolling", "Welding", "Inspection", "Polishing", "Water test"]
  expect tab.is_visible("The last truck went on Thu 18 Feb.")
}
