import test_tabs { open_tab, wait }
import ../steps {
  accept_order, is_standing_at, open_after_the_two_moves, order_line, pass_hours, rows, select,
}

with test_tabs

test "Undo goes back to before the last decision, clock and all, and Redo returns" {
  tab = open_tab("/")
  expect tab.is_disabled("Undo")
  tab.click("Make these 2 moves")
  pass_hours(tab, 3)
  tab.click("Run")
  tab.click("Undo")
  wait(5s)
  expect tab.is_visible("Mon 11 Jan, 08:00") and is_standing_at(tab, "T2", 27, 7)
  expect order_line(tab, "T1") == ["Trapped", "Mon 18 Jan", "4 days late"]
  tab.click("Redo")
  expect tab.is_visible("Mon 11 Jan, 11:00") and order_line(tab, "T1")[0] == "Shipped"
}

test "an undone order's number is given again, and that order can't then be redone" {
  tab = open_after_the_two_moves()
  accept_order(tab, 3, 6)
  tab.click("Undo")
  accept_order(tab, 2, 3)
  expect rows(tab)[11..] == ["T12", "T13"] and tab.is_disabled("Redo")
  tab.reload()
  expect rows(tab)[11..] == ["T12", "T13"] and tab.is_disabled("Undo")
  select(tab, "T13")
  expect tab.is_visible("Brine tank · 2 m wide, 3 m tall · 94 hl")
}
