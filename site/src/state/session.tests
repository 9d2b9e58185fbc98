import test_tabs { css, open_blank_tab, open_tab, wait }
import ../steps { is_standing_at, order_line, pass_hours }

with test_tabs

test "Undo goes back to before the last decision, clock and all, and Redo returns" {
  tab = open_tab("/")
  expect tab.is_disabled("Undo")
  tab.click("Make these 2 moves")
  pass_hours(tab, 3)
  tab.click("Run")
  tab.click("Undo")
  wait(5s)
  expect tab.is_visible("Mon 11 Jan, 08:00") and is_standing_at(tab, "T2", 27, 7)
  expect order_line(tab, "T1") == ["Trapped", "Mon 18 Jan", "4 days late"]
  tab.click("Redo")
  expect tab.is_visible("Mon 11 Jan, 11:00") and order_line(tab, "T1")[0] == "Shipped"
}

test "the shop outlasts a reload, until the foreman starts over" {
  tab = open_tab("/")
  tab.click("Make these 2 moves")
  pass_hours(tab, 1)
  tab.click("Start over")
  tab.press("escape")
  tab.reload()
  expect tab.is_visible("Mon 11 Jan, 09:00") and is_standing_at(tab, "T2", 12, 13)
  tab.click("Start over")
  tab.click("Go back")
  expect tab.is_visible("Mon 11 Jan, 08:00") and is_standing_at(tab, "T2", 27, 7)
}

test "of two tabs that are running, one follows the other, and can't undo its work" {
  (first, second) = (open_tab("/"), open_tab("/"))
  second.click("Fail the weld")
  first.click("Run")
  wait(300ms)
  second.click("Run")
  wait(1700ms)
  expect first.is_visible("Mon 11 Jan, 11:00") and second.is_visible("Mon 11 Jan, 11:00")
  expect first.is_visible("Weld failed")
    and second.texts(css(".run")) == ["Run"]
    and second.is_disabled("Undo")
}

test "a saved shop whose tanks overlap isn't opened" {
  tab = open_tab("/")
  pass_hours(tab, 1)
  text = tab.stored(:local, "shop") else ""
  (x, time) = each((20, "09:00"), (26, "08:00"))
  other = open_blank_tab(browser: "other")
  other.store(:local, "shop", text.replace(`"x":25,"y":8`, `"x":` + "{x}" + `,"y":8`))
  other.visit("/")
  expect other.is_visible("Mon 11 Jan, {time}")
}
