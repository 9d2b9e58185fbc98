import test_tabs { css, open_tab, wait }
import ../scene/camera { Point }

with test_tabs

test "the clock runs at the chosen speed until it's paused" {
  tab = open_tab("/")
  tab.click("Crane driver")
  tab.click("+1 hour")
  expect tab.is_visible("Mon 11 Jan, 09:00") and tab.is_visible("Week 1")
  tab.click("3×")
  tab.click("Run")
  wait(8100ms)
  tab.click("Pause")
  wait(5s)
  expect tab.is_visible("Mon 18 Jan, 09:00") and tab.is_visible("Week 2")
}

test "the driver takes a welded tank to inspection, unless he's switched off" {
  has_driver = each(true, false)
  tab = open_tab("/")
  if not has_driver { tab.click("Crane driver") }

  // T5 has 14 hours of welding left.
  for _ in 0..16 { tab.click("+1 hour") }

  wait(10s)
  expected = Point { x: if has_driver { 13.0 } else { 2.0 }, y: 2.0 }
  expect tab.attribute(css("[data-tank=T5]"), "transform") == expected.pixel().translation()
}
