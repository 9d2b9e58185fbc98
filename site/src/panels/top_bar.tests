import test_tabs { css, open_tab, wait }
import ../scene/camera { Point }
import ../steps { pass_hours }

with test_tabs

test "the clock runs at the chosen speed until it's paused" {
  tab = open_tab("/")
  tab.click("+1 hour")
  expect tab.is_visible("Mon 11 Jan, 09:00")
  tab.click("3×")
  tab.click("Run")
  wait(500ms)
  tab.click("Pause")
  wait(5s)
  expect tab.is_visible("Mon 11 Jan, 11:00")
}

test "forty hours make a week" {
  set_time_limit(120s)
  tab = open_tab("/")
  pass_hours(tab, 39)
  expect tab.is_visible("Fri 15 Jan, 16:00") and tab.is_visible("Week 1")
  pass_hours(tab, 1)
  expect tab.is_visible("Mon 18 Jan, 08:00") and tab.is_visible("Week 2")
  expect tab.texts(css(".weeks span")) == ["18 Jan", "25 Jan", "1 Feb", "8 Feb", "15 Feb"]
}

test "without the driver, the clock stops as soon as a tank needs a lift" {
  tab = open_tab("/")
  tab.click("Crane driver")
  tab.click("Run")
  wait(10s)
  expect tab.is_visible("Mon 11 Jan, 14:00")
  expect tab.texts(css(".job-card :is(h2, .status)")) == ["T7 Acetaia Malpiero", "Needs a lift"]
}

test "the driver takes a welded tank to inspection, unless he's switched off" {
  has_driver = each(true, false)
  tab = open_tab("/")
  if not has_driver { tab.click("Crane driver") }

  // T5 has 14 hours of welding left.
  pass_hours(tab, 16)
  wait(10s)
  expected = Point { x: if has_driver { 13.0 } else { 2.0 }, y: 2.0 }
  expect tab.attribute(css("[data-tank=T5]"), "transform") == expected.pixel().translation()
}
