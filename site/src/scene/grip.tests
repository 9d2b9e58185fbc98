import random
import test_tabs { BoundingBox, BrowserTab, css, open_tab, wait }
import ../steps { is_standing_at, order_line, rows, verdict }

with test_tabs

fn open_wide() -> BrowserTab {
  tab = open_tab("/")
  tab.resize(1440, 950)
  tab.set_frame_rate(5)
  tab
}

// This waits for the crane to play the moves, so that each tank is drawn where it stands.
fn open_wide_after_the_two_moves() -> BrowserTab {
  tab = open_wide()
  tab.click("Make these 2 moves")
  wait(6s)
  tab
}

// Takes a tank of this height by its top, and carries its middle from one point to another.
fn carry(tab: BrowserTab, height: F64, from: (F64, F64), to: (F64, F64)) {
  start = Point { x: from.0, y: from.1 }.pixel(height)
  end = Point { x: to.0, y: to.1 }.pixel(height)
  tab.point_at(css("#hall"), start.x, start.y)
  tab.pointer_down()
  tab.point_at(css("#hall"), end.x, end.y)
}

test "a tank that's dragged to its bay is worked on there" {
  tab = open_wide()
  carry(tab, 6.0, (26.0, 9.0), (14.0, 3.0))
  tab.pointer_up()
  expect is_standing_at(tab, "T3", 13, 2)
  tab.click("+1 hour")
  expect tab.is_visible("1 of 6 h")
}

test "plates are dragged in from the yard, over the tanks in the doorway" {
  tab = open_wide()
  carry(tab, 1.0, (33.0, 0.8), (8.0, 15.0))
  tab.pointer_up()
  expect is_standing_at(tab, "T8", 6, 12) and order_line(tab, "T8")[0] == "Needs a crew"
}

test "a drop that's refused moves nothing, and says why" {
  tab = open_wide()
  refusals = [
    ((19.5, 2.5), "There's no room for T1 there."),
    ((33.0, 8.5), "T1 has no route there. It can't pass over anything above 3 m."),
    ((15.0, 20.0), "A tank leaves only when it's finished, and only by the door."),
  ]
  for (to, reason) in refusals {
    carry(tab, 7.0, (26.0, 2.0), to)
    tab.pointer_up()
    expect tab.is_visible(reason) and is_standing_at(tab, "T1", 24, 0) and verdict(tab).is_empty()
  }
}

test "a drop that would shut a tank in has to be confirmed, and a drop on the truck ships" {
  tab = open_wide_after_the_two_moves()
  carry(tab, 7.0, (26.0, 2.0), (28.0, 8.0))
  tab.pointer_up()
  expect verdict(tab)[1] == "This shuts in T2, T3, T4, T5 and T6."
    and is_standing_at(tab, "T1", 24, 0)
  tab.click("Lift it anyway")
  expect is_standing_at(tab, "T1", 26, 6)
  wait(3s)
  carry(tab, 7.0, (28.0, 8.0), (33.5, 8.5))
  tab.pointer_up()
  expect order_line(tab, "T1")[0] == "Shipped"
}

test "a drop needs no confirming for a tank that would have been trapped anyway" {
  tab = open_wide_after_the_two_moves()
  carry(tab, 6.0, (13.5, 14.5), (3.5, 7.5))
  tab.pointer_up()
  tab.click("Lift it anyway")
  wait(3s)
  carry(tab, 6.0, (3.5, 7.5), (4.5, 7.5))
  expect verdict(tab).has("Once the welding is done, still no way out for T5.")
  tab.pointer_up()
  expect is_standing_at(tab, "T2", 3, 6)
}

test "Escape abandons a drag" {
  tab = open_wide()
  carry(tab, 6.0, (26.0, 9.0), (14.0, 3.0))
  expect tab.count(css(".ghost-tank")) == 1
  tab.press("escape")
  tab.pointer_up()
  expect is_standing_at(tab, "T3", 25, 8) and tab.count(css(".ghost-tank")) == 0
}

test "a finger drags a tank too, unless the touch is interrupted" {
  is_interrupted = each(false, true)
  tab = open_wide()
  (start, end) = (Point { x: 26.0, y: 9.0 }.pixel(2.0), Point { x: 14.0, y: 3.0 }.pixel(2.0))
  tab.finger_down(css("#hall"), start.x, start.y)
  tab.finger_move(css("#hall"), end.x, end.y)
  if is_interrupted { tab.cancel_touch() } else { tab.finger_up() }
  expect is_standing_at(tab, "T3", 13, 2) != is_interrupted and verdict(tab).is_empty()
}

test "a drag lands in the same place when the picture is zoomed in" {
  tab = open_wide()
  tab.click("Zoom in")
  wait(1s)
  carry(tab, 1.0, (19.5, 2.5), (14.5, 2.5))
  tab.pointer_up()
  expect is_standing_at(tab, "T4", 13, 1)
}

test "a finished tank that's dropped in the yard stays, and one that's dropped on the truck ships" {
  tab = open_wide_after_the_two_moves()

  // This is beside T12's plates.
  carry(tab, 7.0, (26.0, 2.0), (36.4, 14.4))
  tab.pointer_up()
  expect is_standing_at(tab, "T1", 24, 0)
  expect tab.is_visible("A tank leaves only when it's finished, and only by the door.")
  carry(tab, 7.0, (26.0, 2.0), (33.5, 8.5))
  tab.pointer_up()
  expect order_line(tab, "T1")[0] == "Shipped"
}

test "plates can be put back on their stack with no complaint, but not on the truck" {
  tab = open_wide()
  carry(tab, 1.0, (33.0, 0.8), (8.0, 15.0))
  expect verdict(tab)[0].starts_with("Lift T8 to the rolling bay")
  stack = Point { x: 33.0, y: 0.8 }.pixel(1.0)
  tab.point_at(css("#hall"), stack.x, stack.y)
  expect verdict(tab) == ["T8 is there already."]
  tab.pointer_up()
  expect verdict(tab).is_empty() and tab.count(css("[data-kind]")) == 0
  expect order_line(tab, "T8")[0] == "In the yard" and tab.is_disabled("Undo")
  carry(tab, 1.0, (33.0, 0.8), (33.5, 8.5))
  tab.pointer_up()
  expect tab.count(css("[data-kind]")) == 1
  expect tab.is_visible("A tank leaves only when it's finished, and only by the door.")
  expect order_line(tab, "T8")[0] == "In the yard"
}

test "a tank that's dragged before its lift has been played doesn't land anywhere else" {
  tab = open_wide()
  tab.click("Make these 2 moves")

  // This is its tag, by the door.
  carry(tab, 6.3, (26.0, 9.0), (20.0, 13.0))
  tab.pointer_up()
  expect is_standing_at(tab, "T3", 11, 0) and order_line(tab, "T3")[0] == "In work"
  expect tab.is_visible("T3 has moved, so it wasn't dragged. Take it from where it is now.")
  wait(6s)
  carry(tab, 6.3, (12.0, 1.0), (20.0, 13.0))
  tab.pointer_up()
  expect is_standing_at(tab, "T3", 19, 12) and order_line(tab, "T3")[0] == "Parked"
}

const out_of_view = "That drop was outside the picture, so nothing was moved."

test "a tank that's dropped on the order book stays with its crew, though the picture is zoomed in" {
  tab = open_wide_after_the_two_moves()
  tab.resize(1440, 900)
  tab.click("Zoom in")
  wait(1s)
  book = rows(tab)
  base = Point { x: 19.5, y: 2.5 }.pixel()
  tab.point_at(css("#hall"), base.x, base.y)
  tab.pointer_down()
  (held, row) =
    (tab.bounding_box(css("[data-cradle=T4]")), tab.bounding_box(css("[data-order=T2]")))
  tab.point_at(css("[data-order=T2]"), held.x + held.width / 2.0 - row.x, row.height / 2.0)
  tab.pointer_up()
  expect is_standing_at(tab, "T4", 18, 1) and rows(tab) == book
  expect order_line(tab, "T4") == ["In work", "Tue 19 Jan", "2 days late"]
  expect tab.is_visible(out_of_view) and verdict(tab).is_empty()
}

// Where the middle of T3's base is drawn, in the picture's units.
fn t3_is_drawn_at(tab: BrowserTab) -> Pixel {
  transform = tab.attribute(css("[data-tank=T3]"), "transform") else panic("it's drawn")
  numbers = transform.replace("translate(", "").replace(")", "").split(' ').list()
  [x, y] = numbers.filter_map(number => number.to_float()) else panic("it's a translation")
  Pixel { x, y }
}

fn is_in_the_frame(tab: BrowserTab, pixel: Pixel) -> Bool {
  picture = tab.bounding_box(css("#hall"))
  scale = picture.width / camera.width
  (x, y) = (picture.x + pixel.x * scale, picture.y + pixel.y * scale)
  tab.bounding_box(css(".zoomable-frame")).overlaps(BoundingBox { x, y, width: 0.1, height: 0.1 })
}

// What could make a drop land somewhere else than it seems to.
type Hazard = crane_at_work | undone_while_held | zoomed_in

test "whatever the picture is doing, a drop puts a tank where it was carried, in view, or leaves it" {
  // Each run draws the crane's lifts in Chromium.
  set_time_limit(240s)
  (hazard, round) = (each(Hazard.all), each(0..4))
  var dice = random.new(u64(round + 4 * Int(hazard)))
  tab = open_wide()
  tab.click("Make these 2 moves")
  if hazard == :zoomed_in { tab.click("Zoom in") }
  wait(if hazard == :crane_at_work { 1400ms * round } else { 6s })
  base = t3_is_drawn_at(tab)
  tab.point_at(css("#hall"), base.x, base.y - 10.0)
  tab.pointer_down()
  if hazard == :undone_while_held { tab.press("ctrl+z") }
  (x, y) = (16 + dice.below(4), 9 + round + dice.below(3))
  goal = Point { x: F64(x + 1), y: F64(y + 1) }.pixel()
  pointer = Pixel { ..goal, y: goal.y - 10.0 }
  tab.point_at(css("#hall"), pointer.x, pointer.y)
  tab.pointer_up()
  if tab.is_visible("Lift it anyway") { tab.click("Lift it anyway") }
  if is_standing_at(tab, "T3", x, y) {
    expect is_in_the_frame(tab, pointer)
  } else {
    expect if hazard == :undone_while_held {
      is_standing_at(tab, "T3", 25, 8)
    } else {
      is_standing_at(tab, "T3", 11, 0)
    }

    expect tab.count(css("[data-kind=warning]")) == 1
  }
}
