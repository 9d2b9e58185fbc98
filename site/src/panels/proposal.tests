import test_tabs { css, open_tab, wait }
import ../steps { is_standing_at, nudge, open_after_the_two_moves, order_line, select, verdict }

with test_tabs

test "a suggestion moves nothing until it's confirmed" {
  tab = open_tab("/")
  select(tab, "T3")
  tab.click("Suggest a place")
  expect verdict(tab) == [
    "Lift T3 to the inspection bay, 22 m",
    "It shuts nobody in.",
    "Still no way out for T1, T3, T4 and T5.",
    "Once the welding is done, still no way out for T6.",
  ]
  expect is_standing_at(tab, "T3", 25, 8)
  tab.click("Lift it")
  expect is_standing_at(tab, "T3", 11, 0) and tab.is_visible("Park for a week")
}

test "a tank that's in its bay gets no suggestion" {
  tab = open_tab("/")
  select(tab, "T6")
  tab.click("Suggest a place")
  expect tab.is_visible("One lift can't take T6 anywhere better than where it is.")
}

test "a placement by the arrow keys names and marks the tanks that it would shut in" {
  tab = open_after_the_two_moves()
  nudge(tab, "T2", 15, -6)

  // T6 is 4 m tall so far, so for now it can still pass over T2's 6 m.
  expect verdict(tab) == [
    "Lift T2 to the doorway, 21 m",
    "This shuts in T1, T3, T4 and T5.",
    "Once the welding is done, this shuts in T6.",
    "No work can be done on it there, so it will be parked for a week.",
  ]
  expect tab.texts(css(".is-threatened .tag-name")) == ["T1", "T3", "T4", "T5", "T6"]
  tab.press("enter")
  expect tab.is_focused(css("#placement")) and is_standing_at(tab, "T2", 12, 13)
  tab.press("enter")
  expect tab.texts(css(".is-trapped .tag-name")) == ["T1", "T3", "T4", "T5"]
  expect order_line(tab, "T1") == ["Trapped", "Mon 18 Jan", "4 days late"]
}

test "a refused placement can't be confirmed" {
  tab = open_tab("/")
  tab.press_in("T1 on the floor plan", "left")
  expect verdict(tab) == ["There's no room for T1 there."] and tab.is_disabled("Lift it")
  tab.press("enter")
  expect is_standing_at(tab, "T1", 24, 0)
}

test "a placement is dropped by anything that could make it out of date" {
  tab = open_tab("/")
  select(tab, "T3")
  tab.click("Suggest a place")
  tab.click(each("Cancel", "+1 hour", "Fail the weld", "T2 Frantoio Serralta"))
  expect verdict(tab).is_empty() and is_standing_at(tab, "T3", 25, 8)
}

test "the clock waits while a placement is open" {
  tab = open_tab("/")
  select(tab, "T3")
  tab.click("Suggest a place")
  tab.click("Run")
  wait(5s)
  expect tab.is_visible("Mon 11 Jan, 08:00")
  tab.press("escape")
  wait(700ms)
  expect tab.is_visible("Mon 11 Jan, 09:00")
}

test "an Enter that's still held from asking for a suggestion doesn't confirm it" {
  tab = open_tab("/")
  select(tab, "T3")
  tab.focus("Suggest a place")
  tab.key_down("enter")
  tab.key_repeat("enter")
  tab.key_up("enter")
  expect verdict(tab).size == 4 and is_standing_at(tab, "T3", 25, 8)
  tab.press("enter")
  expect is_standing_at(tab, "T3", 11, 0)
}

test "in a small window, Enter on a tag brings the warning into sight before anybody is shut in" {
  tab = open_tab("/")
  tab.resize(900, 500)
  tab.click("Make these 2 moves")
  nudge(tab, "T2", 15, -6)
  expect tab.bounding_box(css(".verdict")).y > 500.0
  tab.press("enter")
  expect is_standing_at(tab, "T2", 12, 13)
  warning = tab.bounding_box(css(".verdict"))
  expect warning.y >= 0.0 and warning.y + warning.height <= 500.0
  tab.press("enter")
  expect is_standing_at(tab, "T2", 27, 7)
}

test "a move by the arrow keys that shuts nobody in takes one Enter" {
  tab = open_tab("/")
  tab.press_in("T1 on the floor plan", "right")
  expect verdict(tab).has("Still no way out for T1, T3, T4 and T5.")
  tab.press("enter")
  expect is_standing_at(tab, "T1", 25, 0)
}

test "the arrow keys find the truck only where the tank's middle is level with the door" {
  refusal = "A tank leaves only when it's finished, and only by the door."
  tab = open_after_the_two_moves()
  nudge(tab, "T1", 3, 0)
  for y in 0..=10 {
    expect tab.count(css(".landing[x='27'][y='{y}']")) == 1
    expect verdict(tab)[0] == if 4 <= y <= 9 { "Lift T1 to the truck, 8 m" } else { refusal }
    tab.press("down")
  }

  tab.press("enter")
  expect is_standing_at(tab, "T1", 24, 0)
}

test "a placement names the tanks that it would leave trapped, and needs no confirming for them" {
  tab = open_tab("/")
  nudge(tab, "T4", 3, 6)
  expect tab.count(css(".landing[x='21'][y='7']")) == 1
  expect verdict(tab)[1..3] == ["It shuts nobody in.", "Still no way out for T1, T3, T4 and T5."]
  tab.click("Cancel")
  select(tab, "T2")
  tab.click("Suggest a place")
  expect verdict(tab)[1..3] == ["It shuts nobody in.", "Still no way out for T1 and T5."]
  tab.click("Lift it")
  select(tab, "T3")
  tab.click("Suggest a place")
  expect verdict(tab) == ["Lift T3 to the inspection bay, 22 m", "It shuts nobody in."]
}

const parked = "No work can be done on it there, so it will be parked for a week."

test "a placement names a tank that will still be trapped once it's welded, and needs no confirming" {
  tab = open_after_the_two_moves()
  nudge(tab, "T2", -10, -7)
  expect verdict(tab)[1..] == ["Once the welding is done, this shuts in T5.", parked]
  tab.click("Lift it anyway")
  nudge(tab, "T2", 10, 7)
  expect verdict(tab)[1..] == ["It shuts nobody in.", parked]
  tab.click("Cancel")
  nudge(tab, "T2", 1, 0)
  expect verdict(tab)[1..]
    == ["It shuts nobody in.", "Once the welding is done, still no way out for T5.", parked]
  expect tab.is_enabled("Lift it")
  tab.press("enter")
  expect is_standing_at(tab, "T2", 3, 6)
}

test "a tank that's trapped already isn't named again for when the welding is done" {
  tab = open_tab("/")
  nudge(tab, "T2", -7, 4)
  expect verdict(tab)[1..] == [
    "It shuts nobody in.",
    "Still no way out for T1 and T5.",
    "Once the welding is done, still no way out for T6.",
    parked,
  ]
}

test "a place that's in no bay is called the aisle, or the floor between bays" {
  tab = open_tab("/")
  nudge(tab, "T4", 3, 6)
  expect verdict(tab)[0] == "Lift T4 to the aisle, 9 m"
  nudge(tab, "T2", -17, 5)
  expect tab.count(css(".landing[x='10'][y='12']")) == 1
  expect verdict(tab) == [
    "Lift T2 to the floor between bays, 22 m",
    "It shuts nobody in.",
    "Still no way out for T1 and T5.",
    parked,
  ]
}
