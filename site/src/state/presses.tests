import json
import test_tabs { BrowserTab, becomes_true, css, open_tab, wait }
import ../rules/opening
import ../rules/samples { after_the_two_moves, order_of }
import ../steps {
  is_standing_at, open_after_the_two_moves, open_saved, order_line, pass_hours, select,
}

with test_tabs

const card_changed = "The card has changed, so nothing was done. Have another look."
const waive = "Waive the water test"

fn run_until(tab: BrowserTab, time: Str) { expect becomes_true(60s, () => tab.is_visible(time)) }

fn is_card_of(tab: BrowserTab, tag: Str) -> Bool { tab.texts(css(".job-card h2 b")) == [tag] }

// At 14:00 T7's rolling will end, and the card will become T7's.
fn watch_t4_until_13() -> BrowserTab {
  tab = open_after_the_two_moves()
  tab.set_frame_rate(10)
  tab.click("Crane driver")
  select(tab, "T4")
  tab.click("Run")
  run_until(tab, "Mon 11 Jan, 13:00")
  tab
}

test "a press that's held while the card changes waives nobody's test, and the page says so" {
  set_time_limit(120s)
  tab = watch_t4_until_13()
  tab.hover(waive)
  tab.pointer_down()
  run_until(tab, "Mon 11 Jan, 14:00")
  tab.pointer_up()
  expect is_card_of(tab, "T7") and tab.is_enabled(waive) and tab.is_visible(card_changed)
}

test "a click just after the card has changed parks nothing, and one a second after does" {
  set_time_limit(120s)
  tab = watch_t4_until_13()
  run_until(tab, "Mon 11 Jan, 14:00")
  wait(150ms)
  tab.click("Park for a week")
  expect order_line(tab, "T7")[0] == "Needs a lift" and tab.is_visible(card_changed)
  wait(850ms)
  tab.click("Park for a week")
  expect order_line(tab, "T7")[0] == "Parked"
}

test "Enter on a button that was focused for another order fails no weld, however late it comes" {
  set_time_limit(120s)
  tab = open_after_the_two_moves()
  tab.set_frame_rate(4)
  select(tab, "T4")
  tab.click("Run")
  tab.focus("Fail the weld")
  run_until(tab, "Tue 12 Jan, 16:00")
  for pause in [0s, 1s, 1m] {
    wait(pause)
    tab.press("enter")
    expect is_card_of(tab, "T5") and tab.count(css(".stages .failed")) == 0
    expect tab.is_visible(card_changed)
  }

  tab.click("Fail the weld")
  expect is_card_of(tab, "T5") and tab.count(css(".stages .failed")) == 1
}

test "moves that were listed after the press began aren't made" {
  set_time_limit(120s)
  tab = open_tab("/")
  pass_hours(tab, 15)
  wait(1s)
  listed = tab.texts(css(".way-out li span"))
  tab.hover("Make these 2 moves")
  tab.pointer_down()
  while tab.texts(css(".way-out li span")) == listed { tab.press("h") }

  tab.pointer_up()
  expect is_card_of(tab, "T5") and is_standing_at(tab, "T2", 27, 7) and tab.is_visible(card_changed)
}

test "a press doesn't reach an order that another tab has given the same number" {
  [ours, theirs] = [2, 4].map(diameter => {
    var shop = opening.shop()
    shop.take_order(order_of(diameter, 5), 12)
    json.encode(shop)
  }) else panic("there are two")

  tab = open_saved(ours)
  select(tab, "T13")
  tab.focus("Cancel the order")
  tab.store(:local, "shop", theirs)
  tab.press("enter")
  expect tab.is_visible(card_changed) and order_line(tab, "T13")[0] == "In the yard"
}

test "a card that the foreman has chosen takes a press at once, and what it does isn't a change" {
  key = each("enter", "space")
  tab = open_tab("/")
  tab.click("Crane driver")
  pass_hours(tab, 5)
  tab.press_in("Park for a week", key)
  expect is_card_of(tab, "T7") and tab.is_visible(card_changed)
  tab.click("Dismiss")
  select(tab, "T3")
  tab.press_in("Suggest a place", key)
  tab.press(key)
  tab.press_in("Park for a week", key)
  expect is_standing_at(tab, "T3", 11, 0) and tab.is_visible("Release it")
  expect order_line(tab, "T7")[0] == "Needs a lift" and not tab.is_visible(card_changed)
}

type Manner = held_mouse | held_finger | held_space | focused_earlier | late_mouse

// Presses where this button was, while `change` changes the card.
fn press_across(tab: BrowserTab, manner: Manner, button: Str, change: fn()) {
  (page, box) = (css(".console"), tab.bounding_box(button))
  (x, y) = (box.x + box.width / 2.0, box.y + box.height / 2.0)
  tab.point_at(page, x, y)
  match manner {
    :held_mouse => tab.pointer_down()
    :held_finger => tab.finger_down(page, x, y)
    :held_space | :focused_earlier => tab.focus(button)
    :late_mouse => {}
  }

  if manner == :held_space { tab.key_down("space") }
  change()
  if manner == :late_mouse {
    wait(500ms)
    tab.pointer_down()
  }

  wait(1s)
  match manner {
    :held_mouse | :late_mouse => tab.pointer_up()
    :held_finger => tab.finger_up()
    :held_space => tab.key_up("space")
    :focused_earlier => tab.press("enter")
  }
}

// Between them, these cards have every button: for moves, for shipping, and for plates in the yard.
test "no kind of press on any button outlives its card, and the page says so" {
  // Each run tries every button of a card, with a forecast after each.
  set_time_limit(240s)
  (manner, tag) = (each(Manner.all), each("T1", "T4", "T8"))
  var shop = opening.shop()
  if tag == "T1" { shop = after_the_two_moves() }
  for _ in 0..4 { shop.work_an_hour() }

  tab = open_saved(json.encode(shop))
  tab.resize(1440, 1200)
  tab.set_frame_rate(4)
  tab.click("Crane driver")
  select(tab, tag)
  for button in tab.texts(css(".job-card button:enabled")) {
    var saved: Text? = none
    press_across(tab, manner, button, () => {
      tab.press("h")
      saved = tab.stored(:local, "shop")
    })

    expect tab.stored(:local, "shop") == saved and tab.count(css("#placement")) == 0
    expect is_card_of(tab, "T7") and tab.count(css("[data-kind]"), showing: card_changed) == 1
    tab.store(:local, "shop", json.encode(shop))
    select(tab, tag)
    wait(6s)
  }
}
