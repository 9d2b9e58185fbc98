import json
import test_tabs { css, open_tab, wait }
import ../rules/samples { cluttered_shop, gridlocked_shop, packed_shop }
import ../rules/shop { Shop }
import ../steps {
  is_standing_at, nudge, open_after_the_two_moves, open_saved, order_line, select, verdict,
}

with test_tabs

test "the listed moves free the finished tank, which then ships on time" {
  tab = open_tab("/")

  // T2 goes over the office from (27, 7) to (12, 13), and T3 from (25, 8) to (11, 0).
  expect tab.texts(css(".way-out li > span"))
    == ["Lift T2 to the parking bay, 21 m", "Lift T3 to the inspection bay, 22 m"]
  expect tab.count(css(".landing[x='11'][y='0'], .landing[x='12'][y='13']")) == 2
  expect tab.texts(css(".is-trapped .tag-name")) == ["T1", "T3", "T4", "T5"]
  expect not tab.is_visible("Ship it")
  tab.click("Make these 2 moves")
  expect tab.count(css(".tag.is-trapped")) == 0
  expect order_line(tab, "T1") == ["Needs a lift", "Mon 11 Jan", "On time"]
  expect order_line(tab, "T2")[0] == "Needs a lift"
  expect tab.is_visible("The route to the door is clear, 8 m")
  tab.click("Ship it")
  expect order_line(tab, "T1") == ["Shipped", "Mon 11 Jan", "On time"]
  expect tab.count(css(".way-out, .actions")) == 0
}

test "a finished tank that the foreman shuts in gets the card, with the one move that frees it" {
  tab = open_after_the_two_moves()
  nudge(tab, "T2", 15, -6)
  tab.click("Lift it anyway")
  expect is_standing_at(tab, "T2", 27, 7) and tab.is_visible("T1 is finished, but can't get out.")
  expect tab.texts(css(".job-card h2 b")) == ["T1"]
  expect tab.texts(css(".way-out li > *"))
    == ["Lift T2 to the parking bay, 21 m", "This ends T2's parking."]

  // A card that has only just turned takes no press.
  wait(1s)
  tab.click("Make this move")
  expect is_standing_at(tab, "T2", 12, 13) and tab.is_enabled("Ship it")
}

test "an unfinished tank's route is drawn, but it can't be shipped" {
  tab = open_tab("/")
  select(tab, "T2")
  expect tab.attribute(css(".is-good .route"), "points") == "28.5,8.5 33.6,8.5"
  expect not tab.is_visible("Ship it")
}

test "a listed move that would shut another tank in says so" {
  for seed in 0..100 {
    shop = cluttered_shop(u64(seed), 12)
    for id in shop.priority {
      :trapped(rescue) = exit.of(shop, id) else continue
      [victim] = rescue.moves[0].step.warning.now else continue
      tab = open_saved(json.encode(shop))
      select(tab, "T{id + 1}")
      expect tab.texts(css(".way-out li:first-child .warning"))[0] == "This shuts in T{victim + 1}."
      return
    }
  }

  panic("no floor had such a move")
}

test "a listed move says that it ends a parking, for as long as the tank is parked" {
  tab = open_tab("/")
  expect tab.texts(css(".way-out li > *")) == [
    "Lift T2 to the parking bay, 21 m",
    "This ends T2's parking.",
    "Lift T3 to the inspection bay, 22 m",
    "This ends T3's parking.",
  ]
  select(tab, "T2")
  tab.click("Release it")
  select(tab, "T1")
  expect tab.texts(css(".way-out li > *")) == [
    "Lift T2 to the parking bay, 21 m",
    "Lift T3 to the inspection bay, 22 m",
    "This ends T3's parking.",
  ]
}

test "a listed move says that it takes a tank from its crew" {
  set_time_limit(120s)
  tab = open_tab("/")
  nudge(tab, "T2", -15, -7)
  tab.click("Lift it")
  nudge(tab, "T3", -12, -4)
  expect verdict(tab)[1] == "This shuts in T2."
  tab.click("Lift it anyway")
  expect is_standing_at(tab, "T2", 12, 0) and is_standing_at(tab, "T3", 13, 4)
  expect order_line(tab, "T3")[0] == "In work"
  select(tab, "T2")
  expect tab.texts(css(".way-out li > *"))
    == ["Lift T3 to the parking bay, 11 m", "This takes T3 from its crew."]
}

test "a tank that the planner can't free says so, and offers no moves" {
  set_time_limit(120s)
  tab = open_saved(json.encode(packed_shop()))
  select(tab, "T4")
  expect tab.texts(css(".way-out > *")) == [
    "No route to the door",
    "No moves were found that free it. Try shifting the tanks around it by hand.",
  ]
  expect tab.count(css(".route, .landing")) == 0
}

test "on a gridlocked floor every order has a date, and the listed moves free a tank" {
  set_time_limit(120s)
  tab = open_saved(json.encode(gridlocked_shop()))
  expect tab.texts(css(".order .ships")).count(date => date.ends_with(" Jan")) == 9
  moves = tab.count(css(".way-out li"))
  expect tab.count(css(".landing")) == moves
  tab.click("Make these {moves} moves")
  tab.click("Ship it")
  expect order_line(tab, "T1") == ["Shipped", "Mon 11 Jan", "On time"]
}

// No claim can say what a view draws, so this reads back both kinds of warning on a later move.
test "every listed move is drawn with its whole warning, and the moves can be made as listed" {
  set_time_limit(120s)
  is_for_later = each(false, true)
  (shop, id, rescue) = rescue_where(step => {
    if is_for_later { step.warning.later.size > 0 } else { step.warning.now.size > 0 }
  })

  tab = open_saved(json.encode(shop))
  select(tab, "T{id + 1}")
  for i, move in rescue.moves {
    expect tab.texts(css(".way-out li:nth-child({i + 1}) .warning"))
      == words.warning_lines(move.step.warning)
  }

  tab.click("Make these {rescue.moves.size} moves")
  expect tab.count(css(".way-out.is-good")) == 1
}

// The first generated rescue that has such a step, other than as its first.
fn rescue_where(is_wanted: fn(Step) -> Bool) -> (Shop, Int, Rescue) {
  for seed in 0..1000 {
    shop = cluttered_shop(u64(seed), 12)
    for id in shop.priority {
      :trapped(rescue) = exit.of(shop, id) else continue
      if rescue.moves[1..].any(move => is_wanted(move.step)) { return (copy shop, id, copy rescue) }
    }
  }

  panic("no floor had such a move")
}
