import test_tabs { css, open_tab }
import ../rules/opening
import ../steps { is_standing_at, open_after_the_two_moves, order_line }
import ./findings { Findings }
import ./stand_ins { StandIn }

with test_tabs

const too_late = "The floor has changed, so nothing was moved. Have another look."

test "moves that are asked for again move nothing, and the page says why"
    with Findings = StandIn.stale_card(opening.shop()) {
  tab = open_after_the_two_moves()
  expect not tab.is_visible(too_late)
  saved = tab.stored(:local, "shop")
  tab.click("Make these 2 moves")
  expect tab.is_visible(too_late)
  expect is_standing_at(tab, "T2", 12, 13) and is_standing_at(tab, "T3", 11, 0)
  expect tab.stored(:local, "shop") == saved

  // The second click wasn't a decision.
  tab.click("Undo")
  expect is_standing_at(tab, "T2", 27, 7) and tab.is_disabled("Undo")
}

fn before_t2_was_parked() -> Shop {
  var earlier = opening.shop()
  earlier.set_parked(1, false)
  earlier
}

test "a late click doesn't end a parking that its card didn't speak of"
    with Findings = StandIn.stale_card(before_t2_was_parked()) {
  tab = open_tab("/")
  expect tab.texts(css(".upset")) == ["This ends T3's parking."]
  tab.click("Make these 2 moves")
  expect tab.is_visible(too_late)
  expect is_standing_at(tab, "T2", 27, 7) and order_line(tab, "T2")[0] == "Parked"
}
