// Tabs that act before they've heard of each other's saves. Each is in a browser of its own, so
// that a test can choose when a save gets across.
import test_tabs { BrowserTab, open_blank_tab }
import ../steps { open_after_the_two_moves, order_line, waive_test }

with test_tabs

const not_kept =
  "A decision that you made in this tab wasn't kept, because another tab saved over it."

fn save_of(tab: BrowserTab) -> Text { tab.stored(:local, "shop") else panic("it has saved") }

fn send(from: BrowserTab, to: BrowserTab, is_heard: Bool = true) {
  to.store(:local, "shop", save_of(from), is_heard: is_heard)
}

fn open_two() -> (BrowserTab, BrowserTab) {
  (first, second) = (open_after_the_two_moves(), open_blank_tab(browser: "second"))
  send(first, second)
  second.visit("/")
  (first, second)
}

test "a waiver is kept if it's saved before another tab's hour, though that tab hasn't been told" {
  (first, second) = open_two()
  waive_test(second, "T4")
  send(second, first, is_heard: false)
  first.click("+1 hour")
  send(first, second)
  for tab in [first, second] {
    expect tab.is_visible("Mon 11 Jan, 09:00") and order_line(tab, "T4")[1] == "Thu 14 Jan"
    expect not tab.is_visible(not_kept)
  }
}

test "if another tab's hour is saved over a waiver, the tab that waived says so" {
  (first, second) = open_two()
  waive_test(second, "T4")
  first.click("+1 hour")
  send(first, second)
  expect order_line(second, "T4")[1] == "Tue 19 Jan"
  expect second.is_visible(not_kept) and not first.is_visible(not_kept)
}
