// Tabs that share one shop, and the races between them.
import json
import test_tabs { BrowserTab, css, open_tab, wait }
import ../rules/driver
import ../rules/opening
import ../rules/samples { after_the_two_moves, at, job_at, shop_of }
import ../rules/saving
import ../rules/shop { Shop }
import ../steps {
  accept_order, ask_for_quote, cancel_order, nudge, open_after_the_two_moves, open_saved,
  order_line, promise, quote, quote_out_of_date, rows, score, select, waive_test,
}

with test_tabs

test "of two tabs that are running, one follows the other, and can't undo its work" {
  (first, second) = (open_tab("/"), open_tab("/"))
  second.click("Fail the weld")
  first.click("Run")
  wait(300ms)
  second.click("Run")
  wait(1700ms)
  expect first.is_visible("Mon 11 Jan, 11:00") and second.is_visible("Mon 11 Jan, 11:00")
  expect first.is_visible("Weld failed")
    and second.texts(css(".run")) == ["Run"]
    and second.is_disabled("Undo")
}

test "if another tab saves a shop without the selected tank, the first one is selected" {
  tab = open_after_the_two_moves()
  select(tab, "T12")
  tab.store(:local, "shop", json.encode(shop_of([(job_at(:finished), at(0, 0))])))
  expect tab.texts(css(".job-card h2")) == ["T1 Cantina Prova"] and tab.count(css(".tank")) == 1
}

test "an order can be swapped away while the crane is still carrying it" {
  tab = open_tab("/")
  tab.set_frame_rate(4)
  accept_order(tab, 2, 3)
  tab.click("Suggest a place")
  tab.click("Lift it")
  wait(750ms)
  expect tab.count(css(".is-lifting")) == 1
  tab.store(:local, "shop", json.encode(opening.shop()))
  expect rows(tab).size == 12 and tab.count(css(".tank")) == 12
}

test "a quote follows what's done in another tab" {
  (first, second) = (open_tab("/"), open_tab("/"))
  ask_for_quote(first, 3, 6)
  expect quote(first)[1] == "Wed 10 Feb"
  second.click("Make these 2 moves")
  wait(50ms)
  expect quote(first)[1] == "Fri 5 Feb"
  first.click("Accept it")
  expect promise(first) == "Fri 5 Feb" and score(second) == "11 of 13 on time"
}

test "two tabs that take an order at once give them different numbers, and lose neither" {
  (first, second) = (open_tab("/"), open_tab("/"))
  for tab in [first, second] { ask_for_quote(tab, 2, 3) }

  first.click("Accept it")
  wait(50ms)
  second.click("Accept it")
  for tab in [first, second] { expect rows(tab)[11..] == ["T12", "T13", "T14"] }
}

test "a quote isn't accepted if another tab has saved, even before the browser says so" {
  tab = open_tab("/")
  ask_for_quote(tab, 3, 6)
  saved = json.encode(after_the_two_moves())
  tab.store(:local, "shop", saved, is_heard: false)
  tab.click("Accept it")
  expect tab.is_visible(quote_out_of_date) and tab.stored(:local, "shop") == saved
  wait(50ms)
  tab.click("Accept it")
  expect promise(tab) == "Fri 5 Feb"
}

const not_kept =
  "A decision that you made in this tab wasn't kept. Another tab may have saved over it."

fn save_of(tab: BrowserTab) -> Text { tab.stored(:local, "shop") else panic("it has saved") }

fn send(from: BrowserTab, to: BrowserTab, is_heard: Bool = true) {
  to.store(:local, "shop", save_of(from), is_heard: is_heard)
}

// Two tabs that can act before they've heard of each other's saves. Each is in a browser of its
// own, so that a test can choose when a save gets across.
fn open_two() -> (BrowserTab, BrowserTab) {
  first = open_after_the_two_moves()
  (first, open_saved(save_of(first), browser: "second"))
}

test "a waiver is kept if it's saved before another tab's hour, though that tab hasn't been told" {
  (first, second) = open_two()
  waive_test(second, "T4")
  send(second, first, is_heard: false)
  first.click("+1 hour")
  send(first, second)
  for tab in [first, second] {
    expect tab.is_visible("Mon 11 Jan, 09:00") and order_line(tab, "T4")[1] == "Thu 14 Jan"
    expect not tab.is_visible(not_kept)
  }
}

test "if another tab's hour is saved over a waiver, the tab that waived says so" {
  (first, second) = open_two()
  waive_test(second, "T4")
  first.click("+1 hour")
  send(first, second)
  expect order_line(second, "T4")[1] == "Tue 19 Jan"
  expect second.is_visible(not_kept) and not first.is_visible(not_kept)
}

test "a waiver is refused if another tab's hour has arrived unannounced, and taken at a second press" {
  (first, second) = open_two()
  select(first, "T4")
  second.click("+1 hour")
  send(second, first, is_heard: false)
  first.click("Waive the water test")
  expect first.is_visible(
    "Another tab had just changed the shop, so that wasn't kept. Have another look."
  )
  expect first.is_visible("Mon 11 Jan, 09:00")
  expect first.texts(css(".stages small")).last() == "10 h"
  first.click("Waive the water test")
  expect first.texts(css(".stages small")).last() == "Waived"
}

type Decision =
  | waive
  | fail_weld
  | put_first
  | reorder
  | accept
  | cancel
  | park
  | place
  | undo
  | redo
  | start_over

// Makes the decision, with `meanwhile` coming just before the press that settles it.
fn decide(tab: BrowserTab, decision: Decision, meanwhile: fn()) {
  select(tab, if decision is :put_first | :cancel { "T9" } else { "T4" })
  match decision {
    :reorder => {
      tab.press_in("Move T9", "space")
      tab.press("up")
    }
    :accept => ask_for_quote(tab, 2, 3)
    :place => nudge(tab, "T4", 1, 0)
    :start_over => tab.click("Start over")
    else => {}
  }

  meanwhile()
  match decision {
    :waive => tab.click("Waive the water test")
    :fail_weld => tab.click("Fail the weld")
    :put_first => tab.click("Put it first")
    :reorder => tab.press("space")
    :accept => tab.click("Accept it")
    :cancel => tab.click("Cancel the order")
    :park => tab.click("Park for a week")
    :place => tab.click("Lift it")
    :undo => tab.click("Undo")
    :redo => tab.click("Redo")
    :start_over => tab.click("Go back")
  }
}

// The second tab has a decision to undo, and one to redo.
fn open_two_with_history() -> (BrowserTab, BrowserTab) {
  (first, second) = open_two()
  for tag in ["T10", "T11"] { waive_test(second, tag) }

  second.click("Undo")
  send(second, first)
  (first, second)
}

fn shop_in(tab: BrowserTab) -> Shop {
  saving.read(save_of(tab))?.shop.value else panic("it can be read")
}

fn shown(tab: BrowserTab) -> List<Text> { tab.texts(css(".now, .order :is(b, .status, .ships)")) }

// How far a decision has got toward the other tab, when that passes an hour.
type Progress = heard | arrived | on_its_way

test "any decision outlasts another tab's hour, or else its tab says that it didn't" {
  set_time_limit(120s)
  (decision, progress) = (each(Decision.all), each(Progress.all))
  (first, second) = open_two_with_history()
  decide(second, decision, () => {})
  expect shop_in(second) != shop_in(first)
  var expected = shop_in(if progress == :on_its_way { first } else { second })
  _ = driver.run_an_hour(edit expected)
  if progress != :on_its_way { send(second, first, is_heard: progress == :heard) }
  first.click("+1 hour")
  send(first, second)
  expect shop_in(second) == expected and shown(second) == shown(first)
  expect second.is_visible(not_kept) == (progress == :on_its_way) and not first.is_visible(not_kept)
}

test "no decision is saved over one that has arrived unannounced, and the later tab is told" {
  set_time_limit(120s)
  decision = each(Decision.all.filter(it => it != :start_over))
  (first, second) = open_two_with_history()
  cancel_order(first, "T12")
  decide(second, decision, () => send(first, second, is_heard: false))
  expect save_of(second) == save_of(first) and shown(second) == shown(first)
  expect second.count(css("[data-kind=warning]")) == 1
}

test "a running clock stops, and saves nothing, when another tab's save has arrived unannounced" {
  (first, second) = open_two()
  first.set_frame_rate(4)
  wait(6s)
  first.click("Run")
  waive_test(second, "T4")
  send(second, first, is_heard: false)
  wait(2s)
  expect save_of(first) == save_of(second) and shown(first) == shown(second)
  expect first.texts(css(".run")) == ["Run"]
}

test "a loss is told once, though the tab is reloaded before it hears, and the message stays" {
  (first, second) = open_two()
  waive_test(second, "T4")
  second.reload()
  expect not second.is_visible(not_kept)
  first.click("+1 hour")
  send(first, second, is_heard: false)
  second.reload()
  wait(1m)
  expect second.is_visible(not_kept) and shown(second) == shown(first)
  second.reload()
  expect not second.is_visible(not_kept)
}

test "of two decisions at once, the one that's saved over is told, but a later Start over isn't a loss" {
  (first, second) = open_two()
  waive_test(first, "T3")
  waive_test(second, "T4")
  send(second, first)
  expect first.is_visible(not_kept) and not second.is_visible(not_kept)
  decide(first, :start_over, () => {})
  send(first, second)
  expect order_line(second, "T1")[0] == "Trapped" and not second.is_visible(not_kept)
}
