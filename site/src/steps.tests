// Steps and readings that the page tests share.
import test_tabs { BrowserTab, css, open_blank_tab, open_tab, wait }

// Opens the page in a browser that has this text as its saved shop.
pub fn open_saved(text: Str, browser: Str = "tab") -> BrowserTab {
  tab = open_blank_tab(browser: browser)
  tab.store(:local, "shop", text)
  tab.visit("/")
  tab
}

// An order's status, delivery date and lateness, as the order book has them.
pub fn order_line(tab: BrowserTab, tag: Str) -> List<Text> {
  tab.texts(css("[data-order={tag}] :is(.status, .ships, .lateness)"))
}

pub fn pass_hours(tab: BrowserTab, count: Int) {
  for _ in 0..count { tab.click("+1 hour") }
}

// Moves an order up the book with the keyboard.
pub fn raise(tab: BrowserTab, tag: Str, places: Int) {
  tab.press_in("Move {tag}", "space")
  for _ in 0..places { tab.press("up") }

  tab.press("space")
}

pub fn select(tab: BrowserTab, tag: Str) { tab.click(css("[data-order={tag}] .name")) }

// Tries a place for a tank with the arrow keys, this many meters from where it stands.
pub fn nudge(tab: BrowserTab, tag: Str, east: Int, south: Int) {
  tab.focus("{tag} on the floor plan")
  for _ in 0..east.abs() {
    tab.press(if east > 0 { "right" } else { "left" })
  }

  for _ in 0..south.abs() {
    tab.press(if south > 0 { "down" } else { "up" })
  }
}

// Whether the tank's cradle is drawn with its northwest corner here.
pub fn is_standing_at(tab: BrowserTab, tag: Str, x: Int, y: Int) -> Bool {
  tab.count(css("[data-cradle={tag}][x='{x}'][y='{y}']")) == 1
}

// The date that the selected order is promised for.
pub fn promise(tab: BrowserTab) -> Text { tab.texts(css(".job-card dd"))[0] }

// What the card says of the placement that's being tried.
pub fn verdict(tab: BrowserTab) -> List<Text> { tab.texts(css(".verdict > *")) }

// Opens the page on the first Monday, and makes the listed moves that free T1.
pub fn open_after_the_two_moves() -> BrowserTab {
  tab = open_tab("/")
  tab.click("Make these 2 moves")
  expect score(tab) == "10 of 12 on time"
  tab
}

pub fn score(tab: BrowserTab) -> Text { tab.texts(css(".score")).join("") }

// The tags of the order book's rows, from the top.
pub fn rows(tab: BrowserTab) -> List<Text> { tab.texts(css(".order b")) }

pub fn cancel_order(tab: BrowserTab, tag: Str) {
  select(tab, tag)
  tab.click("Cancel the order")
}

pub fn waive_test(tab: BrowserTab, tag: Str) {
  select(tab, tag)
  tab.click("Waive the water test")
}

pub const wanted_by = "Wanted by (optional)"
pub const quote_out_of_date = "That quote is out of date, so no order was taken. Have another look."

// Opens the form, fills it in, and waits for the quote.
pub fn ask_for_quote(tab: BrowserTab, width: Int, height: Int, wanted: Str = "") {
  tab.click("New order")
  tab.type("Customer", "Oleificio Marano")
  tab.type("Product", "Brine tank")
  tab.type("Width", "{width} m")
  tab.type("Height", "{height} m")
  if not wanted.is_empty() { tab.type(wanted_by, wanted) }
  wait(50ms)
}

pub fn accept_order(tab: BrowserTab, width: Int, height: Int) {
  ask_for_quote(tab, width, height)
  tab.click("Accept it")
}

// All that the quote says, apart from its headings.
pub fn quote(tab: BrowserTab) -> List<Text> { tab.texts(css(".offer :is(p, dd, li)")) }
