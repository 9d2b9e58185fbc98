import json
import test_tabs { BrowserTab, css, open_tab, wait }
import ../rules/samples { after_the_two_moves, full_book, job_at }
import ../rules/shop { Shop }
import ../state/findings { Findings }
import ../state/stand_ins { StandIn }
import ../steps { ask_for_quote, open_after_the_two_moves, open_saved, quote, rows, wanted_by }

with test_tabs

const harmless = "It harms no other promise."
const no_quote = "A quote needs a customer, a product, and a good date or none."

fn retype(tab: BrowserTab, field: Str, text: Str) {
  tab.type(field, text)
  wait(50ms)
}

test "an order with no wanted date is quoted for the end of the book, and that changes nothing" {
  tab = open_after_the_two_moves()
  (saved, book) = (tab.stored(:local, "shop"), tab.texts(css(".order")))
  ask_for_quote(tab, 3, 6)
  expect quote(tab) == ["Last in the book", "Fri 5 Feb", "Fri 5 Feb", harmless]
  tab.click("Close")
  expect tab.count(css(".new-order")) == 0
  expect tab.stored(:local, "shop") == saved and tab.texts(css(".order")) == book
}

test "a quote is made again when its date changes" {
  // This waits for several quotes.
  set_time_limit(240s)
  tab = open_after_the_two_moves()
  ask_for_quote(tab, 4, 8, "2027-02-10")
  expect quote(tab) == ["Last in the book", "Wed 10 Feb", "Wed 10 Feb", harmless]
  retype(tab, wanted_by, "2027-02-08")
  expect quote(tab) == ["Just above T11", "Thu 4 Feb", "Mon 8 Feb", harmless]
  retype(tab, wanted_by, "2027-02-06")
  expect quote(tab) == ["Just above T11", "Thu 4 Feb", "Fri 5 Feb", harmless]
}

test "a quote lists the promises that it would break, and says if the date can't be met" {
  // These quotes try every place in the book.
  set_time_limit(240s)
  tab = open_after_the_two_moves()
  harms: List<Text> = [
    "T6: on time now, then 2 days late",
    "T11: 3 days late now, then 5 days late",
  ]
  ask_for_quote(tab, 3, 6, "2027-01-25")
  expect quote(tab) == ["Just above T6", "Fri 22 Jan", "Mon 25 Jan"] + harms
  retype(tab, wanted_by, "2027-01-15")
  expect quote(tab)
    == [
      "It can't ship by Fri 15 Jan. The earliest is Fri 22 Jan.",
      "Just above T6",
      "Fri 22 Jan",
      "Fri 22 Jan",
    ] + harms
}

fn problems(tab: BrowserTab) -> List<Text> {
  found = tab.texts(css(".problem")).filter(text => not text.is_empty())
  expect tab.count(css("[aria-invalid=true]")) == found.size
  found
}

test "a bad field is pointed out, and gets no quote" {
  // This waits for several quotes.
  set_time_limit(240s)
  tab = open_after_the_two_moves()
  tab.click("New order")
  wait(50ms)
  expect quote(tab) == [no_quote] and problems(tab) == []
  tab.click("Close")
  ask_for_quote(tab, 3, 6)
  bad_date = "Give a date from Mon 11 Jan to Mon 12 Jul, or none."
  cases: List<(Text, Text, Text, Text)> = [
    ("Customer", "   ", "O", "The customer needs 1 to 40 characters."),
    ("Product", "x".repeat(41), "x".repeat(40), "The product needs 1 to 40 characters."),
    (wanted_by, "2027-01-08", "", bad_date),
    (wanted_by, "2027-07-13", "2027-07-12", bad_date),
  ]
  for (field, bad, good, problem) in cases {
    retype(tab, field, bad)
    expect quote(tab) == [no_quote] and problems(tab) == [problem]
    retype(tab, field, good)
    expect quote(tab)[1] == "Fri 5 Feb" and problems(tab) == []
  }

  expect quote(tab)[2] == "Mon 12 Jul"
}

test "a date that's half typed isn't taken for no date" {
  tab = open_tab("/")
  ask_for_quote(tab, 3, 6)
  tab.press_in(wanted_by, "2")
  expect quote(tab) == [no_quote] and problems(tab).size == 1
}

test "the clock waits while the form is open, and no key gets past it" {
  tab = open_tab("/")
  tab.click("Run")
  tab.click("New order")
  tab.press_in("Close", "h")
  wait(5s)
  expect tab.texts(css(".now strong")) == ["Mon 11 Jan, 08:00"]
  tab.press("escape")
  wait(700ms)
  expect tab.texts(css(".now strong")) == ["Mon 11 Jan, 09:00"]
}

test "at either limit, the form says why it can't take an order" {
  var numbered_out = Shop(List.filled(99, job_at(:rolling)))
  for id in 1..99 { _ = numbered_out.cancel_order(id) }

  (shop, reason) = each(
    (
      full_book(),
      "20 orders are open, which is all that the shop can take. Ship or cancel one first.",
    ),
    (numbered_out, "Order numbers stop at T99, so the shop can take no more."),
  )
  tab = open_saved(json.encode(shop))
  tab.click("New order")
  expect tab.texts(css(".new-order :is(p, label, button)")) == [reason, "Close"]
}

test "if no place leaves every order a date, nothing is offered" with Findings = StandIn.no_quote {
  tab = open_tab("/")
  ask_for_quote(tab, 3, 6)
  expect quote(tab)
    == ["There's no quote. Wherever this order went in the book, some order would have no date."]
  tab.press_in("Product", "enter")
  expect tab.texts(css(".new-order button")) == ["Close"] and rows(tab).size == 12
}

test "a name that's skipped is pointed out" {
  tab = open_tab("/")
  tab.click("New order")
  tab.press("tab")
  expect problems(tab) == ["The customer needs 1 to 40 characters."]
}

test "an order can be taken with the keyboard alone" {
  tab = open_after_the_two_moves()
  tab.press_in("New order", "enter")
  for key in ["a", "tab", "b", "tab", "down", "tab", "up", "tab"] { tab.press(key) }
  for digit in "01152027".chars { tab.press("{digit}") }

  wait(50ms)
  for _ in 0..3 { tab.press("tab") }

  expect tab.is_focused("Accept it anyway")
  tab.press("enter")
  expect tab.is_visible("b · 4 m wide, 5 m tall · 628 hl") and tab.is_focused("New order")
}

test "the form, and an order with the longest names, fit a phone" {
  tab = open_after_the_two_moves()
  tab.resize(360, 640)
  ask_for_quote(tab, 3, 6, "2027-01-15")
  for field in ["Customer", "Product"] { tab.type(field, "W".repeat(40)) }

  form = tab.bounding_box(css(".new-order"))
  expect form.x >= 0.0 and form.x + form.width <= 360.0 and form.y + form.height <= 640.0
  expect not tab.overflows_horizontally(css(".new-order"))
  tab.click("Accept it anyway")
  expect rows(tab).size == 13 and not tab.overflows_horizontally(css("html"))
}

test "a form that another tab has interrupted quotes for the date that it shows" {
  tab = open_after_the_two_moves()
  ask_for_quote(tab, 3, 6, "2027-07-12")
  saved = tab.stored(:local, "shop")
  tab.store(:local, "shop", json.encode(full_book()))
  expect tab.count(css(".limit")) == 1
  tab.store(:local, "shop", saved)
  wait(50ms)
  expect tab.value(wanted_by) == "" and quote(tab)[2] == "Fri 5 Feb"
}

test "no key passes an hour when another tab takes away the button that had the focus" {
  tab = open_tab("/")
  ask_for_quote(tab, 3, 6)
  tab.focus("Accept it")
  tab.store(:local, "shop", json.encode(each(after_the_two_moves(), full_book())))
  wait(50ms)
  for key in ["enter", "h"] { tab.press(key) }

  expect tab.count(css(".new-order")) == 1
  expect tab.texts(css(".now strong")) == ["Mon 11 Jan, 08:00"]
}
