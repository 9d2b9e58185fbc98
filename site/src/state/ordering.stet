// Taking a new order: what's in the form, and the quote for it. Quoting changes nothing.
import worker
import widgets/toasts
import ../rules/calendar
import ../rules/draft { Draft }
import ../rules/forecast { Outlook }
import ../rules/quoting { Quote, Request }
import ../rules/shop { Shop }
import ./findings { Findings }
import ./foreman
import ./saves
import ./session

pub type Offer = bad_fields | pending | no_place | quoted(Quote)

// Everything that a quote is made from. An answer counts only while this stays the same.
data Question { shop: Shop, now: List<Outlook>, request: Request }
data Answer { question: Question, quote: Quote? }

pub var is_open = false
pub var typed = Draft {}
var answer: Answer? = none

pub live today = calendar.day_of(session.shop.hour)
pub live request = @typed.request(@today)

// The names aren't part of it, so the quote is usually ready by the time that they're typed.
live question: Question? = if @is_open and session.shop.limit_reached() is none {
  @request.map(request => Question { shop: session.shop, now: session.outlooks, request })
} else {
  none
}

pub live offer: Offer = if @question is none or not @typed.has_names() {
  :bad_fields
} else if @answer is some(answer) and answer.question == @question {
  if answer.quote is some(quote) { :quoted(quote) } else { :no_place }
} else {
  :pending
}

// A quote can take twenty forecasts, which is too long to keep the keyboard waiting.
task find_quote {
  restart on @question

  asked = copy @question else return
  quote = await worker.run(() => asked.quote()) else asked.quote()
  @answer = Answer { question: asked, quote: Findings.quote(quote) }
}

fn Question.quote(self) -> Quote? { quoting.make(@shop, @now, @request) }

pub fn open() {
  @typed = Draft {}
  @is_open = true
}

pub fn close() { @is_open = false }

pub fn fill_in(change: fn(edit Draft)) { change(edit @typed) }

// This is what Enter in a field does, and the button of a quote that harms nobody.
pub fn submit(shown: Offer) {
  saves.catch_up()
  accept_if_harmless(shown)
}

pub fn accept_anyway(shown: Quote) {
  saves.catch_up()
  accept(shown)
}

// `shown` is the quote that was on the page, which a click can reach just after it has lapsed.
// The callers have caught up with other tabs, so a newer save has made it lapse too.
fn accept(shown: Quote) {
  claim before foreman.take_order(order, trial) {
    @offer == :quoted(shown) and trial == shown.trial and order.due_day == shown.promise
  }

  if @offer == :quoted(shown) and foreman.take_order(@typed.order(shown.promise), shown.trial) {
    close()
  } else {
    toasts.show(
      "That quote is out of date, so no order was taken. Have another look.",
      kind: :warning,
    )
  }
}

fn accept_if_harmless(shown: Offer) {
  claim before accept(quote) { quote.trial.harms.is_empty() }

  if shown is :quoted(quote) and quote.trial.harms.is_empty() { accept(quote) }
}
