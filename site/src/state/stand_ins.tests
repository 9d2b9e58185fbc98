// What a page test can use as its `Findings`, to change one of them and leave the rest as found.
import ../rules/exit { Exit }
import ../rules/forecast { Outlook }
import ../rules/quoting { Quote }
import ../rules/shop { Shop }
import ./findings { Findings }

pub type StandIn =
  // These two are what a floor that's jammed by hand gives, where a real quote can take a minute.
  | no_date(id: Int)
  | no_quote
  | quote_without_its_harms
  // A test's click always waits for the page to be drawn. To make one late, this keeps the card as
  // it was drawn for T1 in an earlier shop.
  | stale_card(drawn_for: Shop)

pub StandIn is Findings {
  fn outlooks(self, found: [Outlook]) -> List<Outlook> {
    var outlooks = found.list()
    if self is :no_date(id) { outlooks[id].ships_at = none }
    outlooks
  }

  fn way_out(self, found: Exit) -> Exit {
    if self is :stale_card(drawn_for) { exit.of(drawn_for, 0) } else { found }
  }

  fn quote(self, found: Quote?) -> Quote? {
    if self is :no_quote { return none }
    var quote = try copy found
    if self is :quote_without_its_harms { quote.trial.harms = [] }
    quote
  }
}
