// What the page works out about the shop passes through here, unchanged, on its way to the views.
// That lets a test supply what its own play can't: an order with no date, a card that's behind
// the floor, or a quote that's missing or wrong.
import ../rules/exit { Exit }
import ../rules/forecast { Outlook }
import ../rules/quoting { Quote }

pub port Findings {
  outlooks(found: [Outlook]) readonly -> List<Outlook>
  way_out(found: Exit) pure -> Exit
  quote(found: Quote?) pure -> Quote?
}

pub data AsFound {}

pub AsFound is Findings {
  fn outlooks(self, found: [Outlook]) -> List<Outlook> {
    claim result == found

    found.list()
  }

  fn way_out(self, found: Exit) -> Exit {
    claim result == found

    found
  }

  fn quote(self, found: Quote?) -> Quote? {
    claim result == found

    found
  }
}
