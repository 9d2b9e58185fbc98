// What the page works out about the shop passes through here, unchanged, on its way to the views.
// That lets a test supply what play never gives it.
import ../rules/forecast { Outlook }

pub port Findings {
  outlooks(found: [Outlook]) readonly -> List<Outlook>
}

pub data AsFound {}

pub AsFound is Findings {
  fn outlooks(self, found: [Outlook]) -> List<Outlook> { found.list() }
}
