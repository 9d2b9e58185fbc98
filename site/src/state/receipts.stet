// A browser can't lock its storage, so another tab may save over a decision that was made in this
// one. Each decision gets a receipt, by which this tab can tell, and say so.
import page
import storage
import widgets/toasts
import ../rules/saving { Receipt, Save }

// This outlasts a reload, which may come before the news of a loss.
live latest = storage.slot<Receipt?>("receipt", none, area: :tab, shows_notice: false)
var next = Receipt { visit: page.uuid(), number: 1 }

pub fn issue() -> Receipt {
  issued = copy @next
  @latest.set(issued)
  @next.number += 1
  issued
}

// The message stays until it's dismissed, since the foreman may be looking at the other tab.
pub fn report_any_loss(save: Save) {
  if @latest.value is some(receipt) and not save.follows(receipt) {
    @latest.set(none)
    toasts.show(
      "A decision that you made in this tab wasn't kept. Another tab may have saved over it.",
      kind: :error,
      duration: 0s,
    )
  }
}
