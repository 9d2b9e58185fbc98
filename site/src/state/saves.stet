// The shop in the browser's storage, which all of its tabs share.
//
// Another tab may have saved a moment ago, and the browser be yet to say so. So whatever changes
// the shop first asks `may_write`, as the decisions in foreman.stet do. Only what can go on from
// any shop, as "+1 hour" can, calls `catch_up` instead.
import format { Flat }
import storage
import widgets/toasts
import ../rules/opening
import ../rules/saving { Save }
import ../rules/shop { Shop }
import ./history
import ./receipts
import ./session

const shop_key = "shop"

live saved = storage.slot(
  shop_key,
  Save { shop: Flat(opening.shop()) },
  from_text: saving.read,
  on.outside_change: follow_other_tab(),
)

pub live is_unreadable = @saved.is_unreadable

fn stored_text() -> Text? { Storage.get(:local, shop_key) }

// What was in the browser's storage when this tab last read or wrote the shop.
var known_text = stored_text()
var is_behind = false

// This is the first Monday's shop if there's no save that can be read.
pub fn saved_shop() -> Shop { @saved.value.shop.value }

// Whether a save from here would erase nothing. If it would, this tab catches up in a moment, and
// not under the code that's asking.
pub fn may_write(tells_foreman: Bool = true) -> Bool {
  @is_behind = stored_text() != @known_text
  if @is_behind and tells_foreman {
    toasts.show(
      "Another tab had just changed the shop, so that wasn't kept. Have another look.",
      kind: :warning,
    )
  }

  not @is_behind
}

task catch_up_when_behind {
  run while @is_behind

  catch_up()
}

// Takes another tab's save at once, so the shop may be a different one when this returns.
pub fn catch_up() {
  @saved.read_again()
  @known_text = stored_text()
  @is_behind = false
}

pub fn write(next: Shop, is_decision: Bool) {
  var decisions = copy @saved.value.decisions
  if is_decision {
    receipt = receipts.issue()
    decisions[receipt.visit] = receipt.number
  }

  @saved.set(Save { shop: Flat(next), decisions })
  @known_text = stored_text()
}

task report_a_loss_on_opening { receipts.report_any_loss(@saved.value) }

fn follow_other_tab() {
  @known_text = stored_text()
  receipts.report_any_loss(@saved.value)

  // Undo would otherwise erase what was done in the other tab.
  history.clear()
  session.jump_to(saved_shop())
}
