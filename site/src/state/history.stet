// Undo, Redo and Start over, each of which swaps the whole shop for another, clock and all.
import extra/undo
import ../rules/opening
import ../rules/shop { Shop }
import ./saves
import ./session

var shops = undo.History<Shop>.new(max_steps: 200)

pub live can_undo = @shops.can_undo()
pub live can_redo = @shops.can_redo()

pub fn record(before_a_decision: Shop) { @shops.record(before_a_decision) }

pub fn clear() { @shops.clear() }

pub fn undo_decision() {
  if not saves.may_write() { return }
  var earlier = copy session.shop
  if @shops.undo(edit earlier) { go_to(earlier) }
}

pub fn redo_decision() {
  if not saves.may_write() { return }
  var later = copy session.shop
  if @shops.redo(edit later) { go_to(later) }
}

pub fn start_over() {
  saves.catch_up()
  clear()
  go_to(opening.shop())
  session.forget_earlier_dates()
  session.select(0)
}

fn go_to(take next: Shop) {
  saves.write(next, is_decision: true)
  session.jump_to(next)
}
