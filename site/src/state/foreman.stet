// What the foreman can do to the shop.
import ../rules/shop { Shop }
import ./session

fn decide(change: fn(edit Shop)) {
  var next = copy session.shop
  change(edit next)
  session.amend(next)
}

pub fn set_priority(priority: List<Int>) { decide(it => it.set_priority(copy priority)) }

pub fn rush(id: Int) {
  set_priority([id] + session.shop.priority.filter(other => other != id))
}

pub fn set_parked(id: Int, is_parked: Bool) { decide(it => it.set_parked(id, is_parked)) }

pub fn fail_weld(id: Int) { decide(it => it.fail_weld(id)) }
