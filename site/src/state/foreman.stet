// What the foreman can do to the shop.
import ../rules/news
import ../rules/shop { Lift, Shop }
import ./clock
import ./crane
import ./session

fn decide(change: fn(edit Shop)) {
  var next = copy session.shop
  change(edit next)
  happenings = news.between(session.shop, next)
  session.decide(next)
  clock.announce(happenings)
}

pub fn set_priority(priority: List<Int>) { decide(it => it.set_priority(copy priority)) }

pub fn rush(id: Int) {
  set_priority([id] + session.shop.priority.filter(other => other != id))
}

pub fn set_parked(id: Int, is_parked: Bool) { decide(it => it.set_parked(id, is_parked)) }

pub fn fail_weld(id: Int) { decide(it => it.fail_weld(id)) }

// A tank that's moved by a plan is handed back to the driver.
pub fn make_lifts(lifts: [Lift]) {
  decide(it => {
    crane.carry_out(edit it, lifts)
    for lift in lifts { it.set_parked(lift.id, false) }
  })
}

// A tank that's put down outside its bay is parked, or the driver would take it straight back.
pub fn place(lift: Lift) {
  decide(it => {
    crane.carry_out(edit it, [lift])
    it.set_parked(lift.id, not lift.ships and not it.jobs[lift.id].is_in_its_bay())
  })
}
