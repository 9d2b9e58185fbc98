// What it takes for a list of lifts to be made one after another.
import ./floor { Floor }
import ./job { Place }
import ./shop { Lift, Shop }

pub spec fn floor_after(shop: Shop, lifts: [Lift]) -> Floor {
  claim result.tanks.size == shop.jobs.size

  last = lifts.last() else return shop.floor()
  before = floor_after(shop, lifts[..lifts.size - 1])
  if 0 <= last.id < shop.jobs.size { last.outcome(shop.jobs, before) } else { before }
}

// Each lift is clear on the floor that the earlier ones leave. Only the last may go out of the
// door.
pub spec fn are_clear(shop: Shop, lifts: [Lift]) -> Bool {
  every i, lift in lifts {
    lift.is_clear(shop.jobs, floor_after(shop, lifts[..i]))
      and (not lift.ships or i == lifts.size - 1)
  }
}

pub spec fn are_allowed(shop: Shop, lifts: [Lift]) -> Bool {
  are_clear(shop, lifts)
    and every lift in lifts { not lift.ships or shop.jobs[lift.id].stage == :finished }
}

// Whether the shop `after` has these lifts behind it, and no others. Work may have been done too.
pub spec fn lead_to(before: Shop, lifts: [Lift], after: Shop) -> Bool {
  after.jobs.size == before.jobs.size and every id, job in before.jobs {
    has_left = job.is_shipped() or any lift in lifts { lift.id == id and lift.ships }
    after.jobs[id].carries_on_from(job) and match floor_after(before, lifts).tanks[id] {
      some(tank) => after.jobs[id].place == :floor(tank.at)
      none if has_left => after.jobs[id].is_shipped()
      none => after.jobs[id].place == if job.is_cancelled() { Place.cancelled } else { :yard }
    }
  }
}

pub proof fn only_shipping_removes_a_tank(shop: Shop, lifts: [Lift], id: Int) {
  require 0 <= id < shop.jobs.size
  require every lift in lifts { not lift.ships }
  claim if shop.jobs[id].place is :floor(_) { floor_after(shop, lifts).tanks[id] is not none }

  if lifts.size > 0 {
    only_shipping_removes_a_tank(shop, lifts[..lifts.size - 1], id)
  }
}
