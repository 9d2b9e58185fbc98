// What the crane driver does when the foreman leaves him to it.
import ./goals
import ./planner
import ./plans
import ./shifts
import ./shop { Lift, Shop }

// He fetches no plates while this many tanks are on the floor, since more can wedge one another in.
// The first Monday's twelve orders all fit, so this doesn't change their dates.
pub const most_on_the_floor = 12

// The lifts that get the most urgent waiting tank to its next bay, or out of the door. He shifts
// idle tanks that are in the way, but never one that's parked or has a crew on it.
pub fn next_lifts(shop: Shop) -> List<Lift> {
  claim plans.are_allowed(shop, result)
  claim every lift in result {
    not shop.is_parked(lift.id) and not shop.staffed().has(lift.id)
  }

  if shop.is_crane_busy() { return [] }
  staffed = shop.staffed()
  idle = shop.priority.filter(
    id => shop.jobs[id].is_open() and not (shop.is_parked(id) or staffed.has(id))
  )

  walks = walks_for_a_knot(shop)
  for id in idle {
    if not is_due_to_move(shop, id) { continue }
    if planner.plan(shop, id, goals.next_for(shop.jobs[id]), idle, walks) is some(lifts) {
      return lifts
    }
  }

  []
}

// He only stops to think through a knot once it has brought the shop to a halt. Even then he soon
// gives up while a tank is parked, since there may be no answer until it's released.
fn walks_for_a_knot(shop: Shop) -> Size {
  if not shop.staffed().is_empty() { return 0 }
  if shop.priority.any(id => shop.is_parked(id)) { 1 } else { shifts.ample_walks }
}

// A tank is only taken to a bay if it will get a crew there.
fn is_due_to_move(shop: Shop, id: Int) -> Bool {
  if shop.jobs[id].place == :yard and is_floor_full(shop) { return false }
  bay = shop.jobs[id].stage.bay else return true
  ahead = shop.priority[..shop.priority.find(id) else panic("every job has a priority")]

  // Rolling is quicker than welding, so without this the floor would fill with rolled shells.
  if bay == :rolling and ahead.any(other => is_waiting_for_welders(shop, other)) { return false }
  ahead.count(other => shop.jobs[other].stage.bay == bay and shop.jobs[other].is_in_its_bay())
    < bay.crews
}

fn is_floor_full(shop: Shop) -> Bool {
  shop.jobs.count(job => job.place is :floor(_)) >= most_on_the_floor
}

fn is_waiting_for_welders(shop: Shop, id: Int) -> Bool {
  shop.jobs[id].stage == :welding and not shop.jobs[id].is_in_its_bay() and not shop.is_parked(id)
}

// Makes lifts that were planned for the shop as it is now.
pub fn carry_out(edit shop: Shop, lifts: [Lift]) {
  proved require plans.are_allowed(shop, lifts)
  claim every Shop.lift(_, _) returned was_made { was_made }
  claim plans.lead_to(old shop, lifts, shop)
  claim every id, job in (old shop).jobs {
    identical(shop.jobs[id], job) or any lift in lifts { lift.id == id }
  }

  claim shop.hour == (old shop).hour
  claim every id, job in (old shop).jobs { shop.jobs[id].stage == job.stage }

  for i, lift in lifts {
    invariant every id, job in (old shop).jobs {
      identical(shop.jobs[id], job) or any made in lifts { made.id == id }
    }

    invariant plans.lead_to(old shop, lifts[..i], shop)
    invariant shop.floor() == plans.floor_after(old shop, lifts[..i])
    invariant every id, job in (old shop).jobs {
      shop.jobs[id].stage == job.stage and shop.jobs[id].hours_done == job.hours_done
    }

    // The plan was made for the shop as it was, and the crane picks up the load that it expected.
    prove lifts[..i + 1][..i] == lifts[..i]
    prove lift.is_clear((old shop).jobs, shop.floor())
    proof plans.only_shipping_removes_a_tank(old shop, lifts[..i], lift.id)
    prove shop.jobs[lift.id].load()
      == (shop.floor().tanks[lift.id] else (old shop).jobs[lift.id].load())
    if not shop.lift(lift) { panic("the shop refused a planned lift") }
  }
}

pub fn an_hour_on(shop: Shop, lifts: [Lift]) -> Shop {
  proved require plans.are_allowed(shop, lifts)
  claim plans.lead_to(shop, lifts, result)

  var next = copy shop
  carry_out(edit next, lifts)
  next.work_an_hour()
  next
}

// Passes an hour with the driver at work, and returns the lifts that he made.
pub fn run_an_hour(edit shop: Shop) -> List<Lift> {
  lifts = next_lifts(shop)
  shop = an_hour_on(shop, lifts)
  lifts
}
