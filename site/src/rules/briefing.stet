// What the foreman is told before he has lifts made: each one, and whom it would shut in.
import ./plans
import ./shop { Lift, Shop }
import ./warnings { Warning }

// What a rescue undoes by moving a tank.
pub data Upset { ends_parking: Bool = false, takes_from_crew: Bool = false }

pub data Step { lift: Lift, warning: Warning, upset: Upset = Upset {} }

// No parking has ended, and no tank is outside the bay where it had a crew, unless a step said so.
pub spec fn hides_nothing(before: Shop, steps: [Step], after: Shop) -> Bool {
  every id in 0..before.jobs.size {
    (if before.is_parked(id) and not after.is_parked(id) {
      any step in steps { step.lift.id == id and step.upset.ends_parking }
    }) and if before.staffed().has(id) and not after.jobs[id].is_in_its_bay() {
      any step in steps { step.lift.id == id and step.upset.takes_from_crew }
    }
  }
}

// The shop would make these lifts in turn, and each has just the warning that's due by then.
pub spec fn is_true(shop: Shop, steps: [Step]) -> Bool {
  lifts = steps.map(step => step.lift)
  plans.are_allowed(shop, lifts) and every i, step in steps {
    step.warning.is_exact(
      shop.jobs,
      plans.floor_after(shop, lifts[..i]),
      plans.floor_after(shop, lifts[..i + 1]),
    )
  }
}

pub fn of(shop: Shop, lifts: [Lift]) -> List<Step> {
  proved require plans.are_allowed(shop, lifts)
  claim result.map(step => step.lift) == lifts and is_true(shop, result)

  var steps = List<Step>(), floor = shop.floor()
  for i, lift in lifts {
    invariant floor == plans.floor_after(shop, lifts[..i]) and steps.size == i
    invariant every j, step in steps {
      step.lift == lifts[j]
        and step.warning.is_exact(
          shop.jobs,
          plans.floor_after(shop, lifts[..j]),
          plans.floor_after(shop, lifts[..j + 1]),
        )
    }

    prove lifts[..i + 1][..i] == lifts[..i]
    after = lift.outcome(shop.jobs, floor)
    steps.push(Step { lift, warning: warnings.for_change(shop.jobs, floor, after) })
    floor = after
  }

  steps
}

pub fn still_holds(shop: Shop, steps: [Step]) -> Bool {
  claim result == is_true(shop, steps)

  spec lifts = steps.map(step => step.lift)
  var floor = shop.floor()
  for i, step in steps {
    invariant floor == plans.floor_after(shop, lifts[..i])
    invariant every j in 0..i { is_true_at(shop, steps, j) }

    lift = step.lift
    if not lift.can_be_made(shop.jobs, floor) { return false }
    if lift.ships and (i < steps.size - 1 or shop.jobs[lift.id].stage != :finished) { return false }
    after = lift.outcome(shop.jobs, floor)
    if not step.warning.names_the_same(warnings.for_change(shop.jobs, floor, after)) {
      return false
    }

    floor = after
  }

  true
}

spec fn is_true_at(shop: Shop, steps: [Step], i: Int) -> Bool {
  lifts = steps.map(step => step.lift)
  before = plans.floor_after(shop, lifts[..i])
  lifts[i].is_clear(shop.jobs, before)
    and (not lifts[i].ships or (i == steps.size - 1 and shop.jobs[lifts[i].id].stage == :finished))
    and steps[i].warning.is_exact(shop.jobs, before, plans.floor_after(shop, lifts[..i + 1]))
}
