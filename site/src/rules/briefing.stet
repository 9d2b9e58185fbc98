// What the foreman is told before he has lifts made: each one, and whom it would shut in.
import ./plans
import ./shop { Lift, Shop }
import ./warnings { Warning }

pub data Step { lift: Lift, warning: Warning }

// The shop would make these lifts in turn, and each has just the warning that's due by then.
pub spec fn is_true(shop: Shop, steps: [Step]) -> Bool {
  lifts = steps.map(step => step.lift)
  plans.are_allowed(shop, lifts) and every i, step in steps {
    step.warning.is_exact(
      shop.jobs,
      plans.floor_after(shop, lifts[..i]),
      plans.floor_after(shop, lifts[..i + 1]),
    )
  }
}

pub fn of(shop: Shop, lifts: [Lift]) -> List<Step> {
  proved require plans.are_allowed(shop, lifts)
  claim result.map(step => step.lift) == lifts and is_true(shop, result)

  var steps = List<Step>(), floor = shop.floor()
  for i, lift in lifts {
    invariant floor == plans.floor_after(shop, lifts[..i]) and steps.size == i
    invariant every j, step in steps {
      step.lift == lifts[j]
        and step.warning.is_exact(
          shop.jobs,
          plans.floor_after(shop, lifts[..j]),
          plans.floor_after(shop, lifts[..j + 1]),
        )
    }

    prove lifts[..i + 1][..i] == lifts[..i]
    after = lift.outcome(shop.jobs, floor)
    steps.push(Step { lift, warning: warnings.for_change(shop.jobs, floor, after) })
    floor = after
  }

  steps
}

pub fn still_holds(shop: Shop, steps: [Step]) -> Bool {
  claim result == is_true(shop, steps)

  spec lifts = steps.map(step => step.lift)
  var floor = shop.floor()
  for i, step in steps {
    invariant floor == plans.floor_after(shop, lifts[..i])
    invariant every j in 0..i { is_true_at(shop, steps, j) }

    lift = step.lift
    if not lift.can_be_made(shop.jobs, floor) { return false }
    if lift.ships and (i < steps.size - 1 or shop.jobs[lift.id].stage != :finished) { return false }
    after = lift.outcome(shop.jobs, floor)
    if not step.warning.names_the_same(warnings.for_change(shop.jobs, floor, after)) {
      return false
    }

    floor = after
  }

  true
}

spec fn is_true_at(shop: Shop, steps: [Step], i: Int) -> Bool {
  lifts = steps.map(step => step.lift)
  before = plans.floor_after(shop, lifts[..i])
  lifts[i].is_clear(shop.jobs, before)
    and (not lifts[i].ships or (i == steps.size - 1 and shop.jobs[lifts[i].id].stage == :finished))
    and steps[i].warning.is_exact(shop.jobs, before, plans.floor_after(shop, lifts[..i + 1]))
}
