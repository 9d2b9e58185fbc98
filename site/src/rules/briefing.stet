// What the foreman is told before he has lifts made: each one, and whom it would shut in.
import ./plans
import ./shop { Lift, Shop }
import ./warnings { Warning }

pub data Step { lift: Lift, warning: Warning }

// The shop would make these lifts in turn, and each has just the warning that's due by then.
pub spec fn is_true(shop: Shop, steps: [Step]) -> Bool {
  lifts = steps.map(step => step.lift)
  plans.are_allowed(shop, lifts) and every i, step in steps {
    step.warning.is_exact(
      shop.jobs,
      plans.floor_after(shop, lifts[..i]),
      plans.floor_after(shop, lifts[..i + 1]),
    )
  }
}

pub fn of(shop: Shop, lifts: [Lift]) -> List<Step> {
  proved require plans.are_allowed(shop, lifts)
  claim result.map(step => step.lift) == lifts and is_true(shop, result)

  var steps = List<Step>(), floor = shop.floor()
  for i, lift in lifts {
    invariant floor == plans.floor_after(shop, lifts[..i]) and steps.size == i
    invariant every j, step in steps {
      step.lift == lifts[j]
        and step.warning.is_exact(
          shop.jobs,
          plans.floor_after(shop, lifts[..j]),
          plans.floor_after(shop, lifts[..j + 1]),
        )
    }

    prove lifts[..i + 1][..i] == lifts[..i]
    after = lift.outcome(shop.jobs, floor)
    steps.push(Step { lift, warning: warnings.for_change(shop.jobs, floor, after) })
    floor = after
  }

  steps
}
