// What the foreman is told before he has lifts made: each one, whom it would shut in, and what a
// rescue would undo.
import ./driver
import ./plans
import ./shop { Lift, Shop }
import ./warnings { Trapped }

// A lift, and the tanks that it shuts in.
pub data Step { lift: Lift, warning: Trapped }

// What a rescue undoes by moving a tank.
pub data Upset { ends_parking: Bool = false, takes_from_crew: Bool = false }

// One of the moves that are listed to free a trapped tank.
pub data Move { step: Step, upset: Upset }

pub fn steps_of(moves: [Move]) -> List<Step> { moves.map(move => move.step) }

pub fn lifts_of(moves: [Move]) -> List<Lift> { steps_of(moves).map(step => step.lift) }

// No parking has ended, and no tank is outside the bay where it had a crew, unless a move said so.
pub spec fn hides_nothing(before: Shop, moves: [Move], after: Shop) -> Bool {
  every id in 0..before.jobs.size {
    (if before.is_parked(id) and not after.is_parked(id) {
      any move in moves { move.step.lift.id == id and move.upset.ends_parking }
    })
      and if before.staffed().has(id) and not after.jobs[id].is_in_its_bay() {
        any move in moves { move.step.lift.id == id and move.upset.takes_from_crew }
      }
  }
}

// The shop would make these lifts in turn, and each has just the warning that's due by then.
pub spec fn is_true(shop: Shop, steps: [Step]) -> Bool {
  lifts = steps.map(step => step.lift)
  plans.are_allowed(shop, lifts) and every i, step in steps {
    warnings.is_exact(
      step.warning,
      shop.jobs,
      plans.floor_after(shop, lifts[..i]),
      plans.floor_after(shop, lifts[..i + 1]),
    )
  }
}

spec fn is_first_move(lifts: [Lift], i: Int) -> Bool {
  every earlier in 0..i { lifts[earlier].id != lifts[i].id }
}

// Whether a tank has a crew now, and the whole list leaves it outside its bay.
spec fn loses_its_crew(shop: Shop, lifts: [Lift], id: Int) -> Bool {
  shop.staffed().has(id)
    and not (plans.floor_after(shop, lifts).tanks[id] is some(tank)
      and shop.jobs[id].can_be_worked_at(tank.at))
}

// Each of a rescue's lifts has the upset that's due. A tank that's moved twice has it only once.
pub spec fn are_due(shop: Shop, lifts: [Lift], told: [Upset]) -> Bool {
  told.size == lifts.size and every i, lift in lifts {
    told[i] == Upset {
      ends_parking: is_first_move(lifts, i) and shop.is_parked(lift.id),
      takes_from_crew: is_first_move(lifts, i) and loses_its_crew(shop, lifts, lift.id),
    }
  }
}

fn upsets(shop: Shop, lifts: [Lift]) -> List<Upset> {
  proved require plans.are_allowed(shop, lifts)
  claim are_due(shop, lifts, result)

  var after = copy shop
  driver.carry_out(edit after, lifts)
  staffed = shop.staffed()
  List.filled_by(lifts.size, i => {
    id = lifts[i].id
    if lifts[..i].any(earlier => earlier.id == id) { return Upset {} }
    Upset {
      ends_parking: shop.is_parked(id),
      takes_from_crew: staffed.has(id) and not after.jobs[id].is_in_its_bay(),
    }
  })
}

pub fn has_true_upsets(shop: Shop, moves: [Move]) -> Bool {
  proved require is_true(shop, steps_of(moves))
  claim result == are_due(shop, lifts_of(moves), moves.map(move => move.upset))

  // Every tank that's moved has a first move, so nothing goes untold.
  claim if result {
    every moved in moves {
      (if shop.is_parked(moved.step.lift.id) {
        any move in moves {
          move.step.lift.id == moved.step.lift.id and move.upset.ends_parking
        }
      })
        and if loses_its_crew(shop, lifts_of(moves), moved.step.lift.id) {
          any move in moves {
            move.step.lift.id == moved.step.lift.id and move.upset.takes_from_crew
          }
        }
    }
  }

  lifts = lifts_of(moves)
  prove every lift in lifts {
    any first in 0..lifts.size { lifts[first].id == lift.id and is_first_move(lifts, first) }
  } by {
    if lifts.find_where(other => other.id == lift.id) is some(first) {
      prove is_first_move(lifts, first)
    }
  }

  moves.map(move => move.upset) == upsets(shop, lifts)
}

pub fn of(shop: Shop, lifts: [Lift]) -> List<Move> {
  proved require plans.are_allowed(shop, lifts)
  claim lifts_of(result) == lifts and is_true(shop, steps_of(result))
  claim are_due(shop, lifts, result.map(move => move.upset))

  due = upsets(shop, lifts)
  var moves = List<Move>(), floor = shop.floor()
  for i, lift in lifts {
    invariant floor == plans.floor_after(shop, lifts[..i]) and moves.size == i
    invariant every j, move in moves {
      move.step.lift == lifts[j]
        and move.upset == due[j]
        and warnings.is_exact(
          move.step.warning,
          shop.jobs,
          plans.floor_after(shop, lifts[..j]),
          plans.floor_after(shop, lifts[..j + 1]),
        )
    }

    prove lifts[..i + 1][..i] == lifts[..i]
    after = lift.outcome(shop.jobs, floor)
    step = Step { lift, warning: warnings.for_change(shop.jobs, floor, after) }
    moves.push(Move { step, upset: due[i] })
    floor = after
  }

  moves
}

pub fn still_holds(shop: Shop, steps: [Step]) -> Bool {
  claim result == is_true(shop, steps)

  spec lifts = steps.map(step => step.lift)
  var floor = shop.floor()
  for i, step in steps {
    invariant floor == plans.floor_after(shop, lifts[..i])
    invariant every j in 0..i { is_true_at(shop, steps, j) }

    lift = step.lift
    if not lift.can_be_made(shop.jobs, floor) { return false }
    if lift.ships and (i < steps.size - 1 or shop.jobs[lift.id].stage != :finished) { return false }
    after = lift.outcome(shop.jobs, floor)
    if not step.warning.names_the_same(warnings.for_change(shop.jobs, floor, after)) {
      return false
    }

    floor = after
  }

  true
}

spec fn is_true_at(shop: Shop, steps: [Step], i: Int) -> Bool {
  lifts = steps.map(step => step.lift)
  before = plans.floor_after(shop, lifts[..i])
  lifts[i].is_clear(shop.jobs, before)
    and (not lifts[i].ships or (i == steps.size - 1 and shop.jobs[lifts[i].id].stage == :finished))
    and warnings.is_exact(
      steps[i].warning,
      shop.jobs,
      before,
      plans.floor_after(shop, lifts[..i + 1]),
    )
}

// Hands the tanks that a rescue has moved back to the driver.
pub fn release_moved(edit shop: Shop, steps: [Step]) {
  claim shop.hour == (old shop).hour and shop.jobs.size == (old shop).jobs.size
  claim every id, job in (old shop).jobs {
    shop.jobs[id].stage == job.stage
      and shop.jobs[id].place == job.place
      and shop.jobs[id].carries_on_from(job)
      and (identical(shop.jobs[id], job) or any moved in steps { moved.lift.id == id })
  }

  for step in steps { shop.set_parked(step.lift.id, false) }
}
