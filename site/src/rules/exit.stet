// The whole answer to "can this tank get out?"
import ./planner
import ./shop { Lift, Shop }
import ./traps
import ./warnings { Warning }

// One move of a rescue, and whom it would shut in.
pub data Step { lift: Lift, warning: Warning }

// `way_out` is the tank's own lift to the door, which is clear once the steps have been made.
pub data Rescue { steps: List<Step>, way_out: Lift }

// A tank is `stuck` if it's trapped, and the planner can't see how to free it.
pub type Exit = outside | clear(Lift) | trapped(Rescue) | stuck

pub fn of(shop: Shop, id: Int) -> Exit {
  claim (result is :trapped(_) | :stuck) == traps.has_no_way_out(shop.floor(), id)

  tank = shop.jobs[id].tank() else return :outside
  if traps.way_out(shop.floor(), id, tank) is some(route) {
    return :clear(Lift { id, route, ships: true })
  }

  lifts = planner.plan(shop, id, :door, shop.priority) else return :stuck
  :trapped(rehearse(shop, lifts))
}

fn rehearse(take shop: Shop, lifts: [Lift]) -> Rescue {
  var steps = List<Step>()
  for lift in lifts[..lifts.size - 1] {
    steps.push(Step {
      lift,
      warning: warnings.for_placing(shop.jobs, shop.floor(), lift.id, lift.end()),
    })

    if not shop.lift(lift) { panic("the shop refused a planned lift") }
  }

  Rescue { steps, way_out: lifts[lifts.size - 1] }
}
