// The whole answer to "can this tank get out?"
import ./briefing { Move }
import ./floor { Floor }
import ./planner
import ./plans
import ./shop { Lift, Shop }
import ./traps { has_no_way_out }

// `way_out` is the tank's own lift to the door, which is clear once the moves have been made.
pub data Rescue { moves: List<Move>, way_out: Lift }

// A tank is `stuck` if it's trapped, and the planner can't see how to free it.
pub type Exit = outside | clear(Lift) | trapped(Rescue) | stuck

spec fn takes_out(shop: Shop, floor: Floor, id: Int, lift: Lift) -> Bool {
  floor.tanks[id] is not none and lift.id == id and lift.ships and lift.is_clear(shop.jobs, floor)
}

pub fn of(shop: Shop, id: Int) -> Exit {
  claim (result is :trapped(_) | :stuck) == has_no_way_out(shop.floor(), id)
  claim (result is :outside) == (shop.jobs[id].place is not :floor(_))
  claim if result is :clear(lift) { takes_out(shop, shop.floor(), id, lift) }
  claim if result is :trapped(rescue) { briefing.is_true(shop, briefing.steps_of(rescue.moves)) }
  claim if result is :trapped(rescue) {
    briefing.are_due(shop, briefing.lifts_of(rescue.moves), rescue.moves.map(move => move.upset))
  }

  // The moves free the tank, and not by shipping it or another.
  claim if result is :trapped(rescue) {
    freed = plans.floor_after(shop, briefing.lifts_of(rescue.moves))
    takes_out(shop, freed, id, rescue.way_out)
      and not has_no_way_out(freed, id)
      and rescue.moves.size > 0
      and every move in rescue.moves { not move.step.lift.ships }
  }

  // No move is listed once the tank is free.
  claim if result is :trapped(rescue) {
    every made in 0..rescue.moves.size {
      has_no_way_out(plans.floor_after(shop, briefing.lifts_of(rescue.moves)[..made]), id)
    }
  }

  tank = shop.jobs[id].tank() else return :outside
  if traps.way_out(shop.floor(), id, tank) is some(route) {
    return :clear(Lift { id, route, ships: true })
  }

  lifts = planner.plan(shop, id, :door, shop.priority) else return :stuck
  last = lifts.size - 1
  proof plans.only_shipping_removes_a_tank(shop, lifts[..last], id)
  :trapped(Rescue { moves: briefing.of(shop, lifts[..last]), way_out: lifts[last] })
}
