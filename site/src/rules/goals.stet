// Where a planner may be asked to take a tank, and which spots it should prefer there.
import ./geometry { Patch, Spot }
import ./hall { Bay }
import ./job { Job }

// `aside` is anywhere that's out of another tank's way.
pub type Goal = door | bay(Bay) | aside

// Where a job has to be for anything more to happen to it.
pub fn next_for(job: Job) -> Goal {
  if job.stage.bay is some(bay) { :bay(bay) } else { :door }
}

pub spec fn Goal.is_met_by(self, patch: Patch) -> Bool {
  match self {
    :door => hall.is_at_door(patch)
    :bay(bay) => bay.patch.contains(patch)
    :aside => hall.area.contains(patch)
  }
}

// The spots that meet the goal, with the best first.
pub fn Goal.spots(self, job: Job) -> List<Spot> {
  claim every spot: Spot {
    result.has(spot) == @is_met_by(spot.square(job.order.diameter))
  }

  side = job.order.diameter
  match self {
    :door => hall.exits(side)
    :bay(bay) => bay.patch.spots_for(side)
      .sorted_by(spot => distance_from_corner(spot.square(side), bay.patch))
    :aside => hall.area.spots_for(side).sorted_by(spot => nuisance(job, spot.square(side)))
  }
}

// Filling a bay from its back corners leaves the most room in the middle, and by the aisle.
fn distance_from_corner(patch: Patch, bay: Patch) -> (Int, Int) {
  from_back_wall = min(patch.y, hall.depth - patch.y - patch.depth)
  from_side = min(patch.x - bay.x, bay.x + bay.width - patch.x - patch.width)
  (from_back_wall, from_side)
}

// A tank is best off in its own bay, then in the parking bay, and worst off in the aisle.
fn nuisance(job: Job, patch: Patch) -> (Int, (Int, Int)) {
  bay = hall.bay_around(patch) else return (3, distance_from_corner(patch, hall.area))
  rank = if job.stage.bay == bay { 0 } else if bay == :parking { 1 } else { 2 }
  (rank, distance_from_corner(patch, bay.patch))
}
