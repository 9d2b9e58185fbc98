// What setting a tank down would do to the others.
import ./floor { Floor, Tank }
import ./geometry { Spot }
import ./hall { Bay }
import ./job { Job }
import ./traps { has_no_way_out }

// The jobs that would be shut in at once, and those that would be once the shells in the welding
// bay have reached their full height. The tank that's placed can be one of them.
pub data Warning { now: List<Int>, later: List<Int> }

pub fn Warning.count(self) -> Int { @now.size + @later.size }

pub fn for_placing(jobs: [Job], floor: Floor, id: Int, spot: Spot) -> Warning {
  spec placed = floor.with_tank(id, jobs[id].load().moved_to(spot))
  claim every other in 0..floor.tanks.size {
    result.now.has(other) == (has_no_way_out(placed, other) and not has_no_way_out(floor, other))
  }

  after = floor.with_tank(id, jobs[id].load().moved_to(spot))
  now = traps.shut_in(floor, after)
  once_grown = traps.shut_in(grown(jobs, floor), grown(jobs, after))
  Warning { now, later: once_grown.filter(other => not now.has(other)) }
}

// The floor as it will be if every tank stays put until its welding is done.
fn grown(jobs: [Job], floor: Floor) -> Floor {
  Floor {
    tanks: floor.ids().map(id => floor.tanks[id].map(tank => at_final_height(jobs[id], tank))),
  }
}

fn at_final_height(job: Job, tank: Tank) -> Tank {
  will_grow = job.stage == :welding and Bay.welding.patch.contains(tank.patch())
  if will_grow { Tank { ..tank, height: job.order.height } } else { tank }
}
