// What setting a tank down would do to the others.
import ./floor { Floor, Tank }
import ./geometry { Spot }
import ./job { Job }
import ./traps { is_shut_in }

// Some jobs that would have no way out after a lift: at once, or else when the shells in the
// welding bay have reached their full height. The tank that's lifted can be one of them.
pub data Trapped { now: List<Int>, later: List<Int> }

pub const nobody = Trapped { now: [], later: [] }

pub fn Trapped.count(self) -> Int { @now.size + @later.size }

pub fn Trapped.names_the_same(self, other: Trapped) -> Bool {
  claim result == every id: Int {
    @now.has(id) == other.now.has(id) and @later.has(id) == other.later.has(id)
  }

  has_the_same_ids(@now, other.now) and has_the_same_ids(@later, other.later)
}

fn has_the_same_ids(a: [Int], b: [Int]) -> Bool {
  a.all(id => b.has(id)) and b.all(id => a.has(id))
}

// A warning has just the jobs that are shut in when the floor `before` becomes the floor `after`.
pub spec fn is_exact(warning: Trapped, jobs: [Job], before: Floor, after: Floor) -> Bool {
  (every id: Int { warning.now.has(id) == is_shut_in(before, after, id) }) and every id: Int {
    warning.later.has(id)
      == (is_shut_in(grown(jobs, before), grown(jobs, after), id) and not warning.now.has(id))
  }
}

pub fn for_change(jobs: [Job], before: Floor, after: Floor) -> Trapped {
  claim is_exact(result, jobs, before, after)

  now = traps.shut_in(before, after)
  once_grown = traps.shut_in(grown(jobs, before), grown(jobs, after))
  Trapped { now, later: once_grown.filter(other => not now.has(other)) }
}

pub fn for_placing(jobs: [Job], floor: Floor, id: Int, spot: Spot) -> Trapped {
  for_change(jobs, floor, floor.with_tank(id, jobs[id].load().moved_to(spot)))
}

// The floor as it will be if every tank stays put until its welding is done.
pub fn grown(jobs: [Job], floor: Floor) -> Floor {
  require jobs.size == floor.tanks.size
  claim never panics
  claim result.tanks.size == floor.tanks.size
  claim every id, found in floor.tanks {
    match found {
      some(tank) => result.tanks[id] == Tank { ..tank, height: jobs[id].height_if_left_at(tank.at) }
      none => result.tanks[id] is none
    }
  }

  var tanks = copy floor.tanks
  for id, job in jobs {
    if edit tanks[id] is some(tank) { tank.height = job.height_if_left_at(tank.at) }
  }

  Floor { tanks }
}

pub proof fn leaving_shuts_nobody_in(jobs: [Job], floor: Floor, id: Int) {
  require jobs.size == floor.tanks.size and 0 <= id < jobs.size

  spec after = floor.with_tank(id, none)
  claim is_exact(nobody, jobs, floor, after)

  prove every other in 0..jobs.size {
    not is_shut_in(floor, after, other)
      and not is_shut_in(grown(jobs, floor), grown(jobs, after), other)
  } by {
    traps.more_steel_frees_nobody(after, floor, other)
    traps.more_steel_frees_nobody(grown(jobs, after), grown(jobs, floor), other)
  }
}
