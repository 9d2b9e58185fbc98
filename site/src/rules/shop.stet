// The whole works at one hour. Only `Shop.lift` can move a tank, and it checks the route itself, so
// the planners that propose lifts don't have to be trusted.
import json { Json }
import ./floor { Floor, Tank, fits_hall }
import ./geometry { Patch, Spot }
import ./hall
import ./job { Job, Mark }
import ./order { Order }
import ./routes { Reach }

// A parked tank is left alone for a working week.
pub const parking_hours = 40

pub const most_open_orders = 20
pub const last_number = 99

// Why the shop can take no more orders.
pub type Limit = numbers | open_orders

// One trip of the crane. If it `ships`, the tank goes out of the door where the route ends.
pub data Lift { id: Int, route: List<Spot>, ships: Bool = false } where route.size > 0

pub fn Lift.end(self) -> Spot { @route[@route.size - 1] }

pub fn Lift.meters(self) -> Int { @route.size - 1 }

// Whether the crane could make this lift on this floor, whatever stage the job has reached.
pub spec fn Lift.is_clear(self, jobs: [Job], floor: Floor) -> Bool {
  if not 0 <= @id < jobs.size or not jobs[@id].is_open() { return false }
  tank = floor.tanks[@id] else jobs[@id].load()
  landing = @end().square(tank.diameter)
  floor.is_clear_route(@id, tank, @route)
    and if @ships { hall.is_at_door(landing) } else { floor.has_room(@id, landing) }
}

pub fn Lift.can_be_made(self, jobs: [Job], floor: Floor) -> Bool {
  require jobs.size == floor.tanks.size
  claim result == @is_clear(jobs, floor)

  job = jobs.get(@id) else return false
  tank = floor.tanks[@id] else job.load()
  if not job.is_open() or not floor.allows_route(@id, tank, @route) { return false }
  landing = @end().square(tank.diameter)
  if @ships { hall.is_at_door(landing) } else { floor.has_room(@id, landing) }
}

// The floor that the lift would leave behind.
pub fn Lift.outcome(self, jobs: [Job], floor: Floor) -> Floor {
  require 0 <= @id < jobs.size and jobs.size == floor.tanks.size
  claim never panics

  floor.with_tank(@id, if @ships { none } else { jobs[@id].load().moved_to(@end()) })
}

// A job's id is its position in `jobs`. `priority` is the order book, with the most urgent id
// first. A cancelled job leaves the book but stays in `jobs`, so that its number isn't given again.
pub type Shop {
  pub readonly jobs: List<Job>,
  pub readonly priority: List<Int>,
  pub readonly hour: Int = 0,
  pub readonly crane_free_at: Int = 0,
}
  // No two tanks overlap, and none overlaps a wall or a machine.
  // allow(slow-guard): There are at most 99 jobs.
  claim every i, a in @jobs {
    every j, b in @jobs { i == j or are_apart(a, b) }
  }
  claim every job in @jobs {
    if job.footprint() is some(patch) { fits_hall(patch) }
  }
  claim is_ranking(@priority, @jobs)
  claim every method except [lift, take_order, cancel_order] { @moved_nothing_since(old self) }
  // No job is swapped for another, which would wipe a repair off its card.
  claim every method {
    @jobs.size >= old @jobs.size and every id, job in old @jobs { @jobs[id].carries_on_from(job) }
  }
  claim every method except [take_order] { @jobs.size == old @jobs.size }

// A saved shop that breaks one of the claims isn't read.
pub Shop is Json

fn are_apart(a: Job, b: Job) -> Bool {
  not (a.footprint() is some(mine) and b.footprint() is some(theirs) and mine.overlaps(theirs))
}

fn is_ranking(ids: [Int], jobs: [Job]) -> Bool {
  ids.all(id => 0 <= id < jobs.size) and every id, job in jobs {
    ids.count(other => other == id) == if job.is_cancelled() { 0 } else { 1 }
  }
}

pub fn Shop.new(take jobs: List<Job>) -> Shop {
  require every job in jobs { job.place == :yard }

  priority = List<Int>.filled_by(jobs.size, id => id)
  Shop { jobs, priority }
}

pub fn Shop.floor(self) -> Floor {
  claim result.tanks.size == @jobs.size
  claim every id, job in @jobs { result.tanks[id] == job.tank() }

  Floor { tanks: @jobs.map(job => job.tank()) }
}

spec fn Shop.moved_nothing_since(self, before: Shop) -> Bool {
  @jobs.size == before.jobs.size and every id, job in before.jobs {
    @jobs[id].place == job.place and @jobs[id].order == job.order
  }
}

// Whether there's any lift that would set the tank down here.
pub spec fn Shop.can_set_down(self, id: Int, spot: Spot) -> Bool {
  @jobs[id].is_open()
    and @floor().has_room(id, spot.square(@jobs[id].order.diameter))
    and @floor().has_route(id, @jobs[id].load(), spot)
}

pub spec fn Shop.would_allow(self, lift: Lift) -> Bool {
  lift.is_clear(@jobs, @floor()) and (not lift.ships or @jobs[lift.id].stage == :finished)
}

pub fn Shop.allows(self, lift: Lift) -> Bool {
  claim result == @would_allow(lift)

  lift.can_be_made(@jobs, @floor()) and (not lift.ships or @jobs[lift.id].stage == :finished)
}

// The lift that sets a tank down at `spot` by the shortest route, if the shop would allow one.
pub fn Shop.lift_to(self, id: Int, spot: Spot) -> Lift? {
  claim (result is not none) == @can_set_down(id, spot)
  claim if result is some(lift) {
    lift.id == id and lift.end() == spot and not lift.ships and @would_allow(lift)
  }

  lift = Lift { id, route: try @reach(id).route_to(spot) }
  if @allows(lift) { lift } else { none }
}

pub fn Shop.reach(self, id: Int) -> Reach { routes.search(@floor(), id, @jobs[id].load()) }

// Makes the lift, and books the crane for an hour. It returns false if the lift isn't allowed.
pub fn Shop.lift(edit self, lift: Lift) -> Bool {
  claim result == (old self).would_allow(lift)
  claim result or identical(self, old self)
  claim if result {
    (old self).floor().is_clear_route(lift.id, (old @jobs)[lift.id].load(), lift.route)
  }

  // The floor ends up just as a warning about this placement supposes that it will.
  claim if result { @floor() == lift.outcome(old @jobs, (old self).floor()) }
  claim if result and not lift.ships {
    @jobs[lift.id].place is :floor(at) and lift.route.last() == at
  }

  claim if result and lift.ships {
    @jobs[lift.id].place == :shipped(@hour)
      and hall.is_at_door(lift.end().square(@jobs[lift.id].order.diameter))
  }

  // Two tanks that are both over 5 m never pass through one another, whatever "clear" means.
  claim if result and (old @jobs)[lift.id].height() > 5 {
    every id, other in old @jobs {
      if id != lift.id and other.height() > 5 and other.footprint() is some(patch) {
        every spot in lift.route {
          not patch.overlaps(spot.square(@jobs[lift.id].order.diameter))
        }
      }
    }
  }

  claim every id, job in old @jobs { id == lift.id or identical(@jobs[id], job) }

  if not @allows(lift) { return false }
  if lift.ships { @jobs[lift.id].ship(@hour) } else { @jobs[lift.id].set_down(lift.end()) }
  @crane_free_at = max(@crane_free_at, @hour) + 1
  true
}

pub fn Shop.is_crane_busy(self) -> Bool { @hour < @crane_free_at }

// Lifts that set the scene don't keep the crane busy once the clock starts.
pub fn Shop.free_crane(edit self) { @crane_free_at = @hour }

// The jobs that have a crew. Each bay's crews go to the most urgent tanks that stand in it.
pub fn Shop.staffed(self) -> List<Int> {
  claim every id in result { 0 <= id < @jobs.size and @jobs[id].is_in_its_bay() }

  var staffed = List<Int>()
  for id in @priority {
    bay = @jobs[id].stage.bay else continue
    busy_crews = staffed.count(other => @jobs[other].stage.bay == bay)
    if @jobs[id].is_in_its_bay() and busy_crews < bay.crews { staffed.push(id) }
  }

  staffed
}

pub fn Shop.work_an_hour(edit self) {
  claim @hour == old @hour + 1

  // No tank outgrows the height that a warning allowed for.
  claim every id, job in old @jobs {
    if job.place is :floor(at) { @jobs[id].height_if_left_at(at) == job.height_if_left_at(at) }
  }

  staffed = @staffed()
  for id in staffed { @jobs[id].work(@hour) }

  @hour += 1
}

pub fn Shop.fail_weld(edit self, id: Int) {
  claim if (old @jobs)[id].can_fail_weld() {
    @jobs[id].stage == :repair and @jobs[id].card.last()?.mark == Mark.weld_failed
  }

  claim every other, job in old @jobs { other == id or identical(@jobs[other], job) }

  @jobs[id].fail_weld(@hour)
}

pub fn Shop.waive_test(edit self, id: Int) {
  claim if (old @jobs)[id].can_waive_test() { @jobs[id].has_waiver }
  claim @floor() == (old self).floor() and @jobs[id].parked_until == (old @jobs)[id].parked_until
  claim @priority == old @priority and @hour == old @hour and @crane_free_at == old @crane_free_at
  claim every other, job in old @jobs { other == id or identical(@jobs[other], job) }

  @jobs[id].waive_test(@hour)
}

pub fn Shop.set_parked(edit self, id: Int, is_parked: Bool) {
  claim @is_parked(id) == is_parked

  @jobs[id].park_until(if is_parked { @hour + parking_hours } else { @hour })
}

pub fn Shop.is_parked(self, id: Int) -> Bool { @hour < @jobs[id].parked_until }

pub fn Shop.set_priority(edit self, take priority: List<Int>) {
  require is_ranking(priority, @jobs)
  claim @priority == priority

  @priority = priority
}

// Whether only the book has changed: no tank has moved, and no promise or work is any different.
pub spec fn Shop.has_the_work_of(self, before: Shop) -> Bool {
  @hour == before.hour
    and @crane_free_at == before.crane_free_at
    and @jobs.size >= before.jobs.size
    and every id, job in @jobs {
      match before.jobs.get(id) {
        some(was) => identical(job, was) or (was.place == :yard and job.is_cancelled())
        none => job.place == :yard
      }
    }
}

pub fn Shop.open_count(self) -> Int { @jobs.count(job => job.is_open()) }

pub fn Shop.limit_reached(self) -> Limit? {
  claim (result is none) == (@open_count() < 20 and @jobs.size < 99)

  if @jobs.size >= last_number { return :numbers }
  if @open_count() >= most_open_orders { :open_orders } else { none }
}

// Gives the order the next number, and puts it at this position in the book.
pub fn Shop.take_order(edit self, take order: Order, position: Int) {
  require @limit_reached() is none and 0 <= position <= @priority.size
  claim @has_the_work_of(old self) and @jobs.size == old @jobs.size + 1
  claim every id, job in old @jobs { identical(@jobs[id], job) }
  claim @priority == (old @priority)[..position] + [old @jobs.size] + (old @priority)[position..]
  claim @jobs.last() is some(job)
    and job.order == old order
    and job.place == :yard
    and job.weld == :sound
    and job.stage == :rolling
    and job.hours_done == 0
    and job.card.is_empty()
    and not job.has_waiver
  claim @open_count() <= 20 and @jobs.size <= 99

  @priority.insert(position, @jobs.size)
  @jobs.push(Job(order))
}

// It returns false if the order's plates aren't in the yard.
pub fn Shop.cancel_order(edit self, id: Int) -> Bool {
  claim result == ((old @jobs)[id].place == :yard)
  claim result or identical(self, old self)
  claim @has_the_work_of(old self)
  claim every other, job in old @jobs { other == id or identical(@jobs[other], job) }
  claim if result {
    @jobs[id].is_cancelled() and @priority == (old @priority).filter(other => other != id)
  }

  if @jobs[id].place != :yard { return false }
  @jobs[id].cancel()
  @priority = @priority.filter(other => other != id)
  true
}

pub fn Shop.forget_hidden_flaws(edit self) {
  for edit job in @jobs { job.forget_hidden_flaw() }
}

pub fn Shop.is_done(self) -> Bool { @jobs.all(job => not job.is_open()) }

// This says that nothing overlaps without leaning on `overlaps`, `footprint` or `fits_hall`.
pub proof fn a_tank_has_its_floor_to_itself(shop: Shop, id: Int, spot: Spot) {
  require 0 <= id < shop.jobs.size and stands_on(shop.jobs[id], spot)
  claim every other, job in shop.jobs { other == id or not stands_on(job, spot) }
  claim 0 <= spot.x < hall.width and 0 <= spot.y < hall.depth
  claim every fixture in hall.partitions + [hall.rolls, hall.office] {
    not fixture.patch.contains(spot.square(1))
  }
}

spec fn stands_on(job: Job, spot: Spot) -> Bool {
  job.place is :floor(corner)
    and 0 <= spot.x - corner.x < job.order.diameter
    and 0 <= spot.y - corner.y < job.order.diameter
}
