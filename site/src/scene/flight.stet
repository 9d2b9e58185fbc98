// How a lift looks from moment to moment. The shop has already made it, so this is only for show.
import ../rules/job { Job }
import ../rules/shop { Lift, Shop }
import ./camera { Point }
import ./figures { Pose }

pub const truck_bed = Point { x: 33.6, y: 8.5 }
pub const truck_bed_height = 0.9

const meters_a_second = 20.0
const hoisting_seconds = 0.2

// The truck drives this many meters, which takes it out of the picture.
const road_length = 12.0

// Where the load and the crane's hook are, and how far the truck has driven off.
pub data Frame { load: Pose, hook: Point, truck_travel: F64 = 0.0 }

// Things move evenly from one keyframe to the next.
type Keyframe { seconds: F64, frame: Frame }

pub type Flight { pub readonly id: Int, keyframes: List<Keyframe> }

// `shop` is as it was before the lift, and `hook` is where the crane was left.
pub fn Flight.new(shop: Shop, lift: Lift, hook: Point) -> Flight {
  job = shop.jobs[lift.id]
  start = figures.resting_pose(lift.id, shop) else panic("a tank that has left can't be lifted")
  altitude = carrying_height(shop, lift)
  var flight = Flight {
    id: lift.id,
    keyframes: [Keyframe { seconds: 0.0, frame: Frame { load: start, hook } }],
  }

  flight.carry(0.3, start)
  flight.carry(hoisting_seconds, Pose { ..start, altitude })
  for at in waypoints(job, lift) {
    flight.carry(flight.end().hook.distance_to(at) / meters_a_second, Pose { at, altitude })
  }

  if lift.ships {
    flight.drive_off()
  } else {
    flight.carry(hoisting_seconds, Pose { at: flight.end().hook })
  }

  flight
}

// The middle of the tank at each step, including those outside the door.
pub fn waypoints(job: Job, lift: Lift) -> List<Point> {
  var points = lift.route.map(spot => camera.center(spot.square(job.order.diameter)))
  if job.place == :yard { points.insert(0, Point { ..points[0], x: truck_bed.x }) }
  if lift.ships {
    points.push(Point { ..points[points.size - 1], x: truck_bed.x })
  }

  points
}

// Just high enough to pass over the truck's bed and everything on the way.
fn carrying_height(shop: Shop, lift: Lift) -> F64 {
  diameter = shop.jobs[lift.id].order.diameter
  passed = shop.floor()
    .blocks_around(lift.id)
    .filter(block => lift.route.any(spot => block.patch.overlaps(spot.square(diameter))))
  F64(passed.map(block => block.height).max() else 1)
}

fn Flight.drive_off(edit self) {
  loaded = Pose { at: @end().hook, altitude: truck_bed_height }
  gone = Pose { ..loaded, at: Point { ..loaded.at, x: loaded.at.x + road_length } }
  @carry(hoisting_seconds, loaded)
  @add(0.9, Frame { load: gone, hook: loaded.at, truck_travel: road_length })
}

fn Flight.carry(edit self, seconds: F64, load: Pose) {
  @add(seconds, Frame { load, hook: load.at })
}

fn Flight.add(edit self, seconds: F64, frame: Frame) {
  @keyframes.push(Keyframe { seconds: @seconds() + seconds, frame })
}

pub fn Flight.seconds(self) -> F64 { @keyframes[@keyframes.size - 1].seconds }

pub fn Flight.end(self) -> Frame { @keyframes[@keyframes.size - 1].frame }

pub fn Flight.frame_at(self, seconds: F64) -> Frame {
  next = @keyframes.find_where(keyframe => keyframe.seconds > seconds) else return @end()
  (from, to) = (@keyframes[next - 1], @keyframes[next])
  from.frame.toward(to.frame, (seconds - from.seconds) / (to.seconds - from.seconds))
}

fn Frame.toward(self, other: Frame, share: F64) -> Frame {
  Frame {
    load: Pose {
      at: @load.at.toward(other.load.at, share),
      altitude: camera.blend(@load.altitude, other.load.altitude, share),
    },
    hook: @hook.toward(other.hook, share),
    truck_travel: camera.blend(@truck_travel, other.truck_travel, share),
  }
}
