// The hall is seen from above its south side, and turned a little, with no perspective.
import ../rules/geometry { Patch }

// The size of the picture, in its own units.
pub const width = 1280.0
pub const height = 620.0

// How long a meter is drawn across the picture, along the floor away from the eye, and upward.
pub const across = 30.0
pub const away = 19.5
pub const up = 15.0

const turn = 0.17
const cos = turn.cos()
const sin = turn.sin()

// Where the hall's northwest corner is drawn.
const origin = Pixel { x: 104.0, y: 170.0 }

// A place on the floor, in meters.
pub data Point { x: F64, y: F64 }

// A place in the picture.
pub data Pixel { x: F64, y: F64 }

pub fn center(patch: Patch) -> Point {
  Point { x: F64(patch.x) + F64(patch.width) / 2.0, y: F64(patch.y) + F64(patch.depth) / 2.0 }
}

pub fn blend(from: F64, to: F64, share: F64) -> F64 { from + (to - from) * share }

pub fn Point.toward(self, other: Point, share: F64) -> Point {
  Point { x: blend(@x, other.x, share), y: blend(@y, other.y, share) }
}

pub fn Point.distance_to(self, other: Point) -> F64 { (other.x - @x).hypot(other.y - @y) }

// Things that are nearer the eye have to be drawn later.
pub fn Point.nearness(self) -> F64 { @x * sin + @y * cos }

pub fn Point.pixel(self, altitude: F64 = 0.0) -> Pixel {
  Pixel {
    x: origin.x + across * (@x * cos - @y * sin),
    y: origin.y + away * @nearness() - up * altitude,
  }
}

// The place on the floor that's drawn here.
pub fn Pixel.point(self) -> Point {
  (right, near) = ((@x - origin.x) / across, (@y - origin.y) / away)
  Point { x: right * cos + near * sin, y: near * cos - right * sin }
}

pub fn Pixel.translation(self) -> Text { "translate({@x.to_fixed(1)} {@y.to_fixed(1)})" }

// One corner of an SVG polygon.
pub fn corner(x: F64, y: F64, altitude: F64) -> Text {
  pixel = Point { x, y }.pixel(altitude)
  "{pixel.x.to_fixed(1)},{pixel.y.to_fixed(1)}"
}

// Under these transforms, a flat drawing in meters lies on the floor or hangs on a wall. On a wall,
// y is 0 at the floor and negative above it.
pub const on_floor = matrix(across * cos, away * sin, -across * sin, away * cos)
pub const on_north_wall = matrix(across * cos, away * sin, 0.0, up)
pub const on_west_wall = matrix(-across * sin, away * cos, 0.0, up)

fn matrix(a: F64, b: F64, c: F64, d: F64) -> Text {
  "matrix({a} {b} {c} {d} {origin.x} {origin.y})"
}

test "the point under a pixel is the one that's drawn there" (x: i8, y: i8) {
  found = Point { x: F64(x), y: F64(y) }.pixel().point()
  expect (found.x - F64(x)).abs() < 0.001 and (found.y - F64(y)).abs() < 0.001
}
