// What stands in the picture, and the order in which to draw it.
import ../rules/geometry { Block }
import ../rules/shop { Shop }
import ./building
import ./camera { Point }

// Where a tank is drawn, by the middle of its base.
pub data Pose { at: Point, altitude: F64 = 0.0 }

// The eye looks down, so a load that's passing over something is nearer than it.
fn Pose.nearness(self) -> F64 { @at.nearness() + 0.7 * @altitude }

pub type Subject = fixture(Block) | tank(id: Int, pose: Pose)
pub data Figure { key name: Text, subject: Subject, nearness: F64 }

pub fn resting_pose(id: Int, shop: Shop) -> Pose? {
  job = shop.jobs[id]
  match job.place {
    :yard => Pose { at: stacks(shop).find(id).map(yard_slot) else rest_of_yard }
    :floor(spot) => Pose { at: camera.center(spot.square(job.order.diameter)) }
    :shipped(_) | :cancelled => none
  }
}

// The yard has two columns of three stacks. Any other plates are counted below them.
const stack_count = 6
pub const rest_of_yard = Point { x: 33.0, y: 16.8 }

fn yard_slot(slot: Size) -> Point {
  // The last is set back, or the zoom buttons would cover it in a small window.
  Point { x: [33.0, 36.4][slot % 2], y: [0.8, 0.8, 4.0, 4.0, 14.4, 12.4][slot] }
}

fn in_yard(shop: Shop) -> List<Int> { shop.priority.filter(id => shop.jobs[id].place == :yard) }

// The jobs in the yard that aren't urgent enough to have a stack.
pub fn unstacked(shop: Shop) -> List<Int> {
  waiting = in_yard(shop)
  waiting[min(stack_count, waiting.size)..].list()
}

// T8 is the first order in the yard on the first Monday, so the slots are counted from it.
const id_in_first_slot = 7

// The job in each slot. A stack keeps to a slot that goes by its number wherever it can, so that it
// doesn't hop about as the others come and go.
fn stacks(shop: Shop) -> List<Int?> {
  var stacked = in_yard(shop), slots = List<Int?>.filled(stack_count, none), displaced = List<Int>()
  stacked.truncate(stack_count)
  for id in stacked.sorted() {
    usual = (id - id_in_first_slot).floor_mod(stack_count)
    if slots[usual] is none { slots[usual] = id } else { displaced.push(id) }
  }

  for id in displaced {
    slots[slots.find(none) else panic("there's a slot for each")] = id
  }

  slots
}

// The farthest comes first. `poses` has none for a job that isn't to be drawn.
pub fn in_drawing_order(poses: [Pose?]) -> List<Figure> {
  var figures = List<Figure>()
  for i, block in building.fixture_pieces {
    figures.push(Figure {
      name: "fixture {i}",
      subject: :fixture(block),
      nearness: camera.center(block.patch).nearness(),
    })
  }

  for id, found in poses {
    pose = found else continue
    figures.push(Figure { name: "tank {id}", subject: :tank(id, pose), nearness: pose.nearness() })
  }

  figures.sorted_by(figure => figure.nearness)
}
