// What stands in the picture, and the order in which to draw it.
import ../rules/geometry { Block }
import ../rules/job { Job }
import ./building
import ./camera { Point }

// Where a tank is drawn, by the middle of its base.
pub data Pose { at: Point, altitude: F64 = 0.0 }

// The eye looks down, so a load that's passing over something is nearer than it.
fn Pose.nearness(self) -> F64 { @at.nearness() + 0.7 * @altitude }

pub type Subject = fixture(Block) | tank(id: Int, pose: Pose)
pub data Figure { key name: Text, subject: Subject, nearness: F64 }

pub fn resting_pose(id: Int, job: Job) -> Pose? {
  match job.place {
    :yard => Pose { at: yard_slot(id) }
    :floor(spot) => Pose { at: camera.center(spot.square(job.order.diameter)) }
    :shipped(_) | :cancelled => none
  }
}

// The yard has two columns of three stacks, and the jobs that start there have consecutive ids.
fn yard_slot(id: Int) -> Point {
  slot = (id + 5) % 6
  Point { x: [33.0, 36.4][slot % 2], y: [0.8, 4.0, 14.4][slot / 2] }
}

// The farthest comes first. `poses` has none for a job that isn't to be drawn.
pub fn in_drawing_order(poses: [Pose?]) -> List<Figure> {
  var figures = List<Figure>()
  for i, block in building.fixture_pieces {
    figures.push(Figure {
      name: "fixture {i}",
      subject: :fixture(block),
      nearness: camera.center(block.patch).nearness(),
    })
  }

  for id, found in poses {
    pose = found else continue
    figures.push(Figure { name: "tank {id}", subject: :tank(id, pose), nearness: pose.nearness() })
  }

  figures.sorted_by(figure => figure.nearness)
}
