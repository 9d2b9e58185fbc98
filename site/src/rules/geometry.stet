// The floor is a grid of whole meters. x runs east toward the door, and y runs south.
import json { Json }

// This is far larger than the hall, and lets a claim range over every spot without overflow.
pub type Meters = Int where -1000 <= it <= 1000

pub data Spot { x: Meters, y: Meters }
pub Spot is Json

// A rectangle of floor, given by its northwest corner.
pub data Patch { x: Meters, y: Meters, width: Meters, depth: Meters }

// Something solid that stands on the floor.
pub data Block { patch: Patch, height: Meters }

// The crane travels along one axis at a time, so a diagonal neighbor doesn't count.
pub fn Spot.is_next_to(self, other: Spot) -> Bool {
  claim result == ((@x - other.x).abs() + (@y - other.y).abs() == 1)

  (@x == other.x and (@y == other.y + 1 or @y == other.y - 1))
    or (@y == other.y and (@x == other.x + 1 or @x == other.x - 1))
}

pub fn Spot.square(self, side: Meters) -> Patch { Patch { x: @x, y: @y, width: side, depth: side } }

pub fn Patch.overlaps(self, other: Patch) -> Bool {
  @x < other.x + other.width
    and other.x < @x + @width
    and @y < other.y + other.depth
    and other.y < @y + @depth
}

pub fn Patch.contains(self, inner: Patch) -> Bool {
  @x <= inner.x
    and inner.x + inner.width <= @x + @width
    and @y <= inner.y
    and inner.y + inner.depth <= @y + @depth
}

// Every spot at which a square of this side lies wholly inside the patch.
pub fn Patch.spots_for(self, side: Meters) -> List<Spot> {
  claim every spot: Spot { result.has(spot) == @contains(spot.square(side)) }

  var spots = List<Spot>()
  for y in @y..@y + @depth - side + 1 {
    for x in @x..@x + @width - side + 1 {
      invariant every spot: Spot {
        spots.has(spot) == (@contains(spot.square(side)) and (spot.y, spot.x) < (y, x))
      }

      spots.push(Spot { x, y })
    }
  }

  spots
}

// The other claims lean on `square`, `overlaps` and `contains`, so these say what they mean in
// plainer terms.
pub proof fn patches_apart_share_no_floor(a: Patch, b: Patch, spot: Spot) {
  claim a.overlaps(b) or not (a.contains(spot.square(1)) and b.contains(spot.square(1)))
}

pub proof fn a_square_covers_its_own_floor(corner: Spot, side: Meters, spot: Spot) {
  claim corner.square(side).contains(spot.square(1))
    == (0 <= spot.x - corner.x < side and 0 <= spot.y - corner.y < side)
}

pub proof fn a_patch_inside_has_no_floor_outside(outer: Patch, inner: Patch, spot: Spot) {
  require outer.contains(inner) and inner.contains(spot.square(1))
  claim outer.contains(spot.square(1))
}

pub proof fn patches_that_overlap_share_some_floor(a: Patch, b: Patch) {
  require a.overlaps(b) and min(a.width, a.depth) > 0 and min(b.width, b.depth) > 0

  spec shared = Spot { x: max(a.x, b.x), y: max(a.y, b.y) }.square(1)
  claim a.contains(shared) and b.contains(shared)
}
