// The building: its bays, its walls and machines, its door and its crane.
import ./geometry { Block, Meters, Patch, Spot }

pub const width = 30
pub const depth = 16
pub const area = Patch { x: 0, y: 0, width, depth }

// A load passes over something only if their heights together fit under the hook.
pub const hook_height = 10

// The aisle runs the length of the hall, and the door is its east end.
pub const aisle = Patch { x: 0, y: 6, width, depth: 5 }

pub table Bay | label: Str       | sign: Str      | crews: Int | patch: Patch {
  rolling     | "rolling bay"    | "Calandratura" | 1          | Patch { x: 2, y: 11, width: 8, depth: 5 }
  welding     | "welding bay"    | "Saldatura"    | 2          | Patch { x: 0, y: 0, width: 10, depth: 6 }
  inspection  | "inspection bay" | "Radiografia"  | 1          | Patch { x: 11, y: 0, width: 5, depth: 6 }
  polishing   | "polishing bay"  | "Lucidatura"   | 1          | Patch { x: 17, y: 0, width: 6, depth: 6 }
  water_test  | "water test bay" | "Collaudo"     | 1          | Patch { x: 24, y: 0, width: 6, depth: 6 }
  parking     | "parking bay"    | "Deposito"     | 0          | Patch { x: 12, y: 11, width: 13, depth: 5 }
}

pub const rolls = Block { patch: Patch { x: 0, y: 11, width: 2, depth: 5 }, height: 2 }
pub const office = Block { patch: Patch { x: 26, y: 12, width: 4, depth: 4 }, height: 3 }
pub const partitions: List<Block> = [partition(10), partition(16), partition(23)]
pub const fixtures: List<Block> = partitions + [rolls, office]

fn partition(x: Int) -> Block {
  Block { patch: Patch { x, y: 0, width: 1, depth: 6 }, height: 5 }
}

// Whether a load here can go straight out of the door.
pub fn is_at_door(patch: Patch) -> Bool { aisle.contains(patch) and patch.x + patch.width == width }

// Past the east wall is the yard, apart from the truck, which stands level with the door.
pub fn is_past_east_wall(patch: Patch) -> Bool { patch.x + patch.width > width }

pub fn is_on_truck(patch: Patch) -> Bool {
  twice_the_middle = 2 * patch.y + patch.depth
  is_past_east_wall(patch) and 2 * aisle.y <= twice_the_middle <= 2 * (aisle.y + aisle.depth)
}

// Every spot from which a tank of this size can go straight out of the door.
pub fn exits(diameter: Meters) -> List<Spot> {
  require 0 < diameter <= aisle.depth
  claim every spot: Spot { result.has(spot) == is_at_door(spot.square(diameter)) }

  var spots = List<Spot>()
  for y in aisle.y..=aisle.y + aisle.depth - diameter {
    spots.push(Spot { x: width - diameter, y })
  }

  spots
}

// Where a load from the yard first hangs inside the hall.
pub fn entrance(diameter: Int) -> Spot { Spot { x: width - diameter, y: aisle.y + 1 } }

pub fn bay_around(patch: Patch) -> Bay? { Bay.all.first_where(bay => bay.patch.contains(patch)) }
