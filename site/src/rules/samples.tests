// Short ways to write the floors that the tests use.
import ./floor { Diameter, Floor, Tank }
import ./geometry { Spot }

pub fn at(x: Int, y: Int) -> Spot { Spot { x, y } }

pub fn tank_at(x: Int, y: Int, diameter: Diameter, height: Int) -> Tank {
  Tank { at: at(x, y), diameter, height }
}

pub fn floor_of(tanks: [Tank]) -> Floor { Floor { tanks: tanks.map(tank => some(tank)) } }
