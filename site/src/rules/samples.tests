// Short ways to write the floors and orders that the tests use.
import ./floor { Diameter, Floor, Tank }
import ./geometry { Spot }
import ./order { Height, Order }

pub fn at(x: Int, y: Int) -> Spot { Spot { x, y } }

pub fn tank_at(x: Int, y: Int, diameter: Diameter, height: Int) -> Tank {
  Tank { at: at(x, y), diameter, height }
}

pub fn floor_of(tanks: [Tank]) -> Floor { Floor { tanks: tanks.map(tank => some(tank)) } }

pub fn order_of(diameter: Diameter, height: Height) -> Order {
  Order { customer: "Cantina Prova", product: "Wine tank", diameter, height, due_day: 10 }
}
