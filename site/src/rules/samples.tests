// Short ways to write the floors, jobs and shops that the tests use.
import ./floor { Diameter, Floor, Tank }
import ./geometry { Spot }
import ./job { Job }
import ./order { Height, Order, Stage }
import ./routes { Reach }
import ./shop { Lift, Shop }

pub fn at(x: Int, y: Int) -> Spot { Spot { x, y } }

pub fn tank_at(x: Int, y: Int, diameter: Diameter, height: Int) -> Tank {
  Tank { at: at(x, y), diameter, height }
}

pub fn floor_of(tanks: [Tank]) -> Floor { Floor { tanks: tanks.map(tank => some(tank)) } }

pub fn order_of(diameter: Diameter, height: Height) -> Order {
  Order { customer: "Cantina Prova", product: "Wine tank", diameter, height, due_day: 10 }
}

// A job that's about to begin this stage.
pub fn job_at(stage: Stage, diameter: Diameter = 3, height: Height = 6) -> Job {
  var hours = 0
  while Job(order_of(diameter, height), :sound, hours).stage != stage { hours += 1 }

  Job(order_of(diameter, height), :sound, hours)
}

// Carries each job in from the yard, in turn.
pub fn shop_of(placed: [(Job, Spot)]) -> Shop {
  var shop = Shop(placed.map(((job, _)) => job))
  for id, (job, spot) in placed {
    reach = Reach(shop.floor().airspace(id, job.load()), job.load().at)
    route = reach.route_to(spot) else panic("job {id} has no route")
    if not shop.lift(Lift { id, route }) { panic("job {id} has no room") }
  }

  shop.free_crane()
  shop
}
