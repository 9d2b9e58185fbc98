// Short ways to write the floors, jobs and shops that the tests use.
import random
import ./driver
import ./exit
import ./floor { Diameter, Floor, Tank }
import ./geometry { Spot }
import ./job { Job }
import ./opening
import ./order { Height, Order, Stage }
import ./placement
import ./shop { Lift, Shop }

pub fn at(x: Int, y: Int) -> Spot { Spot { x, y } }

pub fn tank_at(x: Int, y: Int, diameter: Diameter, height: Int) -> Tank {
  Tank { at: at(x, y), diameter, height }
}

pub fn floor_of(tanks: [Tank]) -> Floor { Floor { tanks: tanks.map(tank => some(tank)) } }

pub fn order_of(diameter: Diameter, height: Height) -> Order {
  Order { customer: "Cantina Prova", product: "Wine tank", diameter, height, due_day: 10 }
}

// A job that's about to begin this stage.
pub fn job_at(stage: Stage, diameter: Diameter = 3, height: Height = 6) -> Job {
  var hours = 0
  while Job(order_of(diameter, height), :sound, hours).stage != stage { hours += 1 }

  Job(order_of(diameter, height), :sound, hours)
}

// Carries each job in from the yard, in turn.
pub fn shop_of(placed: [(Job, Spot)]) -> Shop {
  var shop = Shop(placed.map(((job, _)) => job))
  for id, (_, spot) in placed {
    _ = shop.lift(shop.lift_to(id, spot) else panic("job {id} can't get to its place"))
  }

  shop.free_crane()
  shop
}

// Leaves the driver to it until every order has gone, or until `last_hour` if he gets stuck.
pub fn played_out(take shop: Shop, last_hour: Int = 1000) -> Shop {
  while not shop.is_done() and shop.hour < last_hour { _ = driver.run_an_hour(edit shop) }

  shop
}

// The first Monday, once the listed moves have freed T1.
pub fn after_the_two_moves() -> Shop {
  var shop = opening.shop()
  :trapped(rescue) = exit.of(shop, 0) else panic("T1 is trapped")
  for move in rescue.moves {
    _ = shop.lift(move.step.lift)
    shop.set_parked(move.step.lift.id, false)
  }

  shop
}

// The first Monday, with eight more orders of the largest size at the end of the book.
pub fn full_book() -> Shop {
  var shop = opening.shop()
  for id in 12..20 { shop.take_order(order_of(4, 8), id) }

  shop
}

// Late in a long game: the driver has shipped 78 orders, and this many are open.
pub fn long_game(open_count: Size) -> Shop {
  var shop = opening.shop()
  while shop.jobs.size < 78 + open_count or shop.open_count() > open_count {
    if shop.jobs.size < 78 + open_count and shop.limit_reached() is none {
      number = shop.jobs.size
      order = order_of(2 + number % 3, 3 + number / 3 % 6)
      shop.take_order(Order { ..order, due_day: shop.hour / 8 + 25 + number % 20 }, number)
    } else {
      _ = driver.run_an_hour(edit shop)
    }
  }

  shop
}

// Tall tanks at every stage, dumped anywhere that the crane can get them. One that finds no place
// stays in the yard.
pub fn cluttered_shop(seed: u64, job_count: Size) -> Shop {
  var dice = random.new(seed)
  var jobs = List<Job>()
  for _ in 0..job_count {
    jobs.push(
      job_at(usual_stages[dice.below(usual_stages.size)], 2 + dice.below(3), 5 + dice.below(4))
    )
  }

  var shop = Shop(jobs)
  for id in 0..job_count {
    reach = shop.reach(id)
    for _ in 0..20 {
      route = reach.route_to(at(dice.below(29), dice.below(15))) else continue
      if shop.lift(Lift { id, route }) { break }
    }
  }

  shop
}

// The book's twelve tanks at their full height, as a foreman could crowd them toward the door. They
// start along the walls, each with a way out, and any lift can be made backward. So there are
// always moves that free any of them.
pub fn crowded_shop(seed: u64) -> Shop {
  var dice = random.new(seed)
  var shop = shop_of(List.filled_by(12, id => {
    order = opening.shop().jobs[id].order
    (job_at(welded_stages[dice.below(4)], order.diameter, order.height), along_the_walls[id])
  }))

  var ids = copy shop.priority
  dice.shuffle(edit ids)
  shop.set_priority(copy ids)
  for id in ids + ids + ids {
    spot = dice.sample(placement.landings(shop, id), 7).min_by(it => (it.y - 7).abs() - it.x)
      else panic("it can stay where it is")
    _ = shop.lift(shop.lift_to(id, spot) else panic("it's a landing"))
  }

  shop.free_crane()
  shop
}

const welded_stages: List<Stage> = [:inspection, :polishing, :water_test, :finished]

const along_the_walls: List<Spot> = [
  at(0, 0), at(17, 0), at(8, 0), at(20, 0), at(4, 0), at(24, 0),
  at(27, 0), at(11, 0), at(3, 13), at(7, 12), at(12, 14), at(15, 13),
]

// Nine tanks of full height, wedged so that none gets to its next bay, or to the door, by having
// its blockers shifted one at a time. A search found it, since random floors are never this bad.
pub fn gridlocked_shop() -> Shop {
  wedged: List<(Stage, Diameter, Spot)> = [
    (:finished, 3, at(12, 7)), (:finished, 3, at(12, 11)), (:finished, 4, at(19, 1)),
    (:finished, 4, at(17, 5)), (:water_test, 4, at(17, 9)), (:water_test, 3, at(21, 12)),
    (:water_test, 3, at(21, 8)), (:inspection, 3, at(24, 2)), (:water_test, 4, at(24, 5)),
  ]
  var shop = shop_of(wedged.map(((stage, diameter, spot)) => (job_at(stage, diameter, 8), spot)))

  // The planner tries blockers in order of priority, and other orders let it through.
  shop.set_priority([8, 1, 5, 6, 2, 3, 4, 7, 0])
  shop
}

// Twelve tanks of the largest size that the form takes, packed toward the door. A search found it,
// as a floor on which the planner finds no moves for the fourth tank.
pub fn packed_shop() -> Shop {
  placed = [
    (3, at(6, 9)), (1, at(10, 11)), (0, at(10, 7)), (4, at(14, 11)), (9, at(14, 7)),
    (2, at(18, 11)), (10, at(19, 3)), (5, at(18, 7)), (7, at(22, 11)), (6, at(22, 7)),
    (11, at(26, 3)), (8, at(26, 7)),
  ]
  var shop = Shop(List.filled(12, job_at(:water_test, 4, 8)))
  for (id, spot) in placed {
    _ = shop.lift(shop.lift_to(id, spot) else panic("it's clear"))
  }

  shop
}

const usual_stages: List<Stage> = Stage.all.filter(stage => stage != :repair)
