import ./samples { at, cluttered_shop, job_at, shop_of }
import ./traps

// Who is moved, in order. Every lift has to be one that the shop allows.
fn moved(take shop: Shop, id: Int, goal: Goal, movable: [Int]) -> List<Int> {
  lifts = plan(shop, id, goal, movable) else []
  for lift in lifts { expect shop.lift(lift) }

  lifts.map(lift => lift.id)
}

test "a tank with a clear way out takes one lift" {
  shop = shop_of([(job_at(:finished), at(0, 0)), (job_at(:polishing), at(12, 12))])
  expect moved(shop, 0, :door, [1]) == [0]
}

test "a tank in the doorway is shifted to its own bay, if it may be moved" {
  shop = shop_of([(job_at(:finished), at(27, 0)), (job_at(:polishing), at(27, 7))])
  expect plan(shop, 0, :door, [1])?.first()?.end() == at(17, 0)
  expect plan(shop, 0, :door, []) is none
}

test "two blockers are both shifted, and a bystander isn't" {
  shop = shop_of([
    (job_at(:finished, 4), at(26, 0)),
    (job_at(:polishing), at(17, 0)),
    (job_at(:inspection, 2), at(25, 5)),
    (job_at(:polishing), at(27, 8)),
  ])
  expect moved(shop, 0, :door, [1, 2, 3]) == [2, 3, 0]
}

test "a blocker that's stuck itself is let out first" {
  shop = shop_of([
    (job_at(:finished), at(11, 0)),
    (job_at(:polishing), at(12, 3)),
    (job_at(:polishing, 4), at(11, 6)),
  ])
  expect moved(shop, 0, :door, [1, 2]) == [2, 1, 0]
}

test "room is made in a full bay" {
  shop = shop_of([(job_at(:inspection, 4), at(0, 0)), (job_at(:polishing, 4, 3), at(11, 0))])
  expect moved(shop, 0, :bay(:inspection), [1]) == [1, 0]
}

test "the best spot is passed over if it would shut a tank in" {
  shop = shop_of([
    (job_at(:finished), at(17, 0)), (job_at(:finished), at(17, 3)),
    (job_at(:polishing), at(12, 12)),
  ])
  planner = Planner(shop)
  expect planner.least_harmful(2, [at(20, 0), at(0, 0), at(4, 0)]) == at(0, 0)
  expect planner.least_harmful(2, [at(27, 7), at(20, 0)]) == at(20, 0)
}

test "a tank backs away, if it's what pins its own blocker in the doorway" {
  shop = shop_of([
    (job_at(:polishing, 4, 8), at(19, 7)),
    (job_at(:water_test, 4, 8), at(25, 2)),
    (job_at(:polishing, 2, 8), at(24, 13)),
    (job_at(:finished, 3, 8), at(24, 8)),
    (job_at(:polishing, 3, 8), at(27, 8)),
  ])
  expect plan(shop, 3, :door, shop.priority, walks: 0) is none
  expect moved(shop, 3, :door, shop.priority).count(id => id == 3) == 2
}

test "on a cluttered floor, the planned lifts free every trapped tank" (seed: u64) {
  shop = cluttered_shop(seed, 12)
  for id in shop.priority.filter(id => traps.is_trapped(shop.floor(), id)) {
    lifts = plan(shop, id, :door, shop.priority) else panic("there's no plan for job {id}")
    var after = copy shop
    for lift in lifts[..lifts.size - 1] { expect after.lift(lift) }

    expect not traps.is_trapped(after.floor(), id)
  }
}
