import ./samples { at, job_at, shop_of }
import ./order

// The second tank can be put in the doorway, where it shuts in the first.
fn two_tall_tanks() -> Shop {
  shop_of([(job_at(:finished), at(27, 0)), (job_at(:polishing), at(12, 12))])
}

fn into_the_doorway(shop: Shop, warning: Trapped) -> Step {
  Step { lift: shop.lift_to(1, at(27, 7)) else panic("the doorway is free"), warning }
}

test "a lift holds only with the warning that's due" {
  shop = two_tall_tanks()
  expect still_holds(shop, [into_the_doorway(shop, Trapped { now: [0], later: [] })])
  expect not still_holds(shop, [into_the_doorway(shop, warnings.nobody)])
  expect not still_holds(shop, [into_the_doorway(shop, Trapped { now: [], later: [0] })])
}

test "a lift no longer holds once it has been made, or a tank stands in its way" {
  var shop = two_tall_tanks()
  step = into_the_doorway(shop, Trapped { now: [0], later: [] })
  expect shop.lift(each(step.lift, shop.lift_to(0, at(26, 6)) else panic("the aisle is free")))
  expect not still_holds(shop, [step])
}

test "a rescue's upsets no longer hold once its tank has been parked" {
  var shop = two_tall_tanks()
  moves = of(shop, [into_the_doorway(shop, warnings.nobody).lift])
  expect has_true_upsets(shop, moves)
  shop.set_parked(1, true)
  expect still_holds(shop, steps_of(moves)) and not has_true_upsets(shop, moves)
}

test "a tank can't be shipped unfinished, or twice" {
  shop = shop_of([(job_at(each(order.Stage.finished, :water_test)), at(27, 7))])
  step = Step { lift: Lift { id: 0, route: [at(27, 7)], ships: true }, warning: warnings.nobody }
  expect still_holds(shop, [step]) == (shop.jobs[0].stage == :finished)
  expect not still_holds(shop, [step, step])
}
