import ../rules/samples { at, job_at, shop_of }

test "a load is hoisted clear of what it passes over, and comes down where the lift ends" {
  shop = shop_of([(job_at(:welding), at(10, 7)), (job_at(:polishing, 3, 7), at(15, 7))])
  flight =
    Flight(shop, shop.lift_to(0, at(20, 7)) else panic("it's clear"), Point { x: 0.0, y: 0.0 })
  expect flight.frame_at(0.0).load == Pose { at: Point { x: 11.5, y: 8.5 } }
  expect flight.frame_at(99.0).load == Pose { at: Point { x: 21.5, y: 8.5 } }
  halfway = flight.frame_at(0.75).load
  expect (halfway.at.x - 16.5).abs() < 0.01 and halfway.altitude == 7.0
}
