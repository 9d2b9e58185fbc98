import random
import ../rules/placement
import ../rules/samples { at, full_book }

test "each stack of plates is drawn at a place that counts as the yard" {
  (shop, id) = (full_book(), each(7..20))
  job = shop.jobs[id]
  middle = (resting_pose(id, shop) else panic("it hasn't shipped")).at
  edge = F64(job.order.diameter) / 2.0
  spot = at(
    (middle.x - edge).round().to_int_clamped(-50, 50),
    (middle.y - edge).round().to_int_clamped(-50, 50),
  )
  expect placement.assess(shop, id, spot) == :refused(:already_there)
}

test "the six most urgent orders in the yard have a place each, whatever their numbers" (
  seed: u64,
) {
  var shop = full_book(), dice = random.new(seed), priority = copy shop.priority
  dice.shuffle(edit priority)
  shop.set_priority(copy priority)
  waiting = priority.filter(id => id >= 7)
  poses = waiting[..6].map(id => resting_pose(id, shop))
  for slot in 0..6 { expect poses.has(Pose { at: yard_slot(slot) }) }

  expect unstacked(shop) == waiting[6..]
}

test "a stack stays where it is when another goes, and the next in line takes the gap" {
  before = full_book()
  var after = copy before
  expect after.cancel_order(8)
  for id in [7, 9, 10, 11, 12] { expect resting_pose(id, after) == resting_pose(id, before) }

  expect resting_pose(13, after) == resting_pose(8, before)
}
