import ../rules/opening
import ../rules/placement
import ../rules/samples { at }

test "each stack of plates is drawn at a place that counts as the yard" {
  (shop, id) = (opening.shop(), each(7..12))
  job = shop.jobs[id]
  middle = (resting_pose(id, job) else panic("it hasn't shipped")).at
  edge = F64(job.order.diameter) / 2.0
  spot = at(
    (middle.x - edge).round().to_int_clamped(-50, 50),
    (middle.y - edge).round().to_int_clamped(-50, 50),
  )
  expect placement.assess(shop, id, spot) == :refused(:already_there)
}
