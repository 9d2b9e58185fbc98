import ./samples { at, job_at, shop_of }
import ./shop { Shop }

fn warning(shop: Shop, id: Int, spot: Spot) -> Trapped {
  for_placing(shop.jobs, shop.floor(), id, spot)
}

test "a warning names the tall tanks behind the doorway, and no others" {
  shop = shop_of([
    (job_at(:finished), at(0, 0)),
    (job_at(:finished, height: 4), at(4, 0)),
    (job_at(:polishing), at(12, 12)),
  ])
  expect warning(shop, 2, at(27, 7)) == Trapped { now: [0], later: [] }
  expect warning(shop, 2, at(17, 0)).count() == 0
}

test "a shell that's being welded will be shut in once it has grown" {
  shop = shop_of([
    (job_at(:welding), at(0, 0)), (job_at(:welding), at(3, 12)), (job_at(:polishing), at(12, 12)),
  ])
  expect warning(shop, 2, at(27, 7)) == Trapped { now: [], later: [0] }
}

test "a low shell shuts in the tank behind it once it has grown" {
  shop = shop_of([
    (job_at(:inspection), at(0, 0)), (job_at(:inspection), at(3, 0)), (job_at(:welding), at(3, 12)),
  ])
  expect warning(shop, 2, at(0, 3)) == Trapped { now: [], later: [0] }
}

test "a tank that's trapped already isn't blamed on the next placement" {
  shop = shop_of([
    (job_at(:finished), at(0, 0)), (job_at(:polishing), at(12, 12)),
    (job_at(:polishing), at(27, 7)),
  ])
  expect warning(shop, 1, at(17, 0)).count() == 0
}
