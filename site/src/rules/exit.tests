import ./samples { at, cluttered_shop, crowded_shop, gridlocked_shop, job_at, shop_of }

// Makes a rescue's moves, and returns how many tanks they shut in along the way.
fn check_warnings(take shop: Shop, rescue: Rescue) -> Int {
  var total = 0
  for step in briefing.steps_of(rescue.moves) {
    free = shop.priority.filter(id => not traps.is_trapped(shop.floor(), id))
    expect shop.lift(step.lift)
    expect step.warning.now == free.filter(id => traps.is_trapped(shop.floor(), id))
    total += step.warning.now.size
  }

  total
}

test "each move of a rescue warns of just the tanks that it shuts in" {
  var shut_in = 0
  for seed in 0..100 {
    shop = cluttered_shop(u64(seed), 12)
    for id in shop.priority {
      if of(shop, id) is :trapped(rescue) { shut_in += check_warnings(copy shop, rescue) }
    }
  }

  expect shut_in > 0
}

test "a tank that's only beside the way out isn't listed" {
  shop = shop_of([
    (job_at(:finished, 3, 8), at(19, 12)),
    (job_at(:finished, 4, 8), at(22, 11)),
    (job_at(:finished, 2, 6), at(23, 7)),
  ])
  :trapped(rescue) = of(shop, 0) else panic("the third tank blocks the aisle")
  expect rescue.moves.map(move => move.step.lift.id) == [2]
}

// Whether the shop would take each tank to where its lift ends, by any route, and that frees `id`.
fn would_free(take shop: Shop, id: Int, lifts: [Lift]) -> Bool {
  for lift in lifts {
    _ = shop.lift(shop.lift_to(lift.id, lift.end()) else return false)
  }

  not traps.is_trapped(shop.floor(), id)
}

test "no move of a rescue could be left out" {
  set_time_limit(120s)
  shop = crowded_shop(u64(each(0..20)))
  for id in shop.priority {
    :trapped(rescue) = of(shop, id) else continue
    lifts = briefing.lifts_of(rescue.moves)
    expect would_free(shop, id, lifts)
    for i in 0..lifts.size { expect not would_free(shop, id, lifts[..i] + lifts[i + 1..]) }
  }
}

test "a tank is freed though its blockers have to make room for each other" {
  (shop, id) = each((crowded_shop(149), 1), (gridlocked_shop(), 0))
  :trapped(rescue) = of(shop, id) else panic("no moves were found")
  expect would_free(shop, id, briefing.lifts_of(rescue.moves))
}

// No claim says that moves are found, so this draws floors on which they're known to exist.
test "however the book's tanks are crowded, each trapped one has its moves" {
  shop = crowded_shop(u64(each(0..200)))
  expect shop.priority.filter(id => of(shop, id) is :stuck) == []
}

// The first Monday's parkings are too tidy, so this parks every other tank of a crowded floor.
test "a rescue tells of each parking and crew that it upsets, once, and of no others" {
  var parkings = 0, crews = 0, moved_again = 0, kept_in_bay = 0
  for seed in 0..60 {
    var shop = if seed % 2 == 0 { crowded_shop(u64(seed)) } else { cluttered_shop(u64(seed), 12) }
    for id in 0..12 by 2 { shop.set_parked(id, true) }

    for id in shop.priority {
      :trapped(rescue) = of(shop, id) else continue
      var after = copy shop, seen = Set<Int>()
      for step in briefing.steps_of(rescue.moves) { expect after.lift(step.lift) }

      for move in rescue.moves {
        moved = move.step.lift.id
        (is_first, had_crew) = (not seen.has(moved), shop.staffed().has(moved))
        is_in_bay = after.jobs[moved].is_in_its_bay()
        expect move.upset.ends_parking == (is_first and moved % 2 == 0)
        expect move.upset.takes_from_crew == (is_first and had_crew and not is_in_bay)
        seen.add(moved)
        if move.upset.ends_parking { parkings += 1 }
        if move.upset.takes_from_crew { crews += 1 }
        if not is_first and moved % 2 == 0 { moved_again += 1 }
        if had_crew and is_in_bay { kept_in_bay += 1 }
      }
    }
  }

  expect parkings > 0 and crews > 0 and moved_again > 0 and kept_in_bay > 0
}
