import ./calendar
import ./driver
import ./planner

fn orders_on_time(frees_the_trap: Bool, fails_bad_welds: Bool, sorts_by_date: Bool) -> Int {
  var works = shop()
  if frees_the_trap {
    lifts = planner.plan(works, 0, :door, works.priority) else []
    driver.carry_out(edit works, lifts)
    for lift in lifts { works.set_parked(lift.id, false) }
  }

  if sorts_by_date {
    works.set_priority(works.priority.sorted_by(id => works.jobs[id].order.due_day))
  }

  while not works.is_done() {
    _ = driver.run_an_hour(edit works)
    for id in 0..works.jobs.size {
      if fails_bad_welds and works.jobs[id].weld == :porous { works.fail_weld(id) }
    }
  }

  works.jobs.count(
    job => job.place is :shipped(hour) and calendar.day_of(hour) <= job.order.due_day
  )
}

test "the shop opens with a finished tank behind two others" {
  works = shop()
  lifts = planner.plan(works, 0, :door, works.priority) else []
  expect works.jobs[0].stage == :finished and lifts.map(lift => lift.id).sorted() == [0, 1, 2]
}

test "every promise can be kept, but only by a foreman who does all three of his jobs" {
  (frees, fails_welds, sorts) = (each(false, true), each(false, true), each(false, true))
  expect (orders_on_time(frees, fails_welds, sorts) == 12) == (frees and fails_welds and sorts)
}
