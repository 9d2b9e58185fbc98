import ./samples { at, order_of }

// A 3 by 6 m tank takes 8 hours to roll, 26 to weld, 6 to inspect, 12 to polish and 11 to test.
const hours_to_inspection = 8 + 26
const hours_to_finish = hours_to_inspection + 6 + 12 + 11

const retest: List<Mark> = [
  :done(:repair), :done(:inspection), :done(:polishing), :done(:water_test),
]

fn job_after(hours_worked: Size, weld: Weld = :sound) -> Job {
  Job(order_of(3, 6), weld, hours_worked)
}

fn marks_until_finished(take job: Job) -> List<Mark> {
  stamps_before = job.card.size
  while job.stage != :finished { job.advance(0) }

  job.card[stamps_before..].map(stamp => stamp.mark)
}

test "a tank grows from flat plates to its full height, and never shrinks" {
  heights = List.filled_by(hours_to_finish + 1, hours => job_after(hours).height())
  expect heights == heights.sorted()
  expect Set.of(heights).size == 6 and heights[0] == 1 and heights[8] == 2
  expect heights[hours_to_inspection] == 6
}

test "a sound tank is finished after exactly its hours" {
  expect job_after(hours_to_finish - 1).stage == :water_test
  expect job_after(hours_to_finish).stage == :finished
}

test "work is only done wholly inside the stage's own bay" {
  var job = job_after(8)
  for spot in [at(3, 11), at(0, 4), at(0, 3)] {
    expect job.hours_done == 0
    job.set_down(spot)
    job.work(0)
  }

  expect job.hours_done == 1
}

test "a failed weld is repaired, inspected, polished and tested, however far the tank had got" {
  var job = job_after(each(hours_to_inspection..=hours_to_finish))
  job.fail_weld(0)
  expect marks_until_finished(job) == retest
}

test "a weld can't be failed before it's made, twice over, or after shipping" {
  expect not job_after(hours_to_inspection - 1).can_fail_weld()
  var failed = job_after(hours_to_finish), shipped = job_after(hours_to_finish)
  failed.fail_weld(0)
  shipped.ship(0)
  expect not failed.can_fail_weld() and not shipped.can_fail_weld()
}

test "the X-ray finds a flaw, and if it's let through, the tank leaks" {
  expect job_after(hours_to_inspection, :hidden_flaw).weld == :hidden_flaw
  job = job_after(hours_to_inspection + 1, :hidden_flaw)
  expect job.weld == :porous
  first_try: List<Mark> = [:done(:inspection), :done(:polishing), :leaked]
  expect marks_until_finished(job) == first_try + retest
}

test "with a waiver, a tank is finished when its polishing ends, or at once if it has" {
  hours = each(0..hours_to_finish)
  var job = job_after(hours), hours_left = 0
  job.waive_test(0)
  while job.stage != :finished {
    expect not job.can_waive_test()
    job.advance(0)
    hours_left += 1
  }

  expect hours_left == max(hours_to_finish - 11 - hours, 0)
  expect job.card.map(stamp => stamp.mark)
    == [:done(:rolling), :done(:welding), :done(:inspection), :done(:polishing), :test_waived]
}

test "a finished, shipped or cancelled order can't be given a waiver" {
  var shipped = job_after(hours_to_finish), cancelled = job_after(0)
  shipped.ship(0)
  cancelled.cancel()
  job = each(job_after(hours_to_finish), shipped, cancelled)
  var waived = copy job
  waived.waive_test(0)
  expect not job.can_waive_test() and waived == job
}

test "a weld that's failed after a waiver is water tested, however far the tank had got" {
  var job = job_after(each(hours_to_inspection..hours_to_finish))
  job.waive_test(0)
  expect job.has_waiver
  job.fail_weld(0)
  expect not job.has_waiver and marks_until_finished(job) == retest
}

test "a repaired weld can't be given a waiver at any hour" {
  var job = job_after(hours_to_inspection)
  job.fail_weld(0)
  for _ in 0..8 + 6 + 12 + 11 {
    expect job.stage != :finished and not job.can_waive_test()
    job.waive_test(0)
    job.advance(0)
  }

  expect job.card.last()?.mark == Mark.done(:water_test)
}

test "a hidden flaw doesn't stop a waiver, but pores do, and the tank leaks as it would have" {
  hours = each(0..hours_to_finish)
  var job = job_after(hours, :hidden_flaw)
  job.waive_test(0)
  expect job.has_waiver == (hours <= hours_to_inspection)
  expect marks_until_finished(job) == marks_until_finished(job_after(hours, :hidden_flaw))
}

expect order_of(3, 6).hectoliters() == 424
