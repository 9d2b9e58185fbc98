// One order's way through the works, from flat plates to a tank on a truck.
import json { Json }
import ./floor { Tank }
import ./geometry { Meters, Patch, Spot }
import ./hall
import ./order { Order, Stage }

pub type Place = yard | floor(Spot) | shipped(hour: Int) | cancelled

// A flaw is hidden until the X-ray shows its pores. If nobody fails it, it leaks under water.
pub type Weld = sound | hidden_flaw | porous

pub type Mark = done(Stage) | weld_failed | leaked | test_waived
pub data Stamp { mark: Mark, hour: Int }

// `card` is the job's history, oldest first. `hours_done` counts the work in the present stage.
// `has_waiver` says that the tank goes without its water test.
pub type Job {
  pub readonly order: Order,
  pub readonly stage: Stage = :rolling,
  pub readonly hours_done: Int = 0,
  pub readonly weld: Weld,
  pub readonly place: Place = :yard,
  pub readonly card: List<Stamp> = [],
  pub readonly parked_until: Int = 0,
  pub readonly has_waiver: Bool = false,
}
  // Repairs. These four keep SPEC.md's rule that a repaired weld always goes through inspection and
  // water testing again before shipping.
  //
  // A weld that has failed or leaked gets no other work until it has been repaired.
  claim if @stage != :repair {
    every i, stamp in @card {
      if stamp.mark is :weld_failed | :leaked { is_repaired_after(@card, i) }
    }
  }
  // By the time that a tank is finished, each repair has been inspected, and then water tested.
  claim if @stage == :finished {
    every i, stamp in @card {
      if stamp.mark == :done(:repair) { is_retested_after(@card, i) }
    }
  }
  claim if @stage == :finished { @weld == :sound }
  claim if @place is :shipped(_) { @stage == :finished }

  // Waivers.
  //
  // A tank with a waiver never waits for the water test, and isn't one that has to have it.
  claim if @has_waiver {
    @stage != :water_test and not rules_out_a_waiver(@stage, @weld, @card)
  }
  claim every method except [waive_test] { old @has_waiver or not @has_waiver }
  claim every method {
    if old @has_waiver { @has_waiver or @stage == :repair or @weld == :porous }
  }
  // Without a waiver, only the water test finishes a tank. With one, that isn't stamped as done.
  claim every method {
    if @stage == :finished and old @stage != :finished {
      if @has_waiver {
        @card.last()?.mark == Mark.test_waived
          and every stamp in @card[old @card.size..] { stamp.mark != :done(:water_test) }
      } else {
        old @stage == :water_test and was_just_done(@card, :water_test)
      }
    }
  }

  // The record of the work.
  //
  // The claims above read the card, so nothing may be taken off it, or be done without a stamp.
  claim every method { @carries_on_from(old self) }
  // Only a crew's work stamps a stage as done.
  claim every method except [work, advance, send_for_repair] {
    every stamp in @card[old @card.size..] { stamp.mark is not :done(_) }
  }
  claim ends_as_it_should(@card, @stage)
  claim 0 <= @hours_done < max(@order.hours_for(@stage), 1)

pub Job is Json

pub spec fn Job.carries_on_from(self, before: Job) -> Bool {
  @order == before.order
    and @card.size >= before.card.size
    and (every i, stamp in before.card { @card[i] == stamp })
    and (@stage == before.stage or @card.size > before.card.size)
}

fn is_retested_after(card: [Stamp], repair: Size) -> Bool {
  any i in repair + 1..card.size {
    card[i].mark == :done(:inspection) and is_done_after(card, i, :water_test)
  }
}

fn is_repaired_after(card: [Stamp], failure: Size) -> Bool { is_done_after(card, failure, :repair) }

fn is_done_after(card: [Stamp], position: Size, stage: Stage) -> Bool {
  any i in position + 1..card.size { card[i].mark == :done(stage) }
}

// The last stages can only be reached in order, straight from an inspection.
fn ends_as_it_should(card: [Stamp], stage: Stage) -> Bool {
  match stage {
    :polishing => was_just_done(card, :inspection)
    :water_test =>
      was_just_done(card, :inspection, stamps_since: 1) and was_just_done(card, :polishing)
    else => true
  }
}

// Whether the card's last stamp, or the one with this many after it, says that the stage was done.
fn was_just_done(card: [Stamp], stage: Stage, stamps_since: Size = 0) -> Bool {
  card.get(card.size - 1 - stamps_since)?.mark == Mark.done(stage)
}

// A job in the yard, which may have had some work in the hours before the clock starts.
pub fn Job.new(take order: Order, weld: Weld = :sound, hours_worked: Size = 0) -> Job {
  claim result.place == :yard and result.order == old order
  claim if hours_worked == 0 {
    result.weld == weld
      and result.stage == :rolling
      and result.hours_done == 0
      and result.card.is_empty()
      and not result.has_waiver
  }

  var job = Job { order, weld }
  for hour in -hours_worked..0 { job.advance(hour) }

  job
}

// Plates lie flat, a rolled shell is one ring, and welding stacks more rings on it.
pub fn Job.height(self) -> Meters {
  claim 1 <= result <= @order.height
  claim @stage is :rolling | :welding or result == @order.height

  match @stage {
    :rolling => if @hours_done == 0 { 1 } else { 2 }
    :welding => 2 + (@order.height - 1) * @hours_done / @order.hours_for(:welding)
    else => @order.height
  }
}

// How tall the tank will get, if it's set down here and never moved again.
pub fn Job.height_if_left_at(self, spot: Spot) -> Meters {
  claim @height() <= result <= @order.height
  claim @can_be_worked_at(spot) or result == @height()
  claim if @stage == :welding and @can_be_worked_at(spot) { result == @order.height }

  if not @can_be_worked_at(spot) { return @height() }
  if @stage == :rolling { 2 } else { @order.height }
}

pub fn Job.footprint(self) -> Patch? {
  claim (result is not none) == (@place is :floor(_))

  :floor(at) = @place else return none
  at.square(@order.diameter)
}

// The tank as it stands in the hall.
pub fn Job.tank(self) -> Tank? {
  // Routes are checked against the very floor and height that the tank takes up.
  claim match result {
    some(tank) => @footprint() == tank.block().patch and @height() == tank.block().height
    none => @footprint() is none
  }

  :floor(at) = @place else return none
  Tank { at, diameter: @order.diameter, height: @height() }
}

// The tank as the crane picks it up, which for a job in the yard is at the door.
pub fn Job.load(self) -> Tank {
  claim result.diameter == @order.diameter and result.height == @height()
  claim if @place is :floor(at) { result.at == at } else { hall.is_at_door(result.patch()) }

  @tank()
    else Tank { at: hall.entrance(@order.diameter), diameter: @order.diameter, height: @height() }
}

pub fn Job.is_shipped(self) -> Bool {
  claim result == (@place != :yard and @place != :cancelled and @footprint() is none)

  @place is :shipped(_)
}

pub fn Job.is_cancelled(self) -> Bool { @place == :cancelled }

// An order is open until it's shipped or cancelled, and only an open one can be lifted.
pub fn Job.is_open(self) -> Bool {
  claim result == not (@is_shipped() or @is_cancelled())

  @place is :yard | :floor(_)
}

// The present stage, and those after it.
pub fn Job.stages_left(self) -> List<Stage> {
  var stages = List<Stage>(), stage = @stage
  while stage != :finished {
    stages.push(stage)
    stage = stage.next
  }

  stages
}

// A tank has to stand wholly inside the bay that its stage needs.
pub fn Job.can_be_worked_at(self, spot: Spot) -> Bool {
  @stage.bay is some(bay) and bay.patch.contains(spot.square(@order.diameter))
}

pub fn Job.is_in_its_bay(self) -> Bool { @place is :floor(at) and @can_be_worked_at(at) }

// Does an hour's work, if the tank is where that can be done.
pub fn Job.work(edit self, hour: Int) {
  claim @place == old @place and @order == old @order
  claim (old self).is_in_its_bay() or identical(self, old self)
  claim if (old self).is_in_its_bay() {
    @hours_done == old @hours_done + 1
      or @card.size == old @card.size + if @has_waiver and @stage == :finished { 2 } else { 1 }
  }

  claim if old @has_waiver and old @stage == :polishing and (old self).is_in_its_bay() {
    (@stage == :finished) == (old @hours_done + 1 == @order.hours_for(:polishing))
  }

  claim @height() >= (old self).height()
  claim if @place is :floor(at) { @height_if_left_at(at) == (old self).height_if_left_at(at) }

  if @is_in_its_bay() { @advance(hour) }
}

fn Job.advance(edit self, hour: Int) {
  claim @place == old @place and @order == old @order

  // The card is only ever added to, and a stage is only stamped once all its hours are worked.
  claim @card == old @card
    or (old @hours_done + 1 == @order.hours_for(old @stage)
      and if old @has_waiver and old @stage == :polishing {
        @card
          == old @card
            + [Stamp { mark: :done(:polishing), hour }, Stamp { mark: :test_waived, hour }]
      } else {
        any mark in [Mark.done(old @stage), Mark.leaked] {
          @card == old @card + [Stamp { mark, hour }]
        }
      })

  if @stage == :finished { return }
  if @stage == :inspection and @weld == :hidden_flaw {
    @weld = :porous
    @has_waiver = false
  }

  if @hours_done + 1 < @order.hours_for(@stage) {
    @hours_done += 1
  } else if @stage == :water_test and @weld != :sound {
    @send_for_repair(Stamp { mark: :leaked, hour })
  } else {
    if @stage == :repair { @weld = :sound }
    @card.push(Stamp { mark: :done(@stage), hour })
    @stage = @stage.next
    @hours_done = 0
    if @has_waiver {
      skip_test_if_due(edit @stage, edit @hours_done, edit @card, hour)
    }
  }
}

// A waiver gives way to two older rules: a repaired weld is always water tested, and no tank is
// finished with a flaw. Until its X-ray, nobody knows of the flaw.
fn rules_out_a_waiver(stage: Stage, weld: Weld, card: [Stamp]) -> Bool {
  stage == :repair
    or card.any(stamp => stamp.mark == :done(:repair))
    or weld == :porous
    or (weld == :hidden_flaw and stage is :polishing | :water_test)
}

pub fn Job.must_be_tested(self) -> Bool {
  @stage != :finished and rules_out_a_waiver(@stage, @weld, @card)
}

pub fn Job.can_waive_test(self) -> Bool {
  claim if result {
    @place is :yard | :floor(_) and @stage != :finished and not @has_waiver
  }

  // Nothing else stops a waiver, unless the weld is flawed or has been sent for repair.
  claim if @weld == :sound
      and @stage != :repair
      and @card.all(stamp => stamp.mark != :done(:repair)) {
    result == (@place is :yard | :floor(_) and @stage != :finished and not @has_waiver)
  }

  @is_open() and @stage != :finished and not @has_waiver and not @must_be_tested()
}

// A tank that's polished already is finished at once.
pub fn Job.waive_test(edit self, hour: Int) {
  claim @place == old @place and @order == old @order and @parked_until == old @parked_until
  claim @weld == old @weld and @height() == (old self).height()
  claim if not (old self).can_waive_test() {
    identical(self, old self)
  } else if old @stage == :water_test {
    @has_waiver and @stage == :finished
  } else {
    @has_waiver and @stage == old @stage and @hours_done == old @hours_done and @card == old @card
  }

  if not @can_waive_test() { return }
  @has_waiver = true
  skip_test_if_due(edit @stage, edit @hours_done, edit @card, hour)
}

// Finishes a tank that has a waiver, if it has come to its water test. Such a tank breaks Job's
// claims until that's done, so this takes the fields, and can't be a method.
fn skip_test_if_due(edit stage: Stage, edit hours_done: Int, edit card: List<Stamp>, hour: Int) {
  if stage != :water_test { return }
  card.push(Stamp { mark: :test_waived, hour })
  stage = :finished
  hours_done = 0
}

// A weld can be failed from when it's offered for inspection until the tank has left.
pub fn Job.can_fail_weld(self) -> Bool {
  claim result
    == not (@stage is :rolling | :welding | :repair or @place is :shipped(_) | :cancelled)

  @stage is :inspection | :polishing | :water_test | :finished and @is_open()
}

pub fn Job.has_unanswered_pores(self) -> Bool { @weld == :porous and @can_fail_weld() }

pub fn Job.fail_weld(edit self, hour: Int) {
  claim @place == old @place and @order == old @order
  claim if (old self).can_fail_weld() {
    @stage == :repair
      and @hours_done == 0
      and @card == old @card + [Stamp { mark: :weld_failed, hour }]
  } else {
    identical(self, old self)
  }

  if @can_fail_weld() { @send_for_repair(Stamp { mark: :weld_failed, hour }) }
}

fn Job.send_for_repair(edit self, reason: Stamp) {
  require not @is_shipped()

  @card.push(reason)
  @stage = :repair
  @hours_done = 0
  @has_waiver = false
}

pub fn Job.set_down(edit self, at: Spot) { @place = :floor(at) }

pub fn Job.park_until(edit self, hour: Int) { @parked_until = hour }

pub fn Job.ship(edit self, hour: Int) {
  proved require @stage == :finished

  @place = :shipped(hour)
}

pub fn Job.cancel(edit self) {
  proved require @place == :yard

  @place = :cancelled
}

// A forecast mustn't know about a flaw that no X-ray has found yet.
pub fn Job.forget_hidden_flaw(edit self) {
  if @weld == :hidden_flaw { @weld = :sound }
}
