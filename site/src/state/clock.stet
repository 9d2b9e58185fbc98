// Makes time pass, and stops it when there's something for the foreman to decide.
import widgets/toasts
import ../rules/driver
import ../rules/news { Kind, News }
import ../words
import ./crane
import ./ordering
import ./saves
import ./session
import ./settings

pub var is_running = false

pub fn toggle() { @is_running = not @is_running and not session.shop.is_done() }

pub fn stop() { @is_running = false }

// The clock waits for the crane, or the picture would fall further and further behind. It also
// waits for a placement, or a new order, so that what the foreman reads of it stays true.
task tick {
  run while @is_running and not crane.is_moving and session.aim is none and not ordering.is_open

  loop {
    await sleep(settings.speed.hour_lasts)
    if saves.may_write(tells_foreman: false) { pass_hour() }
  }
}

task halt_after_jump {
  restart on session.jumps

  stop()
  crane.skip_to_end()
}

// An hour that the foreman asks for is passed in the newest shop, whichever tab saved it.
pub fn step() {
  saves.catch_up()
  pass_hour()
}

fn pass_hour() {
  claim before session.advance(_, made, _) {
    made.is_empty() or (last driver.next_lifts returned chosen and chosen == made)
  }

  before = copy session.shop
  if before.is_done() { return }
  due = driver.next_lifts(before)
  lifts = if settings.has_driver { copy due } else { [] }
  next = driver.an_hour_on(before, lifts)
  happenings = news.between(before, next)

  // The forecast expects the driver's lifts, and doesn't expect pores.
  is_as_forecast = lifts == due and not happenings.any(it => it.kind == :pores_found)
  session.advance(next, lifts, is_as_forecast)
  crane.skip_to_end()
  crane.play_back(before, lifts)
  announce(happenings)
}

pub fn announce(happenings: [News]) {
  for happening in happenings {
    show_toast(happening)
    if needs_foreman(happening.kind, settings.has_driver) {
      stop()
      session.turn_to(happening.id)
    }
  }

  if session.shop.is_done() { stop() }
}

table needs_foreman(kind: Kind, has_driver: Bool) -> Bool {
  :pores_found or :finished_but_trapped | _     => true
  :stage_done or :leaked                | false => true
  _                                     | _     => false
}

fn show_toast(happening: News) {
  tag = words.tag(happening.id)
  customer = session.shop.jobs[happening.id].order.customer
  match happening.kind {
    :shipped => toasts.show("{tag} has left for {customer}.", kind: :success)
    :leaked => toasts.show("{tag} leaked in its water test, and needs a repair.", kind: :error)
    :pores_found => toasts.show("The X-ray shows pores in {tag}'s weld.", kind: :warning)
    :finished_but_trapped => toasts.show("{tag} is finished, but can't get out.", kind: :warning)
    :stage_done => {}
  }
}
