// Makes time pass.
import ./crane
import ./session

pub table Speed | label: Str | hour_lasts: Duration | crane_pace: F64 {
  steady        | "1×"       | 600ms                | 1.0
  brisk         | "3×"       | 200ms                | 2.0
  racing        | "10×"      | 60ms                 | 6.0
}

pub var speed = Speed.steady
pub var is_running = false

pub fn set_speed(chosen: Speed) { @speed = chosen }

pub fn toggle() { @is_running = not @is_running and not session.shop.is_done() }

pub fn stop() { @is_running = false }

// The clock waits for the crane, or the picture would fall further and further behind.
task tick {
  run while @is_running and not crane.is_moving

  loop {
    await sleep(@speed.hour_lasts)
    session.pass_hour()
  }
}
