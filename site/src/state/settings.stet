// How the foreman likes the simulation to run.
import storage

pub table Speed | label: Str | hour_lasts: Duration | crane_pace: F64 {
  steady        | "1×"       | 600ms                | 1.0
  brisk         | "3×"       | 200ms                | 2.0
  racing        | "10×"      | 60ms                 | 6.0
}

pub var speed = Speed.steady

// This is saved apart from the shop, so that Undo, Redo and Start over leave it alone.
live driver_switch = storage.slot("driver", true)
pub live has_driver = @driver_switch.value

pub fn set_speed(chosen: Speed) { @speed = chosen }

pub fn set_driver(is_on: Bool) { @driver_switch.set(is_on) }
