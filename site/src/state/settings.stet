// How the foreman likes the simulation to run.

pub table Speed | label: Str | hour_lasts: Duration | crane_pace: F64 {
  steady        | "1×"       | 600ms                | 1.0
  brisk         | "3×"       | 200ms                | 2.0
  racing        | "10×"      | 60ms                 | 6.0
}

pub var speed = Speed.steady
pub var has_driver = true

pub fn set_speed(chosen: Speed) { @speed = chosen }

pub fn set_driver(is_on: Bool) { @has_driver = is_on }
