// Plays lifts back one after another, so that the picture catches up with the shop.
import ../rules/shop { Lift, Shop }
import ../scene/camera { Point }
import ../scene/flight { Flight }
import ./settings

pub var flights: List<Flight> = []
var seconds_played = 0.0
var resting_hook = Point { x: 10.5, y: 9.0 }

pub live is_moving = not @flights.is_empty()
pub live frame = @flights.first()?.frame_at(@seconds_played)
pub live hook = @frame?.hook else @resting_hook

// Queues lifts to be played. `shop` is as it was before them.
pub fn play_back(take shop: Shop, lifts: [Lift]) {
  for lift in lifts {
    @flights.push(Flight(shop, lift, @flights.last()?.end().hook else @resting_hook))
    _ = shop.lift(lift)
  }

  if Window.matches_media("(prefers-reduced-motion: reduce)") { skip_to_end() }
}

pub fn skip_to_end() {
  while not @flights.is_empty() { finish_flight() }
}

fn finish_flight() {
  @resting_hook = @flights.remove(0).end().hook
  @seconds_played = 0.0
}

task play {
  run while @is_moving

  var last_frame = await Window.next_frame()
  loop {
    now = await Window.next_frame()

    // A hidden tab gets no frames, so limit the gap.
    @seconds_played += (now - last_frame).clamp(0.0, 250.0) / 1000.0 * settings.speed.crane_pace
    last_frame = now
    if @flights.first() is some(flight) and @seconds_played >= flight.seconds() { finish_flight() }
  }
}
