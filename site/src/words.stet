// How the page names things.
import ./rules/briefing { Upset }
import ./rules/calendar
import ./rules/geometry { Patch }
import ./rules/hall { Bay }
import ./rules/job { Job }
import ./rules/placement { Refusal }
import ./rules/quoting { Harm }
import ./rules/shop { Lift, Limit, last_number, most_open_orders }
import ./rules/warnings { Trapped }

// The number that's painted on a tank.
pub fn tag(id: Int) -> Text { "T{id + 1}" }

pub fn days(count: Int) -> Text { count.with_noun("day", "days") }

pub fn ship_date(day: Int?) -> Text { day.map(calendar.date) else "No date" }

expect ship_date(1) == "Tue 12 Jan" and ship_date(none) == "No date"

// Such as "T1, T2 and T5".
pub fn tags(ids: [Int]) -> Text {
  var names = ids.map(tag)
  last = names.pop() else return ""
  if names.is_empty() { last } else { "{names.join(", ")} and {last}" }
}

pub fn lift(trip: Lift, job: Job) -> Text {
  goal = if trip.ships { "the truck" } else { place(trip.end().square(job.order.diameter)) }
  "Lift {tag(trip.id)} to {goal}, {trip.meters()} m"
}

pub fn refusal(reason: Refusal, id: Int, job: Job) -> Text {
  headroom = hall.hook_height - job.height()
  match reason {
    :already_there => "{tag(id)} is there already."
    :outside => "A tank leaves only when it's finished, and only by the door."
    :no_room => "There's no room for {tag(id)} there."
    :no_route => "{tag(id)} has no route there. It can't pass over anything above {headroom} m."
  }
}

fn place(patch: Patch) -> Text {
  if hall.bay_around(patch) is some(bay) { return "the {bay.label}" }
  if hall.is_at_door(patch) { return "the doorway" }
  if hall.aisle.overlaps(patch) { "the aisle" } else { "the floor between bays" }
}

pub fn warning_lines(warning: Trapped) -> List<Text> { trapped_lines("This shuts in", warning) }

pub fn still_trapped_lines(still_trapped: Trapped) -> List<Text> {
  trapped_lines("Still no way out for", still_trapped)
}

fn trapped_lines(phrase: Str, trapped: Trapped) -> List<Text> {
  var lines = List<Text>()
  if not trapped.now.is_empty() { lines.push("{phrase} {tags(trapped.now)}.") }
  if not trapped.later.is_empty() {
    lines.push("Once the welding is done, {phrase.lower_ascii()} {tags(trapped.later)}.")
  }

  lines
}

expect warning_lines(Trapped { now: [0, 1, 4], later: [2] })
  == ["This shuts in T1, T2 and T5.", "Once the welding is done, this shuts in T3."]

pub fn upset_lines(upset: Upset, id: Int) -> List<Text> {
  var lines = List<Text>()
  if upset.ends_parking { lines.push("This ends {tag(id)}'s parking.") }
  if upset.takes_from_crew { lines.push("This takes {tag(id)} from its crew.") }
  lines
}

expect upset_lines(Upset { ends_parking: true, takes_from_crew: true }, 2)
  == ["This ends T3's parking.", "This takes T3 from its crew."]

// `above` is the order that a new one would go just above, if there is one.
pub fn place_in_book(above: Int?) -> Text {
  if above is some(id) { "Just above {tag(id)}" } else { "Last in the book" }
}

pub fn harm(done: Harm) -> Text {
  now = if done.days_late_now == 0 { "on time" } else { "{days(done.days_late_now)} late" }
  "{tag(done.id)}: {now} now, then {days(done.days_late_then)} late"
}

expect harm(Harm { id: 11, days_late_now: 0, days_late_then: 1 })
  == "T12: on time now, then 1 day late"

pub fn limit(reached: Limit) -> Text {
  match reached {
    :numbers => "Order numbers stop at T{last_number}, so the shop can take no more."
    :open_orders => "{most_open_orders} orders are open, which is all that the shop can take. Ship or cancel one first."
  }
}
