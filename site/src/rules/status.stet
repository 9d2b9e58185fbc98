// What each job is doing, or why it isn't doing anything.
import ./shop { Shop }
import ./traps

pub table Status | label: Str {
  shipped        | "Shipped"
  cancelled      | "Cancelled"
  in_yard        | "In the yard"
  trapped        | "Trapped"
  working        | "In work"
  parked         | "Parked"
  needs_crew     | "Needs a crew"
  needs_lift     | "Needs a lift"
}

pub fn of(shop: Shop, id: Int) -> Status {
  claim (result == :trapped) == traps.has_no_way_out(shop.floor(), id)

  job = shop.jobs[id]
  if traps.is_trapped(shop.floor(), id) { return :trapped }
  if job.is_shipped() { return :shipped }
  if job.is_cancelled() { return :cancelled }
  if job.place == :yard { return :in_yard }
  if shop.staffed().has(id) { return :working }
  if shop.is_parked(id) { return :parked }
  if job.is_in_its_bay() { :needs_crew } else { :needs_lift }
}
