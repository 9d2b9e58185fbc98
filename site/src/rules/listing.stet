// Which of the book's orders get a row on the page.
import ./job { Job }
import ./shop { Shop }

const most_rows = 20

// The book in its order, without the orders that shipped longest ago if it's too long.
pub fn rows(shop: Shop) -> List<Int> {
  claim every id in shop.priority { result.has(id) or shop.jobs[id].is_shipped() }
  claim every id in result { shop.priority.has(id) }
  claim if shop.priority.size <= 20 { result == shop.priority }

  if shop.priority.size <= most_rows { return copy shop.priority }
  var dropped = shop.priority.filter(id => shop.jobs[id].is_shipped())
  dropped.sort_by(id => (shipped_at(shop.jobs[id]), id))
  dropped.truncate(shop.priority.size - most_rows)
  shop.priority.filter(id => not dropped.has(id))
}

fn shipped_at(job: Job) -> Int {
  :shipped(hour) = job.place else panic("it has shipped")
  hour
}
