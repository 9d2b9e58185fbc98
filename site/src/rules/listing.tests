import ./samples { at, job_at, order_of }
import ./shop { Lift }

test "beyond twenty rows, the orders that shipped first drop out, wherever they are in the book" {
  var shop = Shop(List.filled(20, job_at(:finished)))
  for id in [7, 2, 19, 0] {
    expect shop.lift(Lift { id, route: [at(27, 7)], ships: true })
    shop.work_an_hour()
  }

  expect rows(shop) == shop.priority
  for _ in 0..3 { shop.take_order(order_of(2, 3), 1) }

  expect rows(shop) == shop.priority.filter(id => id is not 7 | 2 | 19)
  expect shop.cancel_order(21)
  expect rows(shop) == shop.priority.filter(id => id is not 7 | 2) and rows(shop).size == 20
}
