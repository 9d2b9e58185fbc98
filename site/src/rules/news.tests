import ./job { Job }
import ./samples { at, job_at, order_of, shop_of }

fn news_of_a_week(take shop: Shop) -> List<Kind> {
  var kinds = List<Kind>()
  for _ in 0..40 {
    before = copy shop
    shop.work_an_hour()
    kinds += between(before, shop).map(news => news.kind)
  }

  kinds
}

test "a water test ends in one piece of news" {
  tested = (job_at(:water_test), at(27, 0))
  expect news_of_a_week(shop_of([tested])) == [:stage_done]
  expect news_of_a_week(shop_of([tested, (job_at(:polishing), at(27, 7))]))
    == [:finished_but_trapped]
  expect news_of_a_week(shop_of([(Job(order_of(3, 6), :hidden_flaw, 52), at(27, 0))])) == [:leaked]
}
