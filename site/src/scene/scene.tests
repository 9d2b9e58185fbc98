import json
import test_tabs { css, open_blank_tab, open_tab }
import ../rules/samples { at, job_at, shop_of }
import ./camera { Point }

with test_tabs

test "each tank is drawn where it stands, with a seam between each two meters of shell" {
  tab = open_tab("/")
  expect tab.count(css(".tank")) == 12 and tab.count(css(".cradle")) == 7
  expect tab.attribute(css("[data-tank=T1]"), "transform")
    == Point { x: 26.0, y: 2.0 }.pixel().translation()
  expect ["T1", "T6", "T7", "T8"].map(tag => tab.count(css("[data-tank={tag}] .seam")))
    == [6, 3, 1, 0]
  expect tab.texts(css(".tag .height")) == ["7 m", "6 m", "6 m", "5 m", "6 m", "4 m", "2 m"]
}

test "halfway through its water test, a 5 m tank is drawn with 2.5 m of water" {
  var shop = shop_of([(job_at(:water_test, height: 5), at(27, 0))])
  for _ in 0..5 { shop.work_an_hour() }

  tab = open_blank_tab()
  tab.store(:local, "shop", json.encode(shop))
  tab.visit("/")
  expect (tab.attribute(css(".water"), "d") else "").contains(" {-2.5 * camera.up}a")
}

test "a trapped tank's blocked route is drawn from it to the truck" {
  points = open_tab("/").attribute(css(".is-bad .route"), "points") else ""
  expect points.starts_with("26,2 ") and points.ends_with(" 28,8 33.6,8")
}
