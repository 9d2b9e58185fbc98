import json
import test_tabs { css, open_tab, wait }
import ../rules/samples { at, full_book, job_at, shop_of }
import ../steps { open_saved, order_line, select }
import ./camera { Point }

with test_tabs

test "each tank is drawn where it stands, with a seam between each two meters of shell" {
  tab = open_tab("/")
  expect tab.count(css(".tank")) == 12 and tab.count(css(".cradle")) == 7
  expect tab.attribute(css("[data-tank=T1]"), "transform")
    == Point { x: 26.0, y: 2.0 }.pixel().translation()
  expect ["T1", "T6", "T7", "T8"].map(tag => tab.count(css("[data-tank={tag}] .seam")))
    == [6, 3, 1, 0]
  expect tab.texts(css(".tag .height")) == ["7 m", "6 m", "6 m", "5 m", "6 m", "4 m", "2 m"]
}

test "halfway through its water test, a 5 m tank is drawn with 2.5 m of water" {
  var shop = shop_of([(job_at(:water_test, height: 5), at(27, 0))])
  for _ in 0..5 { shop.work_an_hour() }

  tab = open_saved(json.encode(shop))
  expect (tab.attribute(css(".water"), "d") else "").contains(" {-2.5 * camera.up}a")
}

test "a trapped tank's blocked route is drawn from it to the truck" {
  points = open_tab("/").attribute(css(".is-bad .route"), "points") else ""
  expect points.starts_with("26,2 ") and points.ends_with(" 28,8 33.6,8")
}

test "the yard draws its six most urgent orders, and counts the rest" {
  expect open_tab("/").count(css(".more")) == 0
  tab = open_saved(json.encode(full_book()))
  expect tab.texts(css(".tag-name"))[7..] == ["T8", "T9", "T10", "T11", "T12", "T13"]
  expect tab.texts(css(".more")) == ["+7 more"] and tab.count(css(".tank")) == 13
  select(tab, "T20")
  tab.click("Put it first")
  expect tab.texts(css(".tag-name"))[7..] == ["T8", "T9", "T10", "T11", "T12", "T20"]
}

test "an order that has no stack can be given a place, and is lifted to it" {
  tab = open_saved(json.encode(full_book()))
  tab.set_frame_rate(4)
  select(tab, "T19")
  tab.click("Suggest a place")
  tab.click("Lift it")
  expect tab.count(css("[data-tank=T19]")) == 1 and tab.texts(css(".more")) == ["+6 more"]
  wait(10s)
  expect tab.count(css("[data-cradle=T19]")) == 1 and order_line(tab, "T19")[0] == "Needs a crew"
}
