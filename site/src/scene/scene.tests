import test_tabs { css, open_tab }
import ./camera { Point }

with test_tabs

test "each tank is drawn where it stands, with a seam between each two meters of shell" {
  tab = open_tab("/")
  expect tab.count(css(".tank")) == 12 and tab.count(css(".cradle")) == 7
  expect tab.attribute(css("[data-tank=T1]"), "transform")
    == Point { x: 26.0, y: 2.0 }.pixel().translation()
  expect ["T1", "T6", "T7", "T8"].map(tag => tab.count(css("[data-tank={tag}] .seam")))
    == [6, 3, 1, 0]
  expect tab.texts(css(".tag .height")) == ["7 m", "6 m", "6 m", "5 m", "6 m", "4 m", "2 m"]
}
