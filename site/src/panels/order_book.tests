import test_tabs { css, open_tab }
import ../rules/exit { Exit }
import ../rules/forecast { Outlook }
import ../state/findings { Findings }
import ../steps { order_line, pass_hours, raise, select }

with test_tabs

test "the trapped order, promised for Tuesday, waits out its blockers' week" {
  tab = open_tab("/")
  expect order_line(tab, "T1") == ["Trapped", "Mon 18 Jan", "4 days late"]
  expect tab.texts(css(".order .status"))[..8]
    == ["Trapped", "Parked", "Trapped", "Trapped", "Trapped", "In work", "In work", "In the yard"]
  expect tab.count(css(".order .lateness", text: "On time")) == 3
  expect tab.texts(css(".score")) == ["3 of 12 on time"]
}

test "an order that's put first waits for nobody" {
  tab = open_tab("/")
  expect order_line(tab, "T11") == ["In the yard", "Fri 5 Feb", "6 days late"]
  raise(tab, "T11", 10)
  expect tab.texts(css(".order b"))[..3] == ["T11", "T1", "T2"]

  // It needs 6 + 18 + 6 + 8 + 10 hours, which is six whole days.
  expect order_line(tab, "T11") == ["In the yard", "Tue 19 Jan", "On time"]
  expect tab.texts(css("[data-order=T11] .shift")) == ["−13d"]
}

test "the timeline, which is 200 hours long, shows the work that's left and the promise" {
  tab = open_tab("/")
  pass_hours(tab, 4)

  // T5 is welded until hour 14, and promised by the end of its twelfth day.
  expect tab.attribute(css("[data-order=T5] .tone-welding"), "style") == "left: 2%; width: 5%;"
  expect tab.attribute(css("[data-order=T5] .promise"), "style") == "left: 48%;"
}

test "dates slip while the driver is off and a tank waits for him" {
  tab = open_tab("/")
  raise(tab, "T11", 10)
  tab.click("Crane driver")
  pass_hours(tab, 8)
  expect order_line(tab, "T11") == ["In the yard", "Wed 20 Jan", "On time"]
}

// No floor is known on which the driver gives up, so this takes one order's date away.
type Undated { id: Int }

Undated is Findings {
  fn outlooks(self, found: [Outlook]) -> List<Outlook> {
    var outlooks = found.list()
    outlooks[@id].ships_at = none
    outlooks
  }

  fn way_out(self, found: Exit) -> Exit { found }
}

test "an order with no date is stuck, and isn't counted as on time"
    with Findings = Undated { id: 4 } {
  tab = open_tab("/")

  // T5 is otherwise one of the three that are on time.
  expect order_line(tab, "T5") == ["Trapped", "No date", "Stuck"]
  expect tab.texts(css(".score")) == ["2 of 12 on time"]
  select(tab, "T5")
  expect tab.texts(css(".job-card dd"))[1..] == ["No date", "Stuck"]
  expect tab.count(css(".lateness.danger", text: "Stuck")) == 2
}
