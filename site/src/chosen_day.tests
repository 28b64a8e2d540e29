import test_tabs { BrowserTab, css, open_tab, wait }
import ./helpers { date_shown }

with test_tabs

fn expect_delivery(tab: BrowserTab, date: Str, sum: Str) {
  expect date_shown(tab) == date and tab.texts(css(".outcome")) == ["Birch Trading delivers {sum}."]
}

test "the day follows each year's downgrade until one is picked, and a reload starts afresh" {
  tab = open_tab("/")
  tab.click("Seesaw")
  expect_delivery(tab, "Thursday 3 June 2027", "$3,050,000")
  tab.click("Sudden shock")
  expect_delivery(tab, "Thursday 30 September 2027", "$4,350,000")

  tab.type("Day", "17")
  tab.click("Seesaw")
  expect_delivery(tab, "Wednesday 27 January 2027", "$650,000")

  tab.click("Pin to compare")
  tab.reload()
  expect tab.is_visible("Pin to compare") and tab.count(css(".pinned, .change")) == 0
  expect tab.texts(css(".year [aria-pressed=true]")) == ["Summer storm"]
  expect_delivery(tab, "Friday 30 July 2027", "$3,200,000")
}

test "the buttons step through both firms' calls, and stop at the ends" {
  tab = open_tab("/")
  tab.type("Day", "0")
  tab.click("Next call")
  expect date_shown(tab) == "Wednesday 27 January 2027" and tab.is_disabled("Previous call")
  tab.type("Day", "127")
  tab.click("Previous call")
  expect tab.texts(css(".outcome"))[0] == "Alder Capital gets back $950,000."
  tab.type("Day", "259")
  expect tab.is_disabled("Next call")
}

test "a replay runs to the year's end, unless it's stopped or a day is picked" {
  tab = open_tab("/")
  tab.click("Replay")
  wait(630ms)
  tab.click("Stop")
  wait(1s)
  expect date_shown(tab) == "Monday 18 January 2027"

  tab.click("Replay")
  tab.type("Day", "5")
  wait(1s)
  expect date_shown(tab) == "Monday 11 January 2027"

  tab.click("Replay")
  wait(20s)
  expect date_shown(tab) == "Friday 31 December 2027" and tab.is_visible("Replay")
}

test "dragging on the chart picks a day, even past its edge, until the button is let go" {
  tab = open_tab("/")
  surface = css(".surface")
  width = tab.bounding_box(surface).width
  tab.point_at(surface, width * 42.0 / 259.0, 50.0)
  tab.pointer_down()
  expect date_shown(tab) == "Wednesday 3 March 2027"
  tab.point_at(surface, -30.0, 50.0)
  tab.pointer_up()
  tab.point_at(surface, width / 2.0, 50.0)
  expect date_shown(tab) == "Monday 4 January 2027"
}
