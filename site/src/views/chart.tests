import test_tabs { css, open_tab }
import ../helpers { corners }
import ../rules/market { Story }

with test_tabs

test "each year draws its own debt, and shades what the collateral doesn't reach" {
  tab = open_tab("/")
  for story in Story.all {
    tab.click(story.label)
    debt = corners(tab, ".debt")
    expect debt.map(corner => corner.1)
      == story.market().quotes.map(quote => quote.exposure / 100_000)

    for (firm, sign) in [("theirs", 1), ("ours", -1)] {
      cover = corners(tab, "[data-firm={firm}] .cover")
      shade = corners(tab, "[data-firm={firm}] .uncovered")
      for day in 0..260 {
        owed = max(0, sign * debt[day].1)
        expect shade[day] == (day, sign * owed)
        expect shade[519 - day] == (day, sign * min(owed, sign * cover[day].1))
      }
    }
  }
}

test "the labels line up with the drawing" {
  tab = open_tab("/")
  expect tab.texts(css(".levels .tick")) == ["$15m", "$10m", "$5m", "$0", "$5m"]
  expect tab.attribute(css(".levels svg"), "viewBox") == "0 -15000 259 20000"
  expect tab.attribute(css(".levels .zero"), "style") == "top: 75%;"
  expect tab.texts(css(".owes[data-firm=theirs]")) == ["Birch Trading owes"]
  expect tab.count(css(".months span")) == 12 and tab.is_visible("Downgraded 30 Jul")
}

test "the cursor stands on the chosen day" {
  tab = open_tab("/")
  expect tab.attribute(css(".cursor"), "style") == tab.attribute(css(".downgrade"), "style")
  tab.type("Day", "259")
  expect tab.attribute(css(".cursor"), "style") == "left: 100%;"
}

test "deliveries point up and returns down, on the scale that's labeled" {
  tab = open_tab("/")
  expect corners(tab, "[data-firm=ours] .deliveries") == [(82, 1600), (87, 850)]
  expect corners(tab, "[data-firm=ours] .returns") == [(92, -1500), (97, -950)]
  expect tab.texts(css(".calls .tick")) == ["$4m", "Calls", "$4m"]
  expect tab.attribute(css(".calls svg"), "viewBox") == "0 -4000 259 8000"
}
