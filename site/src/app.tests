import test_tabs { css, open_tab }
import ./helpers { enter, preset_shown, steps_shown, taken_away }

with test_tabs

test "the example in README.md runs as shown" {
  tab = open_tab("/")
  scores = css(":is([data-score=worst], [data-score=calls]) .score")
  expect preset_shown(tab) == ["Balanced"] and tab.texts(scores) == ["$4.29m", "81"]
  enter(tab, "Threshold for Birch Trading", "2.5m")
  expect tab.texts(scores) == ["$3.77m", "83"]

  for label in ["All calls", "27 Jan"] { tab.click(label) }
  expect tab.texts(css(".outcome")) == ["Birch Trading delivers $1,100,000."]
  expect steps_shown(tab) == [
    "Birch Trading owes $3,556,881.89",
    "Less its threshold that day $2,500,000.00",
    "Collateral needed $1,056,881.89",
    "Less what its collateral counts for $0.00",
    "Short by $1,056,881.89",
    "Reaches the minimum of $250,000.00",
    "Rounded up to a multiple of $50,000 $1,100,000.00",
    "Delivered $1,100,000.00",
    "Its collateral then counts for $1,100,000.00",
    "Left uncovered $2,417,514.83",
  ]

  (copied, downloaded) = taken_away(tab)
  expect copied == downloaded and copied.contains("would sell for $1,139,367.06.")
  expect copied.contains("1.4 The threshold for Birch Trading is $2,500,000.")
}

test "the page fits a phone, even with long names and the largest sums" {
  tab = open_tab("/")
  tab.resize(360, 740)
  tab.type("Counterparty", "Kapitalverwaltungsgesellschaft".repeat(3))
  tab.type("Rounding step", "1000m")
  tab.type("Discount on cash", "99")
  for label in ["Pin to compare", "All calls", "Relaxed", "Changes"] {
    tab.click(label)
    expect not tab.overflows_horizontally(css("html"))
  }
}

test "on a phone, a small chart stays in view while the terms are changed" {
  tab = open_tab("/")
  tab.resize(360, 740)
  tab.click("Tighten its terms")
  expect tab.bounding_box(css(".thumbnail")).y == 0.0
}

test "no run of clicks and typing breaks the page" {
  set_time_limit(120s)
  open_tab("/").run_random_steps(60)
}
