import test_tabs { css, open_tab }

with test_tabs

// These answers were worked out apart from this code, in exact fractions.
test "the scores add up both firms' years" {
  tab = open_tab("/")
  expect tab.texts(css(".scores div")) == [
    "Most uncovered $4.29m on 12 Jul",
    "Average uncovered $1.33m each business day",
    "Collateral tied up $4.27m on an average day",
    "Calls 81 37 deliveries, 44 returns",
  ]

  tab.click("Tighten its terms")
  expect tab.texts(css(".score")) == ["$4.64m", "$2.41m", "$3.19m", "34"]
}

test "with no threshold or minimum, daily calls leave nothing uncovered" {
  tab = open_tab("/")
  for label in ["Strict", "Minimum transfer"] { tab.click(label) }
  expect tab.texts(css("[data-score=worst] dd")) == ["$0", "covered all year"]
}
