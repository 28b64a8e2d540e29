import test_tabs { css, open_tab, role }
import ../helpers { corners, enter, preset_shown, says, sheet_shown }
import ../rules/market { Story }

with test_tabs

test "a threshold changes the sheet and the chart together, by typing or by its slider" {
  tab = open_tab("/")
  tab.type("Threshold for Birch Trading", "4.5m")
  expect says(tab, "The threshold for Birch Trading is $3,000,000.")
  tab.press("enter")
  expect tab.value("Threshold for Birch Trading") == "$4,500,000"
  expect says(tab, "The threshold for Birch Trading is $4,500,000.")
  expect corners(tab, "[data-firm=theirs] .threshold")[148..150] == [(148, 4500), (149, 500)]

  tab.type("Threshold for Alder Capital, slider", "3")
  expect says(tab, "The threshold for Alder Capital is $750,000.")
  expect corners(tab, "[data-firm=ours] .threshold").all(corner => corner.1 == -750)
}

test "switching thresholds off takes them out of the downgrade clause and the chart too" {
  tab = open_tab("/")
  tab.click("Allow a threshold")
  expect not says(tab, "threshold") and tab.count(css(".threshold, .key-threshold")) == 0
  tab.click("Allow a threshold")
  expect says(tab, "Its threshold falls to $500,000.") and tab.count(css(".threshold")) == 2
}

test "the calls that are drawn fall on the chosen weekday, and follow the minimum and rounding" {
  tab = open_tab("/")
  tab.type("Valued", "every Tuesday")
  tab.type("Minimum amount", "600k")
  tab.type("Rounding step", "300k")
  tab.type("Way of rounding", "Always down")
  expect says(tab, "valued every Tuesday.") and says(tab, "The minimum transfer is $600,000.")
  expect says(tab, "both rounded down to a multiple of $300,000.")

  // The first call is on the first Tuesday when $3m and the minimum are owed.
  quotes = Story.storm.market().quotes
  var first = 1
  while quotes[first].exposure < 360_000_000 { first += 5 }
  deliveries = corners(tab, "[data-firm=theirs] .deliveries")
  expect deliveries[0] == (first, (quotes[first].exposure - 300_000_000) / 30_000_000 * 300)
  for (day, size) in deliveries + corners(tab, "[data-firm=theirs] .returns") {
    expect (day % 5 == 1 or day >= 149) and size.abs() >= 600 and size % 300 == 0
  }
}

test "under one-way terms, your firm is never called" {
  tab = open_tab("/")
  expect not corners(tab, "[data-firm=ours] .deliveries").is_empty()
  tab.click("Both firms give collateral")
  expect says(tab, "Alder Capital gives none.")
    and not tab.is_visible("Threshold for Alder Capital")
  expect corners(tab, "[data-firm=ours] .deliveries").is_empty()
}

test "a discount is written in the sheet, and brings in more of the asset" {
  tab = open_tab("/")
  for asset in ["Government bonds", "Corporate bonds"] { tab.click(asset) }
  expect not says(tab, "bonds") and tab.is_disabled("Cash")
  expect tab.is_visible("At least one asset has to be acceptable.")

  (day, size) = corners(tab, "[data-firm=theirs] .deliveries")[0]
  expect corners(tab, "[data-firm=theirs] .cover")[day].1 == size
  enter(tab, "Discount on cash", "75")
  expect says(tab, "at a discount of 75%, and will count for 25% of market value.")
  expect corners(tab, "[data-firm=theirs] .cover")[day].1 == 4 * size
}

test "a measure that rests on a switched-off option is left out, and the form says why" {
  tab = open_tab("/")
  for label in ["No minimum transfer", "Deliver only cash"] { tab.click(label) }
  expect says(tab, "The minimum transfer no longer applies.") and says(tab, "have to be in cash")
  for label in ["Minimum transfer", "Cash"] { tab.click(label) }
  expect not says(tab, "minimum") and not says(tab, "cash")
  expect tab.texts(css(".note")) == [
    "Left out, since there's no minimum to drop.",
    "Left out, since it needs both cash and another asset to be acceptable.",
  ]
}

test "a downgrade can't raise the threshold" {
  tab = open_tab("/")
  enter(tab, "Threshold after a downgrade", "9m")
  expect not says(tab, "falls to") and tab.count(css(".note")) == 1
  expect corners(tab, "[data-firm=theirs] .threshold").all(corner => corner.1 == 3000)
}

test "a preset replaces the terms, and keeps the firms' names" {
  tab = open_tab("/")
  tab.type("Counterparty", "Oak & Sons")
  tab.click("Relaxed")
  expect says(tab, "The threshold for Oak & Sons is $4,000,000.") and not says(tab, "downgrade")
  expect preset_shown(tab) == ["Relaxed"]
  tab.click("Round transfers")
  expect preset_shown(tab).is_empty()
}

test "rounding to the nearest is worded and drawn with the same step" {
  tab = open_tab("/")
  tab.type("Way of rounding", "To the nearest")
  expect says(tab, "rounded to the nearest multiple of $50,000, and a half goes up.")

  // On that day, the counterparty is short by $556,881.89.
  expect corners(tab, "[data-firm=theirs] .deliveries")[0] == (17, 550)
}

test "each field shows its own figure, and puts it in its own clause" {
  tab = open_tab("/")
  for label in ["Listed shares", "Cap each delivery"] { tab.click(label) }
  entered = [
    ("Threshold for Birch Trading", "$7,000,000.01", "The threshold for Birch Trading is"),
    ("Threshold for Alder Capital", "$6,000,000.02", "The threshold for Alder Capital is"),
    ("Threshold after a downgrade", "$5,000,000.03", "Its threshold falls to"),
    ("Minimum amount", "$400,000.04", "The minimum transfer is"),
    ("Rounding step", "$0.01", "to a multiple of"),
    ("Cap amount", "$800,000.05", "The cap on each delivery is"),
    ("Discount on cash", "0.01%", "Cash may be given at a discount of"),
    ("Discount on government bonds", "3.5%", "Government bonds may be given at a discount of"),
    ("Discount on corporate bonds", "12.34%", "Corporate bonds may be given at a discount of"),
    ("Discount on listed shares", "99%", "Listed shares may be given at a discount of"),
  ]

  for (label, figure, _) in entered { enter(tab, label, figure) }

  for (label, figure, words) in entered {
    expect tab.value(label) == figure and says(tab, "{words} {figure}")
  }
}

test "each switch takes away its own clause, and brings it back" {
  tab = open_tab("/")
  for label in [
    "Listed shares",
    "No minimum transfer",
    "Deliver only cash",
    "Allow time to settle",
    "Cap each delivery",
  ] {
    tab.click(label)
  }

  whole_sheet = sheet_shown(tab)
  switches = [
    ("Both firms give collateral", "Each firm gives"),
    ("Allow a threshold", "The threshold for"),
    ("Minimum transfer", "The minimum transfer is"),
    ("Round transfers", "a multiple of"),
    ("Cap each delivery", "The cap on each delivery"),
    ("Cash", "Cash may be given"),
    ("Government bonds", "Government bonds may be given"),
    ("Corporate bonds", "Corporate bonds may be given"),
    ("Listed shares", "Listed shares may be given"),
    ("Allow time to settle", "will settle"),
    ("Tighten its terms", "below investment grade"),
    ("Lower threshold", "Its threshold falls"),
    ("No minimum transfer", "no longer applies"),
    ("Value every day", "every business day"),
    ("Deliver only cash", "have to be in cash"),
  ]

  expect tab.count(role(:switch)) == switches.size
  for (label, words) in switches {
    expect tab.is_checked(label) and says(tab, words)
    tab.click(label)
    expect not tab.is_checked(label) and not says(tab, words)
    tab.click(label)
    expect sheet_shown(tab) == whole_sheet
  }
}

test "each schedule and each way of rounding is worded as it's labeled" {
  tab = open_tab("/")
  for days in ["business day", "Monday", "Tuesday", "Wednesday", "Thursday", "Friday"] {
    tab.type("Valued", "every {days}")
    expect says(tab, "The trades and the collateral are valued every {days}.")
  }

  for (label, option, words) in [
    ("Valued", "at each month's end", "on the last business day of each month"),
    ("Way of rounding", "Always down", "both rounded down"),
    ("Way of rounding", "To the nearest", "rounded to the nearest"),
    ("Way of rounding", "Deliveries up, returns down", "Deliveries are rounded up"),
  ] {
    tab.type(label, option)
    expect says(tab, words)
  }
}

test "the sheet says what a discount is taken from, and where odd cents go, only if it has to" {
  tab = open_tab("/")
  expect says(tab, "taken from all that is held") and says(tab, "odd cents")
  for asset in ["Government bonds", "Corporate bonds"] { tab.click(asset) }
  sharing = ["odd cents", "shared", "proportion"]
  expect not says(tab, "discount") and not sharing.any(words => says(tab, words))

  enter(tab, "Discount on cash", "1")
  expect says(tab, "taken from all that is held") and not sharing.any(words => says(tab, words))

  // Any multiple of $10,000 divides between two assets, but a return can still leave a fraction.
  tab.click("Strict")
  expect not says(tab, "odd cents") and says(tab, "A return is worked out asset by asset")
  tab.click("Round transfers")
  expect says(tab, "odd cents")
}
