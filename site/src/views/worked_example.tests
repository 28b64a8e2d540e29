import test_tabs { BrowserTab, css, open_tab }
import ../helpers { date_shown, enter, link_to, steps_shown, taken_away }
import ../rules/assets { max_discount }
import ../rules/money { max_amount }
import ../rules/presets { Preset }

with test_tabs

// The figures in these two tests were worked out apart from this code, in exact fractions.
test "the page opens on the working for the downgrade" {
  tab = open_tab("/")
  expect date_shown(tab) == "Friday 30 July 2027"
  expect tab.texts(css(".outcome")) == ["Birch Trading delivers $3,200,000."]
  expect steps_shown(tab) == [
    "Birch Trading owes $7,497,997.31",
    "Less its threshold that day $500,000.00",
    "Collateral needed $6,997,997.31",
    "Less what its collateral counts for $3,815,762.16",
    "Short by $3,182,235.15",
    "Reaches the minimum of $250,000.00",
    "Rounded up to a multiple of $50,000 $3,200,000.00",
    "Delivered $3,200,000.00",
    "Its collateral then counts for $7,015,762.16",
    "Left uncovered $232,390.15",
  ]

  expect tab.texts(css(".example :is(tr, small)")) == [
    "Market value Counts for",
    "Cash $1,282,815.97 $1,282,815.97",
    "Government bonds less 2% $1,302,314.23 $1,276,267.94",
    "Corporate bonds less 8% $1,365,954.63 $1,256,678.25",
    "Market value Counts for",
    "Cash $1,066,666.66 $1,066,666.66",
    "Government bonds $1,088,435.38 $1,066,666.67",
    "held before $1,302,314.23 $1,276,267.94",
    "held after $2,390,749.61 $2,342,934.61",
    "Corporate bonds $1,159,420.29 $1,066,666.67",
    "held before $1,365,954.63 $1,256,678.25",
    "held after $2,525,374.92 $2,323,344.92",
    "Market value Counts for",
    "Cash $2,349,482.63 $2,349,482.63",
    "Government bonds less 2% $2,390,749.61 $2,342,934.61",
    "Corporate bonds less 8% $2,525,374.92 $2,323,344.92",
    "The collateral held would sell for $7,265,607.16.",
  ]
}

test "a return is worked through, and follows a change of terms" {
  tab = open_tab("/")
  tab.type("Day", "42")
  steps = tab.texts(css(".example li"))
  expect steps[4] == "Over by $768,263.88"
  expect steps[6] == "Rounded down to a multiple of $50,000 $750,000.00"
  expect steps[7].starts_with("Returned $750,000.00 Market value Counts for Cash $249,913.48")
  tab.type("Valued", "every Friday")
  expect tab.texts(css(".outcome"))
    == ["Nothing moves for Birch Trading, since valuations are every Friday."]
}

test "one cent on the minimum decides whether a call is made" {
  tab = open_tab("/")
  tab.type("Day", "17")
  tab.type("Minimum amount", "556,881.89")
  tab.click("Round transfers")
  expect tab.texts(css(".outcome")) == ["Birch Trading delivers $556,881.89."]

  enter(tab, "Minimum amount", "556,881.90")
  expect tab.texts(css(".example li"))[4..] == [
    "Short by $556,881.89",
    "Under the minimum of $556,881.90",
    "Transferred $0.00",
    "Left uncovered $3,556,881.89 No collateral is held.",
  ]
}

test "collateral that's left over at the year's end is pointed out last" {
  tab = open_tab("/")
  for label in ["Relaxed", "Seesaw"] { tab.click(label) }
  tab.type("Day", "259")
  expect date_shown(tab) == "Friday 31 December 2027"
  expect tab.texts(css(".score")) == ["$8.46m", "$3.24m", "$542k", "5"]
  expect tab.texts(css("[data-score=calls] .detail")) == ["3 deliveries, 2 returns"]
  expect tab.texts(css(".example > :last-child")) == [
    "Nothing moves for Alder Capital, since the difference is under the minimum. It owes nothing, but $18,588.43 of its collateral is still held.",
  ]
}

// The page, the copy, the download and the printout each have to have these sums, in this order.
fn expect_sums_everywhere(tab: BrowserTab, sums: [Str]) {
  (copied, downloaded) = taken_away(tab)
  var texts = tab.texts(css(".example")) + [downloaded, copied]
  tab.set_printing(true)
  texts += tab.texts(css(".example"))
  expect texts.size == 4
  for text in texts {
    var rest = text[..]
    for sum in sums {
      expect rest.contains(sum)
      rest = rest.cut_text(sum).1 else ""
    }
  }
}

test "a delivery shows what's then held, so that each part is a difference" {
  expect_sums_everywhere(open_tab("/"), [
    "$3,200,000.00", "$1,159,420.29", "$1,066,666.67", "$1,256,678.25", "$2,323,344.92",
    "$2,349,482.63", "$2,390,749.61", "$2,342,934.61", "$2,525,374.92", "$2,323,344.92",
  ])
}

test "a return shows what's then held, so that each part is a difference" {
  tab = open_tab("/")
  tab.type("Day", "37")
  expect date_shown(tab) == "Wednesday 24 February 2027"
  expect tab.texts(css("[data-role=transfer] tr"))[5..] == [
    "Corporate bonds $126,294.29 $116,190.75",
    "held before $1,133,342.34 $1,042,674.95",
    "held after $1,007,048.05 $926,484.20",
  ]

  expect_sums_everywhere(tab, [
    "$1,133,342.34", "$1,042,674.95", "$350,000.00", "$117,007.01", "$116,802.24", "$116,190.75",
    "$1,007,048.05", "$926,484.20",
  ])
}

// No cell is cut off or runs into another, and each table's sums line up in two columns.
fn expect_columns_fit(tab: BrowserTab) {
  example = tab.bounding_box(css(".example"))
  expect not tab.overflows_horizontally(css("html, .example :is(li, table, th, td)"))
  for column in [2, 3] {
    ends = tab.bounding_boxes(css(".example tr > :nth-child({column})")).map(it => it.x + it.width)
    expect ends.size >= 4 and ends.all(end => end <= example.x + example.width)
    if column == 3 { expect ends.all(end => (end - ends[0]).abs() < 1.0) }
  }

  firsts = tab.bounding_boxes(css(".example tr > :nth-child(2)"))
  for at, second in tab.bounding_boxes(css(".example tr > :nth-child(3)")) {
    expect firsts[at].y == second.y and firsts[at].x + firsts[at].width < second.x
  }
}

test "the lines for assets stay in columns at any width, even with the largest sums" {
  set_time_limit(120s)
  var choices = Preset.balanced.choices()
  if each(false, true) {
    choices.rounding.step = max_amount
    choices.discounts = [max_discount; 4]
  }

  choices.set(:settling, each(false, true))
  choices.times = [0, 1, 5, 5]
  tab = open_tab(link_to(choices))
  if choices.rounding.step == max_amount { tab.type("Day", "17") } else { tab.type("Day", "259") }
  for width in [320, 360, 390, 430, 900, 1232] {
    tab.resize(width, 800)
    expect_columns_fit(tab)
  }
}
