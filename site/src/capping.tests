// The cap, from its switch through to the example, the chart, the scores and the list of calls. The
// figures are the owner's, and weren't worked out by this code.
import test_tabs { BrowserTab, css, open_tab }
import ./helpers {
  corners, csv_file, enter, expect_in_order, open_copied_link, preset_shown, says, steps_shown,
}

with test_tabs

fn open_capped(labels: [Str]) -> BrowserTab {
  tab = open_tab("/")
  for label in labels { tab.click(label) }
  tab.click("Cap each delivery")
  tab
}

// The day's date and outcomes, and then each step with its sum.
fn worked(tab: BrowserTab, day: Int) -> List<Text> {
  tab.type("Day", "{day}")
  tab.texts(css(".example :is(h2, .outcome)")) + steps_shown(tab)
}

fn mentions_cap(tab: BrowserTab) -> Bool {
  [" cap", "Cut", "Would"].any(word => tab.has_text(css(".example"), word))
}

test "no preset has a cap, and its sum can be dragged" {
  tab = open_tab("/")
  for preset in ["Strict", "Balanced", "Relaxed"] {
    tab.click(preset)
    expect not tab.is_checked("Cap each delivery") and not tab.is_visible("Cap amount")
    tab.click("Cap each delivery")
    expect tab.value("Cap amount") == "$1,000,000" and preset_shown(tab).is_empty()
    for (stop, sum) in [(0, "$250,000"), (39, "$10,000,000")] {
      tab.type("Cap amount, slider", "{stop}")
      expect says(tab, "The cap on each delivery is {sum}.")
    }
  }
}

test "a cap is undone, saved and linked" {
  tab = open_capped([])
  enter(tab, "Cap amount", "1.5m")
  expect says(tab, "The cap on each delivery is $1,500,000.")
  tab.click("Undo")
  expect tab.value("Cap amount") == "$1,000,000" and says(tab, "each delivery is $1,000,000.")

  tab.click("Redo")
  tab.reload()
  for reader in [tab, open_copied_link(tab)] {
    expect reader.value("Cap amount") == "$1,500,000"
      and says(reader, "each delivery is $1,500,000.")
  }
}

test "a cap that leaves no delivery is allowed, and the form says what it does" {
  tab = open_tab("/")
  tab.click("Cap each delivery")
  for (cap, note) in [
    ("0.01", "The cap is less than the rounding step, so nothing can be delivered."),
    (
      "249,999.99",
      "Nothing within the cap reaches the minimum, so nothing is delivered while that applies.",
    ),
  ] {
    enter(tab, "Cap amount", cap)
    expect tab.texts(css(".note")) == [note]
      and tab.texts(css("[data-score=calls] .score")) == ["0"]
  }

  tab.click("No minimum transfer")
  expect corners(tab, "[data-firm=theirs] .deliveries")[0] == (149, 200)
  enter(tab, "Cap amount", "250k")
  expect tab.count(css(".note")) == 0
  expect corners(tab, "[data-firm=theirs] .deliveries")[0] == (17, 250)
}

test "the example shows the cap on a day when it cuts a call, and on no other" {
  tab = open_capped([])
  expect worked(tab, 17)[..2] == ["Wednesday 27 January 2027", "Birch Trading delivers $600,000."]
  expect not mentions_cap(tab)

  expect_in_order(worked(tab, 22), [
    "Wednesday 3 February 2027",
    "Birch Trading delivers $1,000,000.",
    "Would have been delivered $1,300,000.00",
    "Over the cap of $1,000,000.00",
    "Cut by $300,000.00",
    "Delivered $1,000,000.00",
    "Left uncovered $3,229,956.93",
  ])
  expect mentions_cap(tab)
  expect tab.texts(css("[data-role=transfer] tbody tr:not(.held)")) == [
    "Cash $333,333.33 $333,333.33",
    "Government bonds $340,136.06 $333,333.33",
    "Corporate bonds $362,318.85 $333,333.34",
  ]

  expect_in_order(worked(tab, 27), [
    "Wednesday 10 February 2027",
    "Birch Trading delivers $1,000,000.",
    "Short by $996,044.31",
  ])
  expect not mentions_cap(tab)
}

test "both firms are capped, even on the day of the downgrade, and a return isn't" {
  tab = open_capped([])
  expect_in_order(worked(tab, 82), [
    "Wednesday 28 April 2027",
    "Alder Capital delivers $1,000,000.",
    "Would have been delivered $1,600,000.00",
  ])
  expect worked(tab, 92)[..2] == ["Wednesday 12 May 2027", "Alder Capital gets back $1,050,000."]
  expect not mentions_cap(tab)
  expect_in_order(worked(tab, 149), [
    "Friday 30 July 2027",
    "Birch Trading delivers $1,000,000.",
    "Would have been delivered $3,350,000.00",
    "Left uncovered $2,664,047.41",
  ])

  scores = tab.texts(css(".score"))
  expect scores[1] == "$1.39m" and scores[3] == "83"
  expect corners(tab, "[data-firm=theirs] .deliveries").has((149, 1000))

  lines = csv_file(tab).lines().map(line => "{line}")
  expect lines.size == 1 + 83
    and lines[0].ends_with("Date,Firm,Call,Amount,Owed,Needed,Held before")
  expect lines.any(line => line.starts_with("2027-07-30,Birch Trading,Delivers,1000000.00,"))
  expect tab.texts(css(".call-list tbody tr")).has("28 Apr Alder Capital Delivers $1,000,000.00")
}

test "a shock takes days to cover" {
  tab = open_capped(["Strict", "Sudden shock"])
  expect worked(tab, 193)[0] == "Thursday 30 September 2027"
  expect worked(tab, 201)[0] == "Tuesday 12 October 2027"
  for day in 193..=201 {
    expect worked(tab, day)[1] == "Birch Trading delivers $1,000,000."
  }

  expect tab.texts(css("[data-score=worst] dd")) == ["$4.57m", "on 6 Oct"]
  expect tab.texts(css("[data-score=calls] .score")) == ["207"]
}

test "with time to settle, only what's really called is on its way" {
  tab = open_capped(["Strict", "Sudden shock", "Allow time to settle"])
  lines = worked(tab, 197)
  expect lines[1].ends_with("Birch Trading is called for $1,000,000, due on 7 October.")
  expect_in_order(lines, [
    "Wednesday 6 October 2027",
    "Would have been called $5,660,000.00",
    "Over the cap of $1,000,000.00",
    "Cut by $4,660,000.00",
    "Delivery called $1,000,000.00",
    "Left uncovered $5,572,856.70",
  ])
  expect tab.has_text(css(".example"), "$1,000,000.00 of what is uncovered is on its way.")
}

test "a delivery that's cut to the cent can settle partly at once" {
  tab = open_capped(["Allow time to settle", "Round transfers"])
  enter(tab, "Time for cash", "0")
  enter(tab, "Cap amount", "500,000.01")
  expect_in_order(worked(tab, 17), [
    "Wednesday 27 January 2027",
    "Birch Trading is called for $500,000.01, due by 29 January.",
    "Would have been called $556,881.89",
    "Cut by $56,881.88",
    "Delivery called $500,000.01",
    "Delivered at once $166,666.67",
    "Left uncovered $3,390,215.22",
  ])
  expect tab.has_text(css(".example"), "$333,333.34 of what is uncovered is on its way.")
}

test "a cap that no call goes over changes only the sheet" {
  tab = open_capped([])
  enter(tab, "Cap amount", "1,000,000,000")
  expect says(tab, "The cap on each delivery is $1,000,000,000.")
  expect tab.texts(css(".score")) == ["$4.29m", "$1.33m", "$4.27m", "81"]
  expect csv_file(tab) == csv_file(open_tab("/", browser: "other"))
}

test "a pin keeps its cap" {
  tab = open_capped([])
  cover = corners(tab, "[data-firm=theirs] .cover")
  for label in ["Pin to compare", "Cap each delivery", "Changes"] { tab.click(label) }
  expect corners(tab, "[data-firm=theirs] .pinned") == cover
  expect tab.texts(css(".change"))[3] == "2 below pinned"
  expect tab.has_text(css(".redline"), "The cap on each delivery is $1,000,000.")
}
