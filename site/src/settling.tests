// Time to settle, from its switch through to the scores, the list of calls and the pin.
import test_tabs { css, open_tab }
import ./helpers {
  csv_file, date_shown, enter, link_to, open_copied_link, preset_shown, says, steps_shown,
  with_time,
}
import ./rules/assets { Asset }

with test_tabs

test "each acceptable asset has its own time, while time is allowed" {
  tab = open_tab("/")
  for preset in ["Strict", "Balanced", "Relaxed"] {
    tab.click(preset)
    expect not tab.is_checked("Allow time to settle") and not tab.is_visible("Time for cash")
  }

  tab.click("Allow time to settle")
  expect preset_shown(tab).is_empty()
  expect Asset.all.map(asset => tab.value("Time for {asset.noun}"))
    == ["1 day", "1 day", "2 days", "2 days"]
  for asset in Asset.all {
    tab.type("Time for {asset.noun}, slider", "{5 - Int(asset)}")
  }

  for asset in Asset.all {
    expect says(tab, "{asset.label} will settle {5 - Int(asset)} business days after")
  }

  tab.click("Undo")
  expect tab.value("Time for corporate bonds") == "2 days"
}

test "an asset that's switched off keeps its time, over a reload and in a link" {
  tab = open_tab("/")
  tab.click("Allow time to settle")
  enter(tab, "Time for corporate bonds", "4")
  tab.click("Corporate bonds")
  expect not says(tab, "Corporate") and not says(tab, "4 business days")
  expect not tab.is_visible("Time for corporate bonds")

  tab.reload()
  for reader in [tab, open_copied_link(tab)] {
    reader.click("Corporate bonds")
    expect reader.value("Time for corporate bonds") == "4 days"
    expect says(reader, "Corporate bonds will settle 4 business days after the call.")
  }
}

test "one day's wait leaves far more uncovered in a shock, and no wait changes nothing" {
  tab = open_tab("/")
  for label in ["Strict", "Sudden shock"] { tab.click(label) }
  shown = css(".paper, .example, .scores")
  without = tab.texts(shown)
  tab.click("Allow time to settle")
  expect tab.texts(css("[data-score=worst] dd")) == ["$2.01m", "on 6 Oct"]
  expect tab.texts(css("[data-score=calls] .score")) == ["205"]

  for field in ["Time for cash", "Time for government bonds"] { enter(tab, field, "0") }
  expect tab.texts(css("[data-score=worst] .score")) == ["$84k"] and tab.texts(shown) == without
}

test "with every time at 0, the sheet and the legend say nothing of it, but the calls keep their dates" {
  tab = open_tab("/")
  tab.click("Allow time to settle")
  for asset in ["cash", "government bonds", "corporate bonds"] {
    enter(tab, "Time for {asset}", "0")
  }

  expect not says(tab, "settle")
  expect tab.texts(css(".legend li"))
    == ["Owed", "Collateral at market value", "Uncovered", "Threshold"]
  expect csv_file(tab).lines()[2]
    == "2027-02-03,Birch Trading,Delivers,1300000.00,4888119.10,1888119.10,600839.19,600839.19,2027-02-03"
  expect tab.has_text(css(".call-list thead"), "Settles")
}

test "the working for a firm that gives no collateral has nothing on settling" {
  tab = open_tab("/")
  for label in ["Both firms give collateral", "Allow time to settle"] { tab.click(label) }
  tab.type("Day", "82")
  expect date_shown(tab) == "Wednesday 28 April 2027"
  expect tab.texts(css(".outcome")) == ["Alder Capital gives no collateral under these terms."]
  expect steps_shown(tab) == ["Alder Capital owes $3,569,109.64", "Left uncovered $3,569,109.64"]
  expect tab.texts(css(".example small")) == ["No collateral is held."]
}

test "while time is allowed, each call has the date of its last part, and what was counted" {
  tab = open_tab("/")
  tab.click("All calls")
  (rows, file) = (tab.texts(css(".call-list tr")), csv_file(tab))
  tab.click("Allow time to settle")
  expect tab.texts(css(".call-list tbody tr"))[0]
    == "27 Jan Birch Trading Delivers $600,000.00 29 Jan"

  waiting = csv_file(tab).lines().map(line => "{line}")
  expect waiting[0] == "Date,Firm,Call,Amount,Owed,Needed,Held before,Counted,Settles"
  expect waiting[1].ends_with(",0.00,0.00,2027-01-29")
  expect waiting.has(
    "2027-08-02,Birch Trading,Delivers,550000.00,8009211.30,7509211.30,5930795.20,6997461.87,2027-08-04"
  )
  expect waiting[waiting.size - 1].ends_with(",2028-01-04")

  // The new column sorts by date, and the list can do without it again.
  for _ in 0..2 { tab.click(css(".call-list thead button", text: "Settles")) }
  expect tab.texts(css(".call-list tbody tr"))[0]
    == "31 Dec Birch Trading Gets back $350,000.00 4 Jan 2028"
  tab.click("Allow time to settle")
  expect tab.texts(css(".call-list tr")) == rows and csv_file(tab) == file
}

test "a call that's all in cash settles in cash's time" {
  var choices = with_time(:balanced)
  choices.set(:tighten(:cash_only), true)
  choices.times[0] = 0
  tab = open_tab(link_to(choices))
  tab.click("All calls")
  expect tab.texts(css(".call-list tbody tr"))
    .has("30 Jul Birch Trading Delivers $3,200,000.00 30 Jul")
}

test "time to settle is pinned with the terms, and its clauses are struck out once it's off" {
  tab = open_tab("/")
  for label in ["Allow time to settle", "Pin to compare", "Allow time to settle", "Changes"] {
    tab.click(label)
  }

  struck = tab.texts(css(".redline del")).join(" ")
  for words in [
    "Time to settle",
    "Cash will settle 1 business day",
    "oldest first",
    "lapses",
    "Earlier parts",
  ] {
    expect struck.contains(words)
  }

  expect tab.texts(css(".change"))[1].ends_with("below pinned")
}
