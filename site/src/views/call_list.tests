import test_tabs { BrowserTab, css, open_tab }
import ../helpers { csv_file, link_to, with_time }
import ../rules/choices { Choices, Names }
import ../rules/money { max_amount }
import ../rules/presets { Preset }

with test_tabs

test "both firms' calls are listed by date, and one opens its working" {
  tab = open_tab("/")
  tab.click("All calls")
  expect tab.texts(css("tbody tr"))[7..13] == [
    "24 Mar Birch Trading Gets back $1,100,000.00",
    "28 Apr Alder Capital Delivers $1,600,000.00",
    "5 May Alder Capital Delivers $850,000.00",
    "12 May Alder Capital Gets back $1,500,000.00",
    "19 May Alder Capital Gets back $950,000.00",
    "30 Jun Birch Trading Delivers $750,000.00",
  ]

  tab.click("28 Apr")
  expect tab.texts(css(".outcome")) == ["Alder Capital delivers $1,600,000."]
}

test "the spreadsheet has every call, to the cent" {
  tab = open_tab("/")
  text = csv_file(tab)
  expect text.lines().size == 1 + 81
  expect text.starts_with("\u{feff}Date,Firm,Call,Amount,Owed,Needed,Held before\r\n")
  expect text.lines()[6]
    == "2027-03-03,Birch Trading,Gets back,750000.00,5031684.04,2031684.04,2799947.92"
}

test "terms that make no calls say so" {
  tab = open_tab("/")
  tab.type("Minimum amount", "1000m")
  tab.click("All calls")
  expect tab.is_visible("These terms make no calls this year.") and tab.is_disabled("Download CSV")
}

// Each cell is whole, and inside the list, which has nothing to scroll sideways to.
fn expect_all_in_sight(tab: BrowserTab) {
  list = tab.bounding_box(css(".call-list"))
  cells = css(".call-list tbody :is(td, th)")
  expect tab.count(cells) >= 4
  for cell in tab.bounding_boxes(cells) {
    expect list.x - 1.0 <= cell.x and cell.x + cell.width <= list.x + list.width + 1.0
  }

  expect not tab.overflows_horizontally(cells) and not tab.overflows_horizontally(css("html"))
  expect not tab.overflows_horizontally(css(".call-list div:has(table)"))
}

test "a firm's full name leaves the amounts in sight" {
  tab = open_tab("/")
  tab.resize(each(1280, 390), 800)
  tab.type("Counterparty", "Birch Trading International Limited")
  tab.click("All calls")
  expect tab.texts(css("tbody tr"))[0]
    == "27 Jan Birch Trading International Limited Delivers $600,000.00"
  expect_all_in_sight(tab)
  expect csv_file(tab).contains("2027-01-27,Birch Trading International Limited,")
}

test "every call is whole and in sight at any width, whatever the names and the sums" {
  set_time_limit(120s)
  stem =
    each("Oak", "Oak Trading and Clearing International Holdings", "Kapitalverwaltung".repeat(5))
  names = Names { ours: "{stem} (UK)", theirs: "{stem} (US)" }
  var choices = Choices { ..Preset.balanced.choices(), names }
  choices.set(:settling, each(false, true))
  tab = open_tab("/")
  tab.click("All calls")
  for step in [choices.rounding.step, max_amount] {
    choices.rounding.step = step
    tab.visit(link_to(choices))
    for width in [320, 390, 700, 900, 1232, 1280, 1920] {
      tab.resize(width, 800)
      expect_all_in_sight(tab)
      for name in [names.ours, names.theirs] { expect tab.has_text(css("tbody"), name) }
    }
  }
}

test "a date in the next year is in sight too" {
  tab = open_tab(link_to(with_time(:balanced)))
  tab.click("All calls")
  for _ in 0..2 { tab.click(css(".call-list thead button", text: "Settles")) }
  for width in [320, 700, 1232] {
    tab.resize(width, 800)
    expect tab.has_text(css(".call-list"), "4 Jan 2028")
    expect_all_in_sight(tab)
  }
}
