// What reaches paper, and what stays on the screen.
import test_tabs { BoundingBox, BrowserTab, css, open_tab, wait }
import ./helpers { enter, likely_choices, link_to, places, taken_away }
import ./rules/choices { Choices }
import ./rules/market { Story }

with test_tabs

test "a printout has the chart, the sheet and the example, without the form" {
  tab = open_tab("/")
  tab.set_printing(true)
  for part in [".levels", ".paper", ".example"] { expect tab.is_visible(css(part)) }
  expect not tab.is_visible(css(".form"))
}

test "a printout has the present sheet and its example, whichever tabs are showing" {
  tab = open_tab("/")
  tab.click("Pin to compare")
  for label in ["Changes", "All calls", "Minimum transfer"] { tab.click(label) }
  tab.type("Day", "17")
  expect tab.has_text(css(".redline del"), "minimum") and tab.is_visible(css(".call-list"))

  for wording in ["Changes", "Term sheet"] {
    for calls in ["All calls", "Worked example"] {
      for label in [wording, calls] { tab.click(label) }
      tab.set_printing(true)
      expect tab.texts(css(".paper li p")).size == 19
      expect tab.texts(css(".outcome")) == ["Birch Trading delivers $600,000."]
      expect not tab.has_text(css(".page"), "minimum") and not tab.is_visible(css(".call-list"))

      tab.set_printing(false)
      expect tab.is_visible(css(".paper")) == (wording == "Term sheet")
      expect tab.is_visible(css(".example")) == (calls == "Worked example")
    }
  }
}

test "a printout has the whole year, even during a replay" {
  tab = open_tab("/")
  tab.click("Replay")
  wait(1s)
  expect tab.is_visible(css(".playing"))
  tab.set_printing(true)
  expect tab.is_visible(css(".cursor")) and not tab.is_visible(css(".playing"))
}

test "nothing that's only passing on the screen is printed" {
  (quiet, busy) = (open_tab("/"), open_tab("/", browser: "other"))
  busy.type("Minimum amount", "plenty")
  for label in ["Changes", "All calls", "Copy link", "Replay"] { busy.click(label) }
  busy.hover("Print")
  wait(1s)
  for tab in [quiet, busy] { tab.set_printing(true) }

  // The replay moves the cursor, and changes the example that's printed last.
  parts = css(
    "body :is(.year, .year *, .paper, .paper *, .toast, .floating-panel, [role=alert]):not(.cursor)"
  )
  expect places(busy, parts) == places(quiet, parts)
}

test "a printout says nothing of the pin, which stays on the screen" {
  tab = open_tab("/")
  tab.click("Pin to compare")
  enter(tab, "Threshold for Birch Trading", "4m")

  tab.set_printing(true)
  expect tab.texts(css(".score")) == ["$4.96m", "$1.55m", "$4.07m", "77"]
  expect not tab.screen().lower_ascii().contains("pinned") and not tab.is_visible(css(".pinned"))

  tab.set_printing(false)
  expect tab.is_visible("$669k above pinned") and tab.is_visible(css(".pinned"))
}

// All the words that are printed, and the place and size of every element, shapes included.
fn printout(tab: BrowserTab) -> (Text, List<BoundingBox>) {
  // A box's last digits depend on how far the page has scrolled, and the chart's lines glide.
  tab.scroll_by(css("h1"), 0.0, -1000.0)
  wait(1s)
  tab.set_printing(true)
  printed = (tab.screen(), places(tab, css(".page :not(thead, tbody, tr)")))
  tab.set_printing(false)
  printed
}

test "what's printed, copied or downloaded is just what it would be with nothing pinned" {
  set_time_limit(120s)
  seed = each(0..8)

  // Deep discounts call for so much collateral that the screen's axis has to grow to fit it.
  var pinned = likely_choices(seed)
  if seed >= 4 { pinned.discounts = [9000; 4] }
  tab = open_tab(link_to(pinned))
  tab.click("Pin to compare")
  tab.visit(link_to(Choices { ..likely_choices(seed + 8), our_threshold: 1_200_000_000 }))
  tab.click(Story.all[seed % 3].label)
  tab.click(["Term sheet", "Changes"][seed % 2])
  tab.click(["Worked example", "All calls"][seed / 2 % 2])

  with_pin = (printout(tab), taken_away(tab))
  expect tab.is_visible(css(".pinned")) and tab.texts(css(".change")).size == 4
  tab.click("Stop comparing")
  expect (printout(tab), taken_away(tab)) == with_pin
}
