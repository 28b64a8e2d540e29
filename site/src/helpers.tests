// What the tests of several files have in common.
import codec
import json
import random
import test_tabs { BoundingBox, BrowserTab, css, open_tab }
import ./rules/assets { Asset, percent }
import ./rules/calendar { Schedule, Weekday }
import ./rules/calls { Direction, Rounding }
import ./rules/choices { Choices }
import ./rules/money { million, thousand }
import ./rules/presets { Preset, all_switches }

// Choices of the size that people make, though to the odd cent. Stet's own generated ones lean to
// tiny and huge sums, with which a limit is either never felt or stops every call.
pub fn likely_choices(seed: Int) -> Choices {
  var rng = random.new(seed)
  schedules: List<Schedule> = [:daily, :weekly(Weekday.all[rng.below(5)]), :monthly]
  var choices = Choices {
    switched_on: Set.of(all_switches()),
    our_threshold: rng.below(3 * million),
    their_threshold: rng.below(6 * million),
    lower_threshold: rng.below(3 * million),
    minimum: rng.below(600 * thousand),
    rounding: Rounding {
      step: 1 + rng.below(300 * thousand),
      direction: Direction.all[rng.below(3)],
    },
    schedule: schedules[rng.below(3)],
    discounts: [0; 4],
  }

  for switch in all_switches() { choices.set(switch, rng.below(4) > 0) }
  for asset in Asset.all {
    if rng.below(4) > 0 { choices.discounts[Int(asset)] = rng.below(50 * percent) }
  }

  choices.set(:settling, rng.below(2) == 0)
  for edit time in choices.times { time = rng.below(6) }
  choices.set(:cap, rng.below(2) == 0)
  choices.cap = 1 + rng.below(2 * million)
  choices
}

pub fn with_time(preset: Preset) -> Choices {
  var choices = preset.choices()
  choices.set(:settling, true)
  choices
}

pub fn link_to(choices: Choices) -> Text { "/#terms={codec.base64_url(json.encode(choices))}" }

// Each wanted line is there as often as it's wanted, and in this order, whatever comes between.
pub fn expect_in_order(lines: [Text], wanted: [Text]) {
  expect lines.filter(line => wanted.has(line)) == wanted
}

pub fn enter(tab: BrowserTab, field: Str, typed: Str) {
  tab.type(field, typed)
  tab.press("enter")
}

// Copies a link to a tab's terms, and opens it in another browser, which has a host of its own.
pub fn open_copied_link(sender: BrowserTab) -> BrowserTab {
  sender.click("Copy link")
  link = sender.copied() else panic("the link was copied")
  open_tab("/#{link.cut('#').1 else ""}", browser: "other")
}

pub fn csv_file(tab: BrowserTab) -> Text {
  for label in ["All calls", "Download CSV"] { tab.click(label) }
  tab.downloads().last()?.text() else panic("the file was downloaded")
}

// The sheet and its example, as they're copied and as they're downloaded.
pub fn taken_away(tab: BrowserTab) -> (Text, Text) {
  for label in ["Download the text", "Copy the text"] { tab.click(label) }
  copied = tab.copied() else panic("the text was copied")
  (copied, tab.downloads().last()?.text() else panic("the text was downloaded"))
}

pub fn preset_shown(tab: BrowserTab) -> List<Text> { tab.texts(css(".form [aria-pressed=true]")) }
pub fn sheet_shown(tab: BrowserTab) -> Text { tab.texts(css(".paper")).join("") }
pub fn says(tab: BrowserTab, words: Str) -> Bool { tab.has_text(css(".paper"), words) }

pub fn date_shown(tab: BrowserTab) -> Text { tab.texts(css(".example h2")).join("") }

// Each step of the worked example, with its sum.
pub fn steps_shown(tab: BrowserTab) -> List<Text> {
  tab.texts(css(".example li div")).chunks(2).map(pair => pair.join(" "))
}

// The day and the level of each corner of a shape in the chart, in thousands of dollars upward.
pub fn corners(tab: BrowserTab, selector: Str) -> List<(Int, Int)> {
  path = tab.attribute(css(selector), "d") else panic("the shape isn't drawn")
  var found = List<(Int, Int)>()
  for step in path.replace("M", "").replace(",0V", ",").split(' ') {
    (day, some(level)) = step.cut(',') else continue
    found.push((number(day), -number(level)))
  }

  found
}

fn number(text: Str) -> Int { text.to_int() else panic("a corner has whole numbers") }

// Measures from the top of the page, since a click may have scrolled it.
pub fn places(tab: BrowserTab, parts: Str) -> List<BoundingBox> {
  page_top = tab.bounding_box(css("html")).y
  tab.bounding_boxes(parts).map(box => BoundingBox { ..box, y: box.y - page_top })
}
