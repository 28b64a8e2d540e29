// What the tests of several files have in common.
import codec
import json
import random
import test_tabs { BoundingBox, BrowserTab, css }
import ./rules/assets { Asset, percent }
import ./rules/calendar { Schedule, Weekday }
import ./rules/calls { Direction, Rounding }
import ./rules/choices { Choices }
import ./rules/money { million, thousand }
import ./rules/presets { Preset, all_switches }

// Choices of the size that people make, though to the odd cent. Stet's own generated ones lean to
// tiny and huge sums, with which a limit is either never felt or stops every call.
pub fn likely_choices(seed: Int) -> Choices {
  var rng = random.new(seed)
  schedules: List<Schedule> = [:daily, :weekly(Weekday.all[rng.below(5)]), :monthly]
  var choices = Choices {
    switched_on: Set.of(all_switches()),
    our_threshold: rng.below(3 * million),
    their_threshold: rng.below(6 * million),
    lower_threshold: rng.below(3 * million),
    minimum: rng.below(600 * thousand),
    rounding: Rounding {
      step: 1 + rng.below(300 * thousand),
      direction: Direction.all[rng.below(3)],
    },
    schedule: schedules[rng.below(3)],
    discounts: [0; 4],
  }

  for switch in all_switches() { choices.set(switch, rng.below(4) > 0) }
  for asset in Asset.all {
    if rng.below(4) > 0 { choices.discounts[Int(asset)] = rng.below(50 * percent) }
  }

  choices.set(:settling, rng.below(2) == 0)
  for edit time in choices.times { time = rng.below(6) }
  choices.set(:cap, rng.below(2) == 0)
  choices.cap = 1 + rng.below(2 * million)
  choices
}

pub fn with_time(preset: Preset) -> Choices {
  var choices = preset.choices()
  choices.set(:settling, true)
  choices
}

pub fn link_to(choices: Choices) -> Text { "/#terms={codec.base64_url(json.encode(choices))}" }

pub fn enter(tab: BrowserTab, field: Str, typed: Str) {
  tab.type(field, typed)
  tab.press("enter")
}

// The day and the level of each corner of a shape in the chart, in thousands of dollars upward.
pub fn corners(tab: BrowserTab, selector: Str) -> List<(Int, Int)> {
  path = tab.attribute(css(selector), "d") else panic("the shape isn't drawn")
  var found = List<(Int, Int)>()
  for step in path.replace("M", "").replace(",0V", ",").split(' ') {
    (day, some(level)) = step.cut(',') else continue
    found.push((number(day), -number(level)))
  }

  found
}

fn number(text: Str) -> Int { text.to_int() else panic("a corner has whole numbers") }

// Measures from the top of the page, since a click may have scrolled it.
pub fn places(tab: BrowserTab, parts: Str) -> List<BoundingBox> {
  page_top = tab.bounding_box(css("html")).y
  tab.bounding_boxes(parts).map(box => BoundingBox { ..box, y: box.y - page_top })
}
