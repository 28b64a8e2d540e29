import ../helpers { likely_choices }
import ../rules/calendar { Time }
import ../rules/calls { Cap, Rounding, work_out }
import ../rules/choices { Choices }
import ../rules/market { Story }
import ../rules/presets { Preset }
import ../rules/replay { replay }

fn example_for(choices: Choices, day: Day) -> Example {
  Example(Preview(choices, Story.storm.market()), day, Names { ours: "Elm", theirs: "Oak" })
}

fn outcomes(choices: Choices, day: Day) -> List<Text> {
  example_for(choices, day).workings.map(working => working.outcome)
}

test "each firm's outcome is told, and so is any collateral that's left over" {
  var choices = Preset.balanced.choices()
  expect outcomes(choices, 42) == ["Oak gets back $750,000."]
  expect outcomes(choices, 148) == ["Nothing moves for Oak, since valuations are every Wednesday."]
  expect outcomes(choices, 82) == ["Elm delivers $1,600,000."]
  expect example_for(choices, 82).asides == [
    "Nothing moves for Oak, since the difference is under the minimum. It owes nothing, but $50,176.13 of its collateral is still held.",
  ]

  choices.set(:two_way, false)
  expect outcomes(choices, 82)[0] == "Elm gives no collateral under these terms."
}

test "when the debt has changed sides, both firms get a working, and the debtor's is first" {
  choices = Choices { ..Preset.strict.choices(), schedule: :monthly }
  expect example_for(choices, 84).workings.map(working => working.firm) == [:ours, :theirs]
}

test "an example never speaks of an option that's off" (choices: Choices, day: Day) {
  for working in example_for(choices, day).workings {
    text = Example { date: "", workings: [working] }.plain_text()
    expect choices.is_on(:thresholds) or not text.contains("threshold")
    expect choices.is_on(:minimum) or not text.contains("minimum")
    expect choices.is_on(:rounding) or not text.lower_ascii().contains("round")
    expect choices.is_on(:cap) or not ["cap", "cut"].any(it => text.lower_ascii().contains(it))
    expect choices.is_on(:accept(:cash)) or not text.contains("Cash")
    expect choices.is_on(:settling) or not ["called", "its way", "Due"].any(it => text.contains(it))
  }
}

fn Working.figure(self, label: Str) -> Int? {
  @steps.first_where(step => step.label.starts_with(label))?.cents
}

// Checks a call's working as a reader would, each figure against those above it.
fn expect_adds_up(working: Working, entry: Entry, has_wait: Bool) {
  limits = entry.duties.limits
  needed = max(0, entry.owed - (limits.threshold else 0))
  counted = entry.counted.sum(value_of)
  gap = (needed - counted).abs()
  expect working.figure("Less its threshold") == limits.threshold.map(cents => Int(cents))
  expect working.figure("Collateral needed") == needed
  expect working.figure("Less what its collateral counts for") == counted
  expect working.figure(if counted > needed { "Over by" } else { "Short by" }) == gap
  if limits.minimum is some(minimum) and gap > 0 {
    expect working.figure(if gap < minimum { "Under the" } else { "Reaches the" }) == Int(minimum)
  }

  moved = entry.transfer().abs()
  uncut = working.figure("Would have been") else moved
  if uncut != moved {
    cap = limits.cap else panic("only a cap cuts")
    expect counted < needed and moved <= cap < uncut
    expect working.figure("Over the cap of") == Int(cap)
      and working.figure("Cut by") == uncut - moved
  }

  if uncut != 0 and uncut != gap {
    expect working.figure(if uncut > gap { "Rounded up" } else { "Rounded down" }) == uncut
  }

  if moved == 0 {
    expect working.figure(if has_wait { "Called" } else { "Transferred" }) == 0
    return
  }

  (back, out) = if has_wait {
    ("Return called", "Delivery called")
  } else {
    ("Returned", "Delivered")
  }

  expect working.figure(if counted > needed { back } else { out }) == moved
}

test "any day's working adds up, and has the replay's figures" (seed: Int, story: Story, day: Day) {
  preview = Preview(likely_choices(seed), story.market())

  // Most days have no call, so this goes on through a month.
  for later in day..min(day + 23, 260) {
    workings = Example(preview, later, Names {}).workings
    for firm in Firm.all {
      entry = preview.entries(firm)[later]
      found = workings.first_where(it => it.firm == firm)
      is_still = entry.opening == entry.after and entry.after.all(it => it.on_its_way.is_empty())
      expect (found is none) == (entry.owed == 0 and is_still)
      working = found else continue
      expect working.figure("{name_of(firm, Names {})} owes") == Int(entry.owed)
      expect working.figure("Left uncovered") == Int(entry.uncovered())
      text = Example { date: "", workings: [working] }.plain_text()
      expect text.contains(" cap") == ((entry.call?.cut else 0) > 0)
      if entry.call is not none { expect_adds_up(working, entry, preview.terms.has_wait()) }
    }
  }
}

test "a difference that needs no rounding isn't said to be rounded" {
  limits = Limits { rounding: Rounding { step: 100, direction: :protective } }
  expect steps_from_gap(work_out(limits, 300, 0), limits)
    == [Step { label: "Already a multiple of $1", cents: 300 }]
}

test "a copy has the lines for assets in columns too" {
  lines = example_for(Preset.balanced.choices(), 149).plain_text().lines()
  expect lines[14..20] == [
    "- Delivered: $3,200,000.00",
    "                       Market value     Counts for",
    "    Cash              $1,066,666.66  $1,066,666.66",
    "    Government bonds  $1,088,435.38  $1,066,666.67",
    "      held before     $1,302,314.23  $1,276,267.94",
    "      held after      $2,390,749.61  $2,342,934.61",
  ]
}

// The outcome and the steps for the cut, on 3 February under Balanced in Summer storm.
fn cut_on_3_february(cap: Cap, times: [Time; 4]? = none) -> List<Text> {
  terms = Terms { ..Preset.balanced.choices().terms(), cap, times }
  entries = replay(terms, Story.storm.market(), :theirs)
  working = Working(terms, :theirs, "Oak", entries[22], 22)
  from = working.steps.find_where(step => step.label.starts_with("Would")) else return []
  [working.outcome] + working.steps[from..from + 4].flat_map(
    step => ["{step.label} {exact(step.cents)}"] + step.notes
  )
}

test "a cut shows what would have been delivered or called, the cap, and how much is cut" {
  expect cut_on_3_february(100_000_000) == [
    "Oak delivers $1,000,000.",
    "Would have been delivered $1,300,000.00",
    "Over the cap of $1,000,000.00",
    "Cut by $300,000.00",
    "What is cut is not carried forward.",
    "Delivered $1,000,000.00",
  ]

  expect cut_on_3_february(102_000_000, times: [1; 4]) == [
    "Oak is called for $1,000,000, due on 4 February.",
    "Would have been called $1,300,000.00",
    "Over the cap of $1,020,000.00",
    "Cut by $300,000.00",
    "The largest multiple of $50,000 within the cap is $1,000,000.00.",
    "What is cut is not carried forward.",
    "Delivery called $1,000,000.00",
  ]

  expect cut_on_3_february(130_000_000) == []
}

test "when a whole delivery is cut, the example says why" {
  expect cut_on_3_february(24_999_999) == [
    "Nothing moves for Oak, since no delivery within the cap would reach the minimum.",
    "Would have been delivered $1,900,000.00",
    "Over the cap of $249,999.99",
    "Cut by $1,900,000.00",
    "All of it is cut, since no delivery within the cap would reach the minimum.",
    "The largest multiple of $50,000 within the cap is $200,000.00.",
    "What is cut is not carried forward.",
    "Transferred $0.00",
  ]

  expect cut_on_3_february(1, times: [1; 4]) == [
    "No call is made for Oak, since the cap is less than the rounding step.",
    "Would have been called $1,900,000.00",
    "Over the cap of $0.01",
    "Cut by $1,900,000.00",
    "All of it is cut, since the cap is less than the rounding step.",
    "What is cut is not carried forward.",
    "Called $0.00",
  ]
}
