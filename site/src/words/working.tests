import ../helpers { likely_choices }
import ../rules/assets { value_of }
import ../rules/calendar { Time }
import ../rules/calls { Cap, Rounding, work_out }
import ../rules/choices { Names }
import ../rules/market { Story }
import ../rules/presets { Preset }
import ../rules/preview { Preview }
import ../rules/replay { replay }
import ./example { Example }
import ./firms { name_of }

fn Working.figure(self, label: Str) -> Int? {
  @steps.first_where(step => step.label.starts_with(label))?.cents
}

// Checks a call's working as a reader would, each figure against those above it.
fn expect_adds_up(working: Working, entry: Entry, has_wait: Bool) {
  limits = entry.duties.limits
  needed = max(0, entry.owed - (limits.threshold else 0))
  counted = entry.counted.sum(value_of)
  gap = (needed - counted).abs()
  expect working.figure("Less its threshold") == limits.threshold.map(cents => Int(cents))
  expect working.figure("Collateral needed") == needed
  expect working.figure("Less what its collateral counts for") == counted
  expect working.figure(if counted > needed { "Over by" } else { "Short by" }) == gap
  if limits.minimum is some(minimum) and gap > 0 {
    expect working.figure(if gap < minimum { "Under the" } else { "Reaches the" }) == Int(minimum)
  }

  moved = entry.transfer().abs()
  uncut = working.figure("Would have been") else moved
  if uncut != moved {
    cap = limits.cap else panic("only a cap cuts")
    expect counted < needed and moved <= cap < uncut
    expect working.figure("Over the cap of") == Int(cap)
      and working.figure("Cut by") == uncut - moved
  }

  if uncut != 0 and uncut != gap {
    expect working.figure(if uncut > gap { "Rounded up" } else { "Rounded down" }) == uncut
  }

  if moved == 0 {
    expect working.figure(if has_wait { "Called" } else { "Transferred" }) == 0
    return
  }

  (back, out) = if has_wait {
    ("Return called", "Delivery called")
  } else {
    ("Returned", "Delivered")
  }

  expect working.figure(if counted > needed { back } else { out }) == moved
}

test "any day's working adds up, and has the replay's figures" (seed: Int, story: Story, day: Day) {
  preview = Preview(likely_choices(seed), story.market())

  // Most days have no call, so this goes on through a month.
  for later in day..min(day + 23, 260) {
    workings = Example(preview, later, Names {}).workings
    for firm in Firm.all {
      entry = preview.entries(firm)[later]
      found = workings.first_where(it => it.firm == firm)
      is_still = entry.opening == entry.after and entry.after.all(it => it.on_its_way.is_empty())
      expect (found is none) == (entry.owed == 0 and is_still)
      working = found else continue
      expect working.figure("{name_of(firm, Names {})} owes") == Int(entry.owed)
      expect working.figure("Left uncovered") == Int(entry.uncovered())
      text = Example { date: "", workings: [working] }.plain_text()
      expect text.contains(" cap") == ((entry.call?.cut else 0) > 0)
      if entry.call is not none { expect_adds_up(working, entry, preview.terms.has_wait()) }
    }
  }
}

test "a difference that needs no rounding isn't said to be rounded" {
  limits = Limits { rounding: Rounding { step: 100, direction: :protective } }
  expect minimum_and_rounding_steps(work_out(limits, 300, 0), limits)
    == [Step { label: "Already a multiple of $1", cents: 300 }]
}

// The outcome and the steps for the cut, on 3 February under Balanced in Summer storm.
fn cut_on_3_february(cap: Cap, times: [Time; 4]? = none) -> List<Text> {
  terms = Terms { ..Preset.balanced.choices().terms(), cap, times }
  entries = replay(terms, Story.storm.market(), :theirs)
  working = Working(terms, :theirs, "Oak", entries[22], 22)
  from = working.steps.find_where(step => step.label.starts_with("Would")) else return []
  [working.outcome] + working.steps[from..from + 4].flat_map(
    step => ["{step.label} {exact(step.cents)}"] + step.notes
  )
}

test "a cut shows what would have been delivered or called, the cap, and how much is cut" {
  expect cut_on_3_february(100_000_000) == [
    "Oak delivers $1,000,000.",
    "Would have been delivered $1,300,000.00",
    "Over the cap of $1,000,000.00",
    "Cut by $300,000.00",
    "What is cut is not carried forward.",
    "Delivered $1,000,000.00",
  ]

  expect cut_on_3_february(102_000_000, times: [1; 4]) == [
    "Oak is called for $1,000,000, due on 4 February.",
    "Would have been called $1,300,000.00",
    "Over the cap of $1,020,000.00",
    "Cut by $300,000.00",
    "The largest multiple of $50,000 within the cap is $1,000,000.00.",
    "What is cut is not carried forward.",
    "Delivery called $1,000,000.00",
  ]

  expect cut_on_3_february(130_000_000) == []
}

test "when a whole delivery is cut, the example says why" {
  expect cut_on_3_february(24_999_999) == [
    "Nothing moves for Oak, since no delivery within the cap would reach the minimum.",
    "Would have been delivered $1,900,000.00",
    "Over the cap of $249,999.99",
    "Cut by $1,900,000.00",
    "All of it is cut, since no delivery within the cap would reach the minimum.",
    "The largest multiple of $50,000 within the cap is $200,000.00.",
    "What is cut is not carried forward.",
    "Transferred $0.00",
  ]

  expect cut_on_3_february(1, times: [1; 4]) == [
    "No call is made for Oak, since the cap is less than the rounding step.",
    "Would have been called $1,900,000.00",
    "Over the cap of $0.01",
    "Cut by $1,900,000.00",
    "All of it is cut, since the cap is less than the rounding step.",
    "What is cut is not carried forward.",
    "Called $0.00",
  ]
}
