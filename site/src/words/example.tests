import ../rules/choices { Choices }
import ../rules/market { Story }
import ../rules/presets { Preset }

fn example_for(choices: Choices, day: Day) -> Example {
  Example(Preview(choices, Story.storm.market()), day, Names { ours: "Elm", theirs: "Oak" })
}

fn outcomes(choices: Choices, day: Day) -> List<Text> {
  example_for(choices, day).workings.map(working => working.outcome)
}

test "each firm's outcome is told, and so is any collateral that's left over" {
  var choices = Preset.balanced.choices()
  expect outcomes(choices, 42) == ["Oak gets back $750,000."]
  expect outcomes(choices, 148) == ["Nothing moves for Oak, since valuations are every Wednesday."]
  expect outcomes(choices, 82) == ["Elm delivers $1,600,000."]
  expect example_for(choices, 82).asides == [
    "Nothing moves for Oak, since the difference is under the minimum. It owes nothing, but $50,176.13 of its collateral is still held.",
  ]

  choices.set(:two_way, false)
  expect outcomes(choices, 82)[0] == "Elm gives no collateral under these terms."
}

test "when the debt has changed sides, both firms get a working, and the debtor's is first" {
  choices = Choices { ..Preset.strict.choices(), schedule: :monthly }
  expect example_for(choices, 84).workings.map(working => working.firm) == [:ours, :theirs]
}

test "an example never speaks of an option that's off" (choices: Choices, day: Day) {
  for working in example_for(choices, day).workings {
    text = Example { date: "", workings: [working] }.plain_text()
    expect choices.is_on(:thresholds) or not text.contains("threshold")
    expect choices.is_on(:minimum) or not text.contains("minimum")
    expect choices.is_on(:rounding) or not text.lower_ascii().contains("round")
    expect choices.is_on(:cap) or not ["cap", "cut"].any(it => text.lower_ascii().contains(it))
    expect choices.is_on(:accept(:cash)) or not text.contains("Cash")
    expect choices.is_on(:settling) or not ["called", "its way", "Due"].any(it => text.contains(it))
  }
}

test "a copy has the lines for assets in columns too" {
  lines = example_for(Preset.balanced.choices(), 149).plain_text().lines()
  expect lines[14..20] == [
    "- Delivered: $3,200,000.00",
    "                       Market value     Counts for",
    "    Cash              $1,066,666.66  $1,066,666.66",
    "    Government bonds  $1,088,435.38  $1,066,666.67",
    "      held before     $1,302,314.23  $1,276,267.94",
    "      held after      $2,390,749.61  $2,342,934.61",
  ]
}
