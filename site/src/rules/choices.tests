import ./calls { Limits }
import ./money { million, thousand }
import ./presets { Preset }
import ./terms { Duties }

fn with_every_measure() -> Choices {
  var choices = Preset.balanced.choices()
  for measure in Measure.all { choices.set(:tighten(measure), true) }
  choices
}

test "an option gets its figure back when it's switched on again" {
  var choices = Preset.balanced.choices()
  choices.set(:minimum, false)
  expect choices.terms().minimum is none
  choices.set(:minimum, true)
  expect choices.terms().minimum == 250 * thousand
}

test "the last asset can't be switched off" {
  var choices = Preset.relaxed.choices()
  for asset in Asset.all { choices.set(:accept(asset), false) }
  expect choices.terms().accepted == [Accepted { asset: :shares, discount: 1500 }]
}

test "a downgrade brings in each measure, for the counterparty alone" {
  terms = with_every_measure().terms()
  limits = Limits { threshold: 500 * thousand, minimum: none, rounding: terms.rounding }
  expect terms.duties(:theirs, true) == Duties { limits, schedule: :daily, is_cash_only: true }
  expect terms.duties(:ours, true) == terms.duties(:ours, false)
}

test "a measure that has nothing to tighten is left out" {
  var choices = Choices { ..with_every_measure(), lower_threshold: 3 * million, schedule: :daily }
  choices.set(:minimum, false)
  choices.set(:accept(:cash), false)
  nothing = Tightening {
    threshold: none,
    drops_minimum: false,
    is_daily: false,
    is_cash_only: false,
  }

  expect choices.terms().on_downgrade == nothing
}
