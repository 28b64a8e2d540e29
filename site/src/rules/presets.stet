// Sets of choices to start from.
import ./assets { Asset, percent }
import ./calls { Rounding }
import ./choices { Choices, Measure, Switch }
import ./money { million, thousand }

pub table Preset | label: Str | summary: Str {
  strict         | "Strict"   | "No thresholds, valued daily, in cash and government bonds"
  balanced       | "Balanced" | "Moderate thresholds, valued weekly, and tighter after a downgrade"
  relaxed        | "Relaxed"  | "High thresholds, valued monthly, in any asset, with no downgrade clause"
}

pub fn Preset.choices(self) -> Choices {
  match self {
    :strict => strict()
    :balanced => balanced()
    :relaxed => relaxed()
  }
}

fn balanced() -> Choices {
  Choices {
    switched_on: all_but([:accept(:shares), :tighten(:no_minimum), :tighten(:cash_only)]),
    our_threshold: 2 * million,
    their_threshold: 3 * million,
    lower_threshold: 500 * thousand,
    minimum: 250 * thousand,
    rounding: Rounding { step: 50 * thousand, direction: :protective },
    schedule: :weekly(:wednesday),
    discounts: [0, 2 * percent, 8 * percent, 15 * percent],
  }
}

fn strict() -> Choices {
  Choices {
    ..balanced(),
    switched_on: all_but([:thresholds, :downgrade, :accept(:corporate_bonds), :accept(:shares)]),
    minimum: 100 * thousand,
    rounding: Rounding { step: 10 * thousand, direction: :protective },
    schedule: :daily,
  }
}

fn relaxed() -> Choices {
  Choices {
    ..balanced(),
    switched_on: all_but([:downgrade]),
    our_threshold: 4 * million,
    their_threshold: 4 * million,
    minimum: 1 * million,
    rounding: Rounding { step: 250 * thousand, direction: :nearest },
    schedule: :monthly,
  }
}

pub fn all_switches() -> List<Switch> {
  var switches: List<Switch> = [:two_way, :thresholds, :minimum, :rounding, :downgrade]
  for asset in Asset.all { switches.push(:accept(asset)) }
  for measure in Measure.all { switches.push(:tighten(measure)) }
  switches + [:settling, :cap]
}

// No preset allows time to settle, or has a cap.
fn all_but(off: [Switch]) -> Set<Switch> {
  Set.of(all_switches().filter(switch => switch is not (:settling | :cap) and not off.has(switch)))
}
