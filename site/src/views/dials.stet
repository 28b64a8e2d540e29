// The figures that the form sets, each by typing or with a slider.
import ../rules/assets { Asset, max_discount, percent }
import ../rules/calendar { max_time }
import ../rules/choices { Choices }
import ../rules/money { Cents, dollar, max_amount, thousand }
import ../rules/terms { Firm }
import ../words/figures { days, dollars, percentage, read_amount, read_discount, read_time }

pub type Dial =
  | threshold(Firm)
  | lower_threshold
  | minimum
  | rounding_step
  | cap
  | discount(Asset)
  | time(Asset)

pub fn Dial.get(self, choices: Choices) -> Int {
  match self {
    :threshold(:ours) => choices.our_threshold
    :threshold(:theirs) => choices.their_threshold
    :lower_threshold => choices.lower_threshold
    :minimum => choices.minimum
    :rounding_step => choices.rounding.step
    :cap => choices.cap
    :discount(asset) => choices.discount(asset)
    :time(asset) => choices.time(asset)
  }
}

// `figure` has to be one that its kind has read, or one of its stops.
pub fn Dial.set(self, edit choices: Choices, figure: Int) {
  match self {
    :threshold(:ours) => choices.our_threshold = figure
    :threshold(:theirs) => choices.their_threshold = figure
    :lower_threshold => choices.lower_threshold = figure
    :minimum => choices.minimum = figure
    :rounding_step => choices.rounding.step = figure
    :cap => choices.cap = figure
    :discount(asset) => choices.discounts[Int(asset)] = figure
    :time(asset) => choices.times[Int(asset)] = figure
  }
}

pub table Dial.kind(self) -> Kind {
  :threshold(_) or :lower_threshold or :minimum => :sum(least: 0)
  :rounding_step or :cap                        => :sum(least: 1)
  :discount(_)                                  => :percentage
  :time(_)                                      => :days
}

// Where the slider can rest. Other figures can be typed.
pub fn Dial.stops(self) -> List<Int> {
  match self {
    :threshold(_) | :lower_threshold => List.filled_by(41, at => at * 250 * thousand)
    :minimum => List.filled_by(41, at => at * 50 * thousand)
    :discount(_) => List.filled_by(101, at => at * percent / 2)
    :time(_) => List.filled_by(max_time + 1, at => at)
    :rounding_step => usual_steps.map(step => step * dollar)
    :cap => List.filled_by(40, at => (at + 1) * 250 * thousand)
  }
}

const usual_steps = [
  1, 100, 1000, 5000, 10_000, 25_000, 50_000, 100_000, 250_000, 500_000, 1_000_000,
]

pub fn Dial.nearest_stop(self, figure: Int) -> Int {
  stops = @stops()
  var nearest = 0
  for at, stop in stops {
    if (stop - figure).abs() < (stops[nearest] - figure).abs() { nearest = at }
  }

  nearest
}

// The kind of figure that a dial has, which decides how it's written and what may be typed.
pub type Kind = sum(least: Cents) | percentage | days

pub fn Kind.write(self, figure: Int) -> Text {
  match self {
    :sum(_) => dollars(figure)
    :percentage => percentage(figure)
    :days => days(figure)
  }
}

pub fn Kind.read(self, typed: Str) -> Int? {
  match self {
    :sum(least) => if read_amount(typed) is some(amount) and amount >= least {
      amount
    } else {
      none
    }
    :percentage => try read_discount(typed)
    :days => try read_time(typed)
  }
}

pub fn Kind.advice(self) -> Text {
  match self {
    :sum(least) =>
      "Enter {dollars(least)} to {dollars(max_amount)} in whole cents, as in 250,000 or 1.5m."
    :percentage => "Enter 0% to {percentage(max_discount)}, to two decimal places."
    :days => "Enter 0 to {max_time} whole business days."
  }
}
