// The made-up years. Each has a shape that's drawn by hand, and noise that's the same every time.
import random
import ./assets { Asset }
import ./calendar { Day, days_in_year }
import ./money { Cents, max_amount, thousand }
import ./terms { Firm }

pub table Story | label: Str     | downgrade_day: Day | summary: Str {
  storm         | "Summer storm" | 149                | "A calm spring, then a downgrade as markets slide."
  shock         | "Sudden shock" | 193                | "A quiet year, until the debt trebles in a week."
  seesaw        | "Seesaw"       | 108                | "The debt keeps changing sides."
}

pub type Price = Int where it >= 1

// What the counterparty owes. It's negative when the counterparty is the one that's owed.
pub type Exposure = Int where -max_amount <= it <= max_amount

pub data Quote { exposure: Exposure, prices: [Price; 4] }

pub data Market { quotes: List<Quote>, downgrade_day: Day } where quotes.size <= days_in_year

pub fn Quote.owed_by(self, firm: Firm) -> Cents {
  max(0, if firm == :theirs { @exposure } else { -@exposure })
}

// Only one firm owes at a time, and it owes the whole of the net sum.
pub proof fn one_firm_owes_the_net_sum(quote: Quote) {
  claim quote.owed_by(:theirs) == 0 or quote.owed_by(:ours) == 0
  claim quote.owed_by(:theirs) - quote.owed_by(:ours) == quote.exposure
}

pub fn Quote.price(self, asset: Asset) -> Price { @prices[Int(asset)] }

// Each waypoint has a day and a level. The first is on day 0, and the last is after the year's end.
type Waypoints = List<(Int, Int)>

// The levels are in thousands of dollars.
fn Story.exposures(self) -> Waypoints {
  match self {
    :storm => [
      (0, 600), (34, 6400), (52, 3600), (84, -4300), (112, 1200), (146, 6200), (163, 13_200),
      (186, 9800), (202, 11_400), (236, 5200), (260, 4100),
    ]
    :shock => [
      (0, 1500), (50, 4700), (85, 1800), (110, -1600), (150, 3900), (192, 4300), (197, 13_900),
      (212, 12_600), (235, 8100), (260, 8800),
    ]
    :seesaw => [
      (0, -400), (28, 6800), (66, -6600), (104, 5400), (120, 9200), (164, -7100), (206, 7400),
      (240, -3800), (260, 1500),
    ]
  }
}

// How frightened the markets are, from 0 to 1000. The fright peaks a week after the downgrade.
fn Story.stresses(self) -> Waypoints {
  day: Int = @downgrade_day
  [(0, 0), (day - 12, 0), (day, 200), (day + 5, 1000), (day + 40, 450), (days_in_year, 300)]
}

// How far an asset's price falls at the height of the fright, in percent.
table fall_of(asset: Asset) -> Int {
  :cash             => 0
  :government_bonds => 3
  :corporate_bonds  => 12
  :shares           => 30
}

pub fn Story.market(self) -> Market {
  (exposures, stresses) = (@exposures(), @stresses())
  var rng = random.new(Int(self) + 7)
  var quotes = List<Quote>(), exposure_noise = 0, stress_noise = 0
  for day in 0..days_in_year {
    exposure_noise = exposure_noise * 4 / 5 + rng.between(-420 * thousand, 420 * thousand)
    stress_noise = stress_noise * 9 / 10 + rng.between(-30, 30)
    stress = level_on(day, stresses) + stress_noise
    var prices: [Price; 4] = [1; 4]
    for asset in Asset.all { prices[Int(asset)] = 100_000 - fall_of(asset) * stress }
    quotes.push(Quote { exposure: level_on(day, exposures) * thousand + exposure_noise, prices })
  }

  Market { quotes, downgrade_day: @downgrade_day }
}

fn level_on(day: Day, waypoints: Waypoints) -> Int {
  next = waypoints.partition_point(waypoint => waypoint.0 <= day)
  ((from_day, from), (to_day, to)) = (waypoints[next - 1], waypoints[next])
  from + (to - from) * (day - from_day) / (to_day - from_day)
}
