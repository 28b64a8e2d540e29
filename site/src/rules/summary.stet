// What a year adds up to, counting both firms.
import ./calendar { Day }
import ./money { Cents }
import ./preview { Preview }
import ./replay { Entry }
import ./settling { held_worth }
import ./terms { Firm }

// The averages are over every business day. `worst_day` is the earliest, if there's a tie.
pub data Summary {
  worst_uncovered: Cents = 0,
  worst_day: Day? = none,
  average_uncovered: Cents = 0,
  average_cover: Cents = 0,
  deliveries: Int = 0,
  returns: Int = 0,
}

pub fn Summary.new(preview: Preview) -> Summary {
  spec ours = preview.entries(:ours)
  spec theirs = preview.entries(:theirs)
  claim result.deliveries == ours.count(is_delivery) + theirs.count(is_delivery)
  claim result.returns == ours.count(is_return) + theirs.count(is_return)
  claim result.average_cover == (ours.sum(market_value) + theirs.sum(market_value)) / ours.size
  claim result.average_uncovered == (ours.sum(shortfall) + theirs.sum(shortfall)) / ours.size
  claim has_the_worst(result, preview, ours.size)

  days = preview.market.quotes.size
  var summary = Summary {}, total_uncovered = 0, total_cover = 0
  for day in 0..days {
    // Each claim holds of the days so far.
    invariant summary.deliveries
      == ours[..day].count(is_delivery) + theirs[..day].count(is_delivery)
    invariant summary.returns == ours[..day].count(is_return) + theirs[..day].count(is_return)
    invariant total_cover == ours[..day].sum(market_value) + theirs[..day].sum(market_value)
    invariant total_uncovered == ours[..day].sum(shortfall) + theirs[..day].sum(shortfall)
    invariant has_the_worst(summary, preview, day)

    for firm in Firm.all {
      entry = preview.entries(firm)[day]
      total_uncovered += entry.uncovered()
      total_cover += entry.cover()
      if entry.transfer() > 0 { summary.deliveries += 1 }
      if entry.transfer() < 0 { summary.returns += 1 }
      if entry.uncovered() > summary.worst_uncovered {
        summary.worst_uncovered = entry.uncovered()
        summary.worst_day = day
      }
    }
  }

  Summary {
    ..summary,
    average_uncovered: total_uncovered / days,
    average_cover: total_cover / days,
  }
}

pub fn Summary.calls(self) -> Int { @deliveries + @returns }

spec fn is_delivery(entry: Entry) -> Bool { entry.call is some(call) and call.transfer > 0 }
spec fn is_return(entry: Entry) -> Bool { entry.call is some(call) and call.transfer < 0 }
spec fn market_value(entry: Entry) -> Int { entry.after.sum(held_worth) }
spec fn shortfall(entry: Entry) -> Int { max(0, entry.owed - market_value(entry)) }

spec fn shortfall_on(preview: Preview, day: Int) -> Int {
  max(shortfall(preview.entries(:ours)[day]), shortfall(preview.entries(:theirs)[day]))
}

// Whether a summary has the most that's uncovered in the first `days`, and the first day it is.
spec fn has_the_worst(summary: Summary, preview: Preview, days: Int) -> Bool {
  worst = summary.worst_uncovered
  is_reached = match summary.worst_day {
    none => worst == 0
    some(day) => day < days
      and worst > 0
      and shortfall_on(preview, day) == worst
      and every earlier in 0..day { shortfall_on(preview, earlier) < worst }
  }

  is_reached and every day in 0..days { shortfall_on(preview, day) <= worst }
}
