// What a year adds up to, counting both firms.
import ./calendar { Day }
import ./money { Cents }
import ./preview { Preview }
import ./terms { Firm }

// The averages are over every business day. `worst_day` is the earliest, if there's a tie.
pub data Summary {
  worst_uncovered: Cents = 0,
  worst_day: Day? = none,
  average_uncovered: Cents = 0,
  average_cover: Cents = 0,
  deliveries: Int = 0,
  returns: Int = 0,
}

pub fn Summary.new(preview: Preview) -> Summary {
  days = preview.market.quotes.size
  var summary = Summary {}, total_uncovered = 0, total_cover = 0
  for day in 0..days {
    for firm in Firm.all {
      entry = preview.entries(firm)[day]
      total_uncovered += entry.uncovered()
      total_cover += entry.cover()
      if entry.transfer() > 0 { summary.deliveries += 1 }
      if entry.transfer() < 0 { summary.returns += 1 }
      if entry.uncovered() > summary.worst_uncovered {
        summary.worst_uncovered = entry.uncovered()
        summary.worst_day = day
      }
    }
  }

  Summary {
    ..summary,
    average_uncovered: total_uncovered / days,
    average_cover: total_cover / days,
  }
}

pub fn Summary.calls(self) -> Int { @deliveries + @returns }
