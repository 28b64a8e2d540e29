// What becomes of each part of a call in a Preview's year, under any prices. These claims go from
// the day that a part is called straight to the later days, so none takes the queues on trust.
import ./assets { is_settled }
import ./calendar { Day }
import ./preview { Preview }
import ./replay { Entry }
import ./settling { Part, amount_of, would_count_for }
import ./terms { Firm }

// Whether this was a part of its day's call, for the asset at `at`.
spec fn was_called(part: Part, entries: [Entry], at: Int) -> Bool {
  part.amount != 0 and part.called < entries.size and entries[part.called].parts.get(at) == part
}

// What was called for the asset at `at` on a day, which may be before the year began.
spec fn called_on(day: Int, entries: [Entry], at: Int) -> Int {
  if day < 0 or entries[day].call is none { 0 } else { entries[day].parts[at].amount }
}

// A part is on its way from the evening that it's called until the day that it's due, even if
// that's after the year's end, or after a downgrade. Nothing else is ever on its way.
pub proof fn a_part_waits_until_it_is_due(
  preview: Preview,
  firm: Firm,
  day: Day,
  at: Int,
  part: Part,
) {
  require day < preview.market.quotes.size and 0 <= at < preview.terms.accepted.size

  spec entries = preview.entries(firm)
  spec is_real = was_called(part, entries, at)

  claim entries[day].opening[at].on_its_way.has(part) == (is_real and part.called < day <= part.due)
  claim entries[day].before[at].on_its_way.has(part) == (is_real and part.called < day < part.due)
  claim entries[day].after[at].on_its_way.has(part) == (is_real and part.called <= day < part.due)

  if day > 0 {
    a_part_waits_until_it_is_due(preview, firm, day - 1, at, part)
  }
}

// A call counts each waiting part once, oldest first, and its own parts add up to it.
pub proof fn a_call_counts_what_is_on_its_way(preview: Preview, firm: Firm, day: Day, at: Int) {
  require day < preview.market.quotes.size and 0 <= at < preview.terms.accepted.size
  require preview.entries(firm)[day].call is not none

  spec entry = preview.entries(firm)[day]
  spec waiting = entry.before[at].on_its_way

  claim every later in 1..waiting.size { waiting[later - 1].called < waiting[later].called }
  claim entry.counted[at].value == would_count_for(entry.before[at].holding.value, waiting)
  claim entry.parts.sum(amount_of) == entry.transfer()

  // No return asks an asset for more than it counts for, with the earlier returns taken off.
  claim entry.counted[at].value + entry.parts[at].amount >= 0
}

// Before the valuation, a holding changes by just the part that was called its asset's time ago.
// After it, it changes by just that day's part, if its time is 0. So each part settles once.
pub proof fn a_part_settles_on_its_day(preview: Preview, firm: Firm, day: Day, at: Int) {
  require day < preview.market.quotes.size and 0 <= at < preview.terms.accepted.size

  spec entries = preview.entries(firm)
  spec entry = entries[day]
  spec time = preview.terms.time_for(preview.terms.accepted[at].asset)
  spec part = called_on(day - time, entries, at)

  claim is_settled(
    if time > 0 { part } else { 0 },
    entry.opening[at].holding,
    entry.before[at].holding,
  )
  claim is_settled(
    if time > 0 { 0 } else { part },
    entry.before[at].holding,
    entry.after[at].holding,
  )

  if entry.opening[at].on_its_way.first() is some(oldest) {
    a_part_waits_until_it_is_due(preview, firm, day, at, oldest)
  }

  if part != 0 {
    a_part_waits_until_it_is_due(preview, firm, day, at, entries[day - time].parts[at])
  }
}
