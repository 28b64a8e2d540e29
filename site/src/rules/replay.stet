// Plays a year's market through the terms, a day at a time.
import ./assets { Holding, settle, value_of, worth_of }
import ./calendar { Day }
import ./calls { Call, follows, work_out }
import ./market { Market }
import ./money { Cents }
import ./terms { Duties, Firm, Terms }

// One firm's day. `before` and `after` are what it has handed over, at that day's prices. There's
// no `call` unless it's a valuation day and the firm gives collateral.
pub data Entry {
  owed: Cents,
  duties: Duties,
  before: List<Holding>,
  call: Call?,
  after: List<Holding>,
}

pub fn Entry.transfer(self) -> Int { @call?.transfer else 0 }

// What the other firm could sell the collateral for. The discounts play no part in that.
pub fn Entry.cover(self) -> Cents { @after.sum(worth_of) }

pub fn Entry.uncovered(self) -> Cents { max(0, @owed - @cover()) }

// Returns an entry for each of the market's days.
pub fn replay(terms: Terms, market: Market, firm: Firm) -> List<Entry> {
  claim obeys_all_year(result, terms, market, firm)

  var entries = List<Entry>()
  for day in 0..market.quotes.size {
    before = match entries.last() {
      some(yesterday) => repriced(yesterday.after, market, day)
      none => terms.accepted.map(accepted => Holding(accepted.asset, accepted.discount, 0))
    }

    entries.push(play_day(terms, market, firm, day, before))
  }

  entries
}

fn play_day(
  terms: Terms,
  market: Market,
  firm: Firm,
  day: Day,
  take before: List<Holding>,
) -> Entry {
  claim obeys(result, terms, market, firm, day)

  owed = market.quotes[day].owed_by(firm)
  duties = terms.duties(firm, day >= market.downgrade_day)
  if not terms.binds(firm) or not duties.schedule.includes(day) {
    return Entry { owed, duties, before, call: none, after: before }
  }

  call = work_out(duties.limits, owed, before.sum(value_of))
  after = settle(before, call.transfer, duties.is_cash_only)
  Entry { owed, duties, before, call, after }
}

fn repriced(holdings: [Holding], market: Market, day: Day) -> List<Holding> {
  (yesterday, today) = (market.quotes[day - 1], market.quotes[day])
  holdings.map(holding => {
    worth = holding.worth * today.price(holding.asset) / yesterday.price(holding.asset)
    Holding(holding.asset, holding.discount, worth)
  })
}

pub spec fn obeys_all_year(entries: [Entry], terms: Terms, market: Market, firm: Firm) -> Bool {
  entries.size == market.quotes.size
    and every day in 0..entries.size { obeys(entries[day], terms, market, firm, day) }
}

// There's a call on each valuation day and on no other. It follows that day's limits, and changes
// what the collateral counts for by exactly its transfer.
spec fn obeys(entry: Entry, terms: Terms, market: Market, firm: Firm, day: Day) -> Bool {
  duties = terms.duties(firm, day >= market.downgrade_day)
  is_due = terms.binds(firm) and duties.schedule.includes(day)
  held = entry.before.sum(value_of)
  is_settled = match entry.call {
    none => not is_due and entry.after == entry.before
    some(call) => is_due
      and follows(call, duties.limits, entry.owed, held)
      and entry.after.sum(value_of) == held + call.transfer
  }

  day < market.quotes.size
    and entry.owed == market.quotes[day].owed_by(firm)
    and entry.duties == duties
    and is_settled
}
