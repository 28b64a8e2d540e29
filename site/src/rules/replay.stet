// Plays a year's market through the terms, a day at a time.
import ./assets { Accepted, Holding, is_shared_out, settle, value_of, worth_of }
import ./calendar { Day }
import ./calls { Call, follows, work_out }
import ./market { Market, Quote }
import ./money { Cents }
import ./terms { Duties, Firm, Terms }

// One firm's day. `before` and `after` are what it has handed over, at that day's prices. There's
// no `call` unless it's a valuation day and the firm gives collateral.
pub data Entry {
  owed: Cents,
  duties: Duties,
  before: List<Holding>,
  call: Call?,
  after: List<Holding>,
}

pub fn Entry.transfer(self) -> Int { @call?.transfer else 0 }

// What the other firm could sell the collateral for. The discounts play no part in that.
pub fn Entry.cover(self) -> Cents { @after.sum(worth_of) }

pub fn Entry.uncovered(self) -> Cents { max(0, @owed - @cover()) }

// Returns an entry for each of the market's days.
pub fn replay(terms: Terms, market: Market, firm: Firm) -> List<Entry> {
  claim obeys_all_year(result, terms, market, firm)

  var entries = List<Entry>()
  for day in 0..market.quotes.size {
    before = match entries.last() {
      some(yesterday) => repriced(yesterday.after, market, day)
      none => terms.accepted.map(accepted => Holding(accepted.asset, accepted.discount, 0))
    }

    entries.push(play_day(terms, market, firm, day, before))
  }

  entries
}

fn play_day(
  terms: Terms,
  market: Market,
  firm: Firm,
  day: Day,
  take before: List<Holding>,
) -> Entry {
  proved require are_accepted(before, terms.accepted)
  claim result.before == old before
  claim obeys(result, terms, market, firm, day)

  owed = market.quotes[day].owed_by(firm)
  duties = terms.duties(firm, day >= market.downgrade_day)
  if not terms.binds(firm) or not duties.schedule.includes(day) {
    return Entry { owed, duties, before, call: none, after: before }
  }

  call = work_out(duties.limits, owed, before.sum(value_of))
  after = settle(before, call.transfer, duties.is_cash_only)
  Entry { owed, duties, before, call, after }
}

fn repriced(holdings: [Holding], market: Market, day: Day) -> List<Holding> {
  claim is_carried(holdings, result, market.quotes[day - 1], market.quotes[day])

  (yesterday, today) = (market.quotes[day - 1], market.quotes[day])
  holdings.map(holding => {
    worth = holding.worth * today.price(holding.asset) / yesterday.price(holding.asset)
    Holding(holding.asset, holding.discount, worth)
  })
}

pub spec fn obeys_all_year(entries: [Entry], terms: Terms, market: Market, firm: Firm) -> Bool {
  entries.size == market.quotes.size
    and every day in 0..entries.size { obeys(entries[day], terms, market, firm, day) }
    and every day in 0..entries.size { opens_as_it_closed(entries, market, day) }
}

// The year starts with no collateral, and after that only prices change it overnight.
spec fn opens_as_it_closed(entries: [Entry], market: Market, day: Int) -> Bool {
  if day == 0 { return entries[0].before.all(holding => holding.worth == 0) }
  is_carried(
    entries[day - 1].after,
    entries[day].before,
    market.quotes[day - 1],
    market.quotes[day],
  )
}

// Each asset's worth moves in step with its own price, and any fraction of a cent is dropped.
spec fn is_carried(closing: [Holding], opening: [Holding], yesterday: Quote, today: Quote) -> Bool {
  opening.size == closing.size and every at in 0..closing.size {
    asset = closing[at].asset
    opening[at].asset == asset
      and opening[at].discount == closing[at].discount
      and opening[at].worth
        == closing[at].worth * today.prices[Int(asset)] / yesterday.prices[Int(asset)]
  }
}

// There's a holding for each acceptable asset, at its discount, and for nothing else.
spec fn are_accepted(holdings: [Holding], accepted: [Accepted]) -> Bool {
  holdings.size == accepted.size and every at in 0..holdings.size {
    holdings[at].asset == accepted[at].asset and holdings[at].discount == accepted[at].discount
  }
}

// There's a call on each valuation day and on no other. It follows that day's limits, and changes
// what the collateral counts for by exactly its transfer.
spec fn obeys(entry: Entry, terms: Terms, market: Market, firm: Firm, day: Day) -> Bool {
  duties = terms.duties(firm, day >= market.downgrade_day)
  is_due = terms.binds(firm) and duties.schedule.includes(day)
  held = entry.before.sum(value_of)
  is_settled = match entry.call {
    none => not is_due and entry.after == entry.before
    some(call) => is_due
      and follows(call, duties.limits, entry.owed, held)
      and entry.after.sum(value_of) == held + call.transfer
      and is_shared_out(call.transfer, entry.before, entry.after, duties.is_cash_only)
  }

  day < market.quotes.size
    and entry.owed == market.quotes[day].owed_by(firm)
    and entry.duties == duties
    and are_accepted(entry.before, terms.accepted)
    and are_accepted(entry.after, terms.accepted)
    and is_settled
}

// No collateral appears or vanishes. While prices hold still, it counts for just what has been
// delivered so far, less what has been returned.
pub proof fn only_transfers_move_collateral(
  entries: [Entry],
  terms: Terms,
  market: Market,
  firm: Firm,
  day: Day,
) {
  require obeys_all_year(entries, terms, market, firm) and day < entries.size
  require every earlier in 0..=day { market.quotes[earlier].prices == market.quotes[0].prices }
  claim entries[day].after.sum(value_of) == entries[..day + 1].sum(entry => entry.transfer())

  if day > 0 {
    only_transfers_move_collateral(entries, terms, market, firm, day - 1)
    prove entries[day].before == entries[day - 1].after
  }
}
