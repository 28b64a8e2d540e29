// Plays a year's market through the terms, a day at a time.
import ./assets { Accepted, Holding, is_shared_out, share_out, value_of }
import ./calendar { Day, DueDay }
import ./calls { Call, follows, work_out }
import ./market { Market, Quote }
import ./money { Cents }
import ./settling {
  Part, Position, amount_of, are_queued, calling_loses_nothing, has_no_lapse, held_and_on_its_way,
  held_worth, settles_what_is_due, settling_loses_nothing, takes_on, would_count_for,
}
import ./terms { Duties, Firm, Terms }

// One firm's day, at that day's prices. Each list has an item for each acceptable asset, apart from
// `counted` and `parts`, which are empty if there's no call. There's none unless it's a valuation
// day and the firm gives collateral.
pub data Entry {
  owed: Cents,
  duties: Duties,
  opening: List<Position>,
  before: List<Position>,       // Once the parts that are due have settled.
  counted: List<Holding> = [],  // What the call goes by.
  call: Call? = none,
  parts: List<Part> = [],
  after: List<Position>,
}

pub fn Entry.transfer(self) -> Int { @call?.transfer else 0 }

// What the other firm could sell the collateral for. The discounts play no part in that, and nor
// does what's on its way.
pub fn Entry.cover(self) -> Cents { @after.sum(held_worth) }

pub fn Entry.uncovered(self) -> Cents { max(0, @owed - @cover()) }

// As much of what's uncovered as there are deliveries on their way.
pub fn Entry.awaited(self) -> Cents {
  min(@uncovered(), @after.sum(position => position.on_its_way.sum(part => max(0, part.amount))))
}

// When the last part of the day's transfer is due.
pub fn Entry.last_due(self) -> DueDay? {
  @parts.filter(part => part.amount != 0).map(part => part.due).max()
}

// Returns an entry for each of the market's days.
pub fn replay(terms: Terms, market: Market, firm: Firm) -> List<Entry> {
  claim obeys_all_year(result, terms, market, firm)

  var entries = List<Entry>()
  for day in 0..market.quotes.size {
    opening = match entries.last() {
      some(yesterday) => repriced(yesterday.after, market, day)
      none =>
        terms.accepted.map(item => Position { holding: Holding(item.asset, item.discount, 0) })
    }

    entries.push(play_day(terms, market, firm, day, opening))
  }

  entries
}

fn play_day(
  terms: Terms,
  market: Market,
  firm: Firm,
  day: Day,
  take opening: List<Position>,
) -> Entry {
  proved require are_accepted(opening, terms.accepted) and are_timely(opening, terms, day, day)
  claim result.opening == old opening
  claim obeys(result, terms, market, firm, day)

  owed = market.quotes[day].owed_by(firm)
  duties = terms.duties(firm, day >= market.downgrade_day)
  before = opening.map(position => position.settled_on(day))
  if not terms.binds(firm) or not duties.schedule.includes(day) {
    return Entry { owed, duties, opening, before, after: before }
  }

  counted = before.map(position => position.counted())
  call = work_out(duties.limits, owed, counted.sum(value_of))
  amounts = share_out(counted, call.transfer, duties.is_cash_only)
  parts = List.filled_by(amounts.size, at => {
    Part { amount: amounts[at], called: day, due: day + terms.time_for(counted[at].asset) }
  })

  after = List.filled_by(parts.size, at => before[at].called_for(parts[at]))
  Entry { owed, duties, opening, before, counted, call, parts, after }
}

fn repriced(positions: [Position], market: Market, day: Day) -> List<Position> {
  claim is_carried(positions, result, market.quotes[day - 1], market.quotes[day])

  (yesterday, today) = (market.quotes[day - 1], market.quotes[day])
  positions.map(position => {
    holding = position.holding
    worth = holding.worth * today.price(holding.asset) / yesterday.price(holding.asset)
    Position { ..position, holding: Holding(holding.asset, holding.discount, worth) }
  })
}

pub spec fn obeys_all_year(entries: [Entry], terms: Terms, market: Market, firm: Firm) -> Bool {
  entries.size == market.quotes.size
    and every day in 0..entries.size { obeys(entries[day], terms, market, firm, day) }
    and every day in 0..entries.size { opens_as_it_closed(entries, market, day) }
}

// The year starts with no collateral, and after that only prices change it overnight.
spec fn opens_as_it_closed(entries: [Entry], market: Market, day: Int) -> Bool {
  if day == 0 {
    return entries[0].opening.all(it => it.holding.worth == 0 and it.on_its_way.is_empty())
  }

  is_carried(
    entries[day - 1].after,
    entries[day].opening,
    market.quotes[day - 1],
    market.quotes[day],
  )
}

// Each asset's worth moves in step with its own price, and any fraction of a cent is dropped. The
// parts on their way are fixed sums.
spec fn is_carried(
  closing: [Position],
  opening: [Position],
  yesterday: Quote,
  today: Quote,
) -> Bool {
  opening.size == closing.size and every at in 0..closing.size {
    (was, now) = (closing[at].holding, opening[at].holding)
    now.asset == was.asset
      and now.discount == was.discount
      and now.worth == was.worth * today.prices[Int(was.asset)] / yesterday.prices[Int(was.asset)]
      and opening[at].on_its_way == closing[at].on_its_way
  }
}

// There's a holding for each acceptable asset, at its discount, and for nothing else.
spec fn are_accepted(positions: [Position], accepted: [Accepted]) -> Bool {
  positions.size == accepted.size and every at in 0..positions.size {
    positions[at].holding.asset == accepted[at].asset
      and positions[at].holding.discount == accepted[at].discount
  }
}

spec fn are_timely(positions: [Position], terms: Terms, day: Int, first_due: Int) -> Bool {
  every at in 0..positions.size {
    are_queued(
      positions[at].on_its_way,
      terms.time_for(positions[at].holding.asset),
      day,
      first_due,
    )
  }
}

// What's due settles first. Then there's a call on each valuation day, and on no other.
spec fn obeys(entry: Entry, terms: Terms, market: Market, firm: Firm, day: Day) -> Bool {
  duties = terms.duties(firm, day >= market.downgrade_day)
  is_valued = terms.binds(firm) and duties.schedule.includes(day)
  day < market.quotes.size
    and entry.owed == market.quotes[day].owed_by(firm)
    and entry.duties == duties
    and are_accepted(entry.opening, terms.accepted)
    and are_accepted(entry.before, terms.accepted)
    and are_accepted(entry.after, terms.accepted)
    and are_timely(entry.opening, terms, day, day)
    and are_timely(entry.before, terms, day, day + 1)
    and are_timely(entry.after, terms, day + 1, day + 1)
    and every at in 0..entry.before.size {
      settles_what_is_due(entry.opening[at], entry.before[at], day)
    }
    and match entry.call {
      none => not is_valued and entry.parts.is_empty() and entry.after == entry.before
      some(call) => is_valued and is_called(call, entry, terms, day)
    }
}

// A call goes by what each asset would count for if its parts all settled. It follows that day's
// limits, and its parts add up to exactly its transfer.
spec fn is_called(call: Call, entry: Entry, terms: Terms, day: Day) -> Bool {
  amounts = entry.parts.map(part => part.amount)
  entry.counted.size == entry.before.size
    and entry.parts.size == entry.before.size
    and follows(call, entry.duties.limits, entry.owed, entry.counted.sum(value_of))
    and amounts.sum() == call.transfer
    and is_shared_out(call.transfer, entry.counted, amounts, entry.duties.is_cash_only)
    and every at in 0..entry.before.size {
      (before, part) = (entry.before[at], entry.parts[at])
      entry.counted[at].asset == before.holding.asset
        and entry.counted[at].value == would_count_for(before.holding.value, before.on_its_way)
        and part.called == day
        and part.due == day + terms.time_for(before.holding.asset)
        and takes_on(part, before, entry.after[at])
    }
}

// No collateral appears or vanishes. While prices hold still, what's held and what's on its way
// count for just what has been called so far, so nothing is called twice, and nothing lapses.
pub proof fn only_transfers_move_collateral(
  entries: [Entry],
  terms: Terms,
  market: Market,
  firm: Firm,
  day: Day,
) {
  require obeys_all_year(entries, terms, market, firm) and day < entries.size
  require every earlier in 0..=day { market.quotes[earlier].prices == market.quotes[0].prices }
  claim entries[day].after.sum(held_and_on_its_way)
    == entries[..day + 1].sum(entry => entry.transfer())
  claim every position in entries[day].after { has_no_lapse(position) }

  if day > 0 {
    only_transfers_move_collateral(entries, terms, market, firm, day - 1)
    prove entries[day].opening == entries[day - 1].after
  } else {
    prove every position in entries[0].opening {
      held_and_on_its_way(position) == 0 and has_no_lapse(position)
    }
  }

  a_day_loses_nothing(entries[day], terms, market, firm, day)
}

proof fn a_day_loses_nothing(entry: Entry, terms: Terms, market: Market, firm: Firm, day: Day) {
  require obeys(entry, terms, market, firm, day)
  require every position in entry.opening { has_no_lapse(position) }
  claim every position in entry.after { has_no_lapse(position) }
  claim entry.after.sum(held_and_on_its_way)
    == entry.opening.sum(held_and_on_its_way) + entry.transfer()

  prove every at in 0..entry.before.size {
    has_no_lapse(entry.before[at])
      and held_and_on_its_way(entry.before[at]) == held_and_on_its_way(entry.opening[at])
  } by {
    settling_loses_nothing(entry.opening[at], entry.before[at], day)
  }

  if entry.call is not none {
    prove every at in 0..entry.before.size {
      has_no_lapse(entry.after[at])
        and held_and_on_its_way(entry.after[at])
          == held_and_on_its_way(entry.before[at]) + entry.parts[at].amount
    } by {
      calling_loses_nothing(entry.parts[at], entry.before[at], entry.after[at])
    }

    prove entry.after.sum(held_and_on_its_way)
      == entry.before.sum(held_and_on_its_way) + entry.parts.sum(amount_of)
  }
}
