// What someone who holds the term sheet can count on in the replayed year. Each promise goes from a
// Preview's clauses straight to its days, so none takes `Terms.duties` or `is_true_of` on trust.
import ./assets { Accepted, value_of }
import ./calendar { Day, Schedule, Time }
import ./calls { Cap, Limits, Rounding, follows }
import ./money { Amount }
import ./preview { Preview }
import ./settling { held_value }
import ./terms { Firm }

// Whether the sheet's downgrade section applies.
spec fn is_overridden(preview: Preview, firm: Firm, day: Day) -> Bool {
  preview.clauses.has(:downgrade) and firm == :theirs and day >= preview.market.downgrade_day
}

// Whether these are the limits that the sheet gives a firm for a day.
spec fn are_stated(limits: Limits, preview: Preview, firm: Firm, day: Day) -> Bool {
  (clauses, overrides) = (preview.clauses, is_overridden(preview, firm, day))
  is_lowered = overrides and any lower: Amount { clauses.has(:lower_threshold(lower)) }
  is_waived = overrides and clauses.has(:no_minimum)
  has_threshold = every amount: Amount {
    (limits.threshold == amount)
      == if is_lowered {
        clauses.has(:lower_threshold(amount))
      } else {
        clauses.has(:threshold(firm, amount))
      }
  }

  has_minimum = every amount: Amount {
    (limits.minimum == amount) == (clauses.has(:minimum(amount)) and not is_waived)
  }

  has_rounding = every rounding: Rounding {
    (limits.rounding == rounding) == clauses.has(:rounding(rounding))
  }

  has_cap = every cap: Cap { (limits.cap == cap) == clauses.has(:cap(cap)) }
  has_threshold and has_minimum and has_rounding and has_cap
}

pub proof fn calls_fall_on_the_sheets_days(
  preview: Preview,
  firm: Firm,
  day: Day,
  schedule: Schedule,
) {
  require day < preview.market.quotes.size and preview.clauses.has(:valuation(schedule))

  spec is_daily = is_overridden(preview, firm, day) and preview.clauses.has(:daily_valuation)
  spec gives = firm == :theirs or preview.clauses.has(:both_give)

  claim preview.clauses.has(:both_give) != preview.clauses.has(:one_gives)
  claim (preview.entries(firm)[day].call is not none)
    == (gives and (is_daily or schedule.includes(day)))
}

// A call counts all that has been given, even once new deliveries have to be in cash.
pub proof fn calls_follow_the_sheet(preview: Preview, firm: Firm, day: Day) {
  require day < preview.market.quotes.size

  spec entry = preview.entries(firm)[day]

  claim are_stated(entry.duties.limits, preview, firm, day)
  claim if entry.call is some(call) {
    follows(call, entry.duties.limits, entry.owed, entry.counted.sum(value_of))
  }
}

// Where the sheet promises a transfer that day, nothing is ever on its way. A call goes by what's
// held, and changes what that counts for by exactly its transfer.
pub proof fn a_transfer_that_day_is_kept(preview: Preview, firm: Firm, day: Day) {
  require day < preview.market.quotes.size and preview.clauses.has(:settles_that_day)

  spec entry = preview.entries(firm)[day]

  claim entry.before == entry.opening
    and every position in entry.after { position.on_its_way.is_empty() }
  claim entry.call is none or entry.counted.sum(value_of) == entry.before.sum(held_value)
  claim entry.after.sum(held_value) == entry.before.sum(held_value) + entry.transfer()

  prove every at in 0..entry.opening.size {
    preview.terms.time_for(entry.opening[at].holding.asset) == 0
  }

  prove every at in 0..entry.opening.size {
    entry.opening[at].on_its_way.is_empty() and entry.before[at] == entry.opening[at]
  }

  if entry.call is not none {
    prove every at in 0..entry.before.size {
      entry.counted[at].value == entry.before[at].holding.value
    }

    prove every at in 0..entry.before.size {
      entry.after[at].holding.value == entry.before[at].holding.value + entry.parts[at].amount
    }
  }
}

// Neither firm is ever called for more than the sheet's cap, even with all of a call's parts added.
pub proof fn no_delivery_is_over_the_cap(preview: Preview, firm: Firm, day: Day, cap: Cap) {
  require day < preview.market.quotes.size and preview.clauses.has(:cap(cap))

  spec entry = preview.entries(firm)[day]

  claim entry.transfer() <= cap and entry.parts.sum(part => part.amount) <= cap
}

// A whole delivery is cut only if the sheet warns of that, and the warning is true.
pub proof fn a_cap_that_stops_deliveries_is_on_the_sheet(preview: Preview, firm: Firm, day: Day) {
  require day < preview.market.quotes.size

  spec entry = preview.entries(firm)[day]
  spec is_warned = preview.clauses.has(:no_multiple_fits)
    or (preview.clauses.has(:cut_under_minimum) and entry.duties.limits.minimum is not none)

  claim if is_warned {
    entry.transfer() <= 0
  } else {
    (entry.call?.cut else 0) == 0 or entry.transfer() > 0
  }
}

pub proof fn assets_are_the_sheets(preview: Preview, firm: Firm, day: Day, accepted: Accepted) {
  require day < preview.market.quotes.size

  spec entry = preview.entries(firm)[day]

  claim preview.clauses.has(:accepts(accepted)) == entry.before.any(
    held => held.holding.asset == accepted.asset and held.holding.discount == accepted.discount
  )
  claim preview.clauses.has(:accepts(accepted)) == entry.after.any(
    held => held.holding.asset == accepted.asset and held.holding.discount == accepted.discount
  )
}

// Where the sheet is silent on discounts or odd cents, the year has none.
pub proof fn no_cent_turns_on_a_missing_clause(preview: Preview, firm: Firm, day: Day) {
  require day < preview.market.quotes.size

  spec entry = preview.entries(firm)[day]

  claim preview.clauses.has(:whole_holding)
    or every held in entry.opening + entry.before + entry.after {
      held.holding.value == held.holding.worth
    }

  claim preview.clauses.has(:odd_return) or entry.after.size <= 1
  claim preview.clauses.has(:odd_delivery)
    or entry.after.size <= 1
    or entry.transfer().abs() % entry.after.size == 0
}

// Each part is due as long after its call as the sheet says, or that day if the sheet says that.
pub proof fn parts_take_the_sheets_time(
  preview: Preview,
  firm: Firm,
  day: Day,
  at: Int,
  time: Time,
) {
  require day < preview.market.quotes.size and 0 <= at < preview.entries(firm)[day].parts.size

  spec entry = preview.entries(firm)[day]
  spec is_stated = if preview.clauses.has(:settles_that_day) {
    time == 0
  } else {
    preview.clauses.has(:time(entry.before[at].holding.asset, time))
  }

  claim entry.parts[at].called == day and (entry.parts[at].due == day + time) == is_stated
}

// A firm is held to cash just when the sheet says so.
pub proof fn cash_only_is_on_the_sheet(preview: Preview, firm: Firm, day: Day) {
  require day < preview.market.quotes.size

  claim preview.entries(firm)[day].duties.is_cash_only
    == (is_overridden(preview, firm, day) and preview.clauses.has(:cash_only))
}

pub proof fn a_cash_only_delivery_is_all_cash(preview: Preview, day: Day) {
  require preview.market.downgrade_day <= day < preview.market.quotes.size
  require preview.clauses.has(:cash_only) and preview.entries(:theirs)[day].transfer() >= 0

  spec entry = preview.entries(:theirs)[day]

  claim entry.parts.sum(part => part.amount) == entry.transfer()
  claim every at in 0..entry.after.size {
    entry.after[at].holding.asset == :cash or entry.after[at] == entry.before[at]
  }
}
