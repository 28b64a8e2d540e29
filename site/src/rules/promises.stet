// What someone who holds the term sheet can count on in the replayed year. Each promise goes from a
// Preview's clauses straight to its days, so none takes `Terms.duties` or `is_true_of` on trust.
import ./assets { Accepted, value_of }
import ./calendar { Day, Schedule }
import ./calls { Limits, Rounding, follows }
import ./money { Amount }
import ./preview { Preview }
import ./terms { Firm }

// Whether the sheet's downgrade section applies.
spec fn is_overridden(preview: Preview, firm: Firm, day: Day) -> Bool {
  preview.clauses.has(:downgrade) and firm == :theirs and day >= preview.market.downgrade_day
}

// Whether these are the limits that the sheet gives a firm for a day.
spec fn are_stated(limits: Limits, preview: Preview, firm: Firm, day: Day) -> Bool {
  (clauses, overrides) = (preview.clauses, is_overridden(preview, firm, day))
  is_lowered = overrides and any lower: Amount { clauses.has(:lower_threshold(lower)) }
  is_waived = overrides and clauses.has(:no_minimum)
  has_threshold = every amount: Amount {
    (limits.threshold == amount)
      == if is_lowered {
        clauses.has(:lower_threshold(amount))
      } else {
        clauses.has(:threshold(firm, amount))
      }
  }

  has_minimum = every amount: Amount {
    (limits.minimum == amount) == (clauses.has(:minimum(amount)) and not is_waived)
  }

  has_rounding = every rounding: Rounding {
    (limits.rounding == rounding) == clauses.has(:rounding(rounding))
  }

  has_threshold and has_minimum and has_rounding
}

// A call counts all that has been given, even once new deliveries have to be in cash.
pub proof fn calls_follow_the_sheet(preview: Preview, firm: Firm, day: Day) {
  require day < preview.market.quotes.size

  spec entry = preview.entries(firm)[day]

  claim are_stated(entry.duties.limits, preview, firm, day)
  claim if entry.call is some(call) {
    follows(call, entry.duties.limits, entry.owed, entry.counted.sum(value_of))
  }
}

pub proof fn calls_fall_on_the_sheets_days(
  preview: Preview,
  firm: Firm,
  day: Day,
  schedule: Schedule,
) {
  require day < preview.market.quotes.size and preview.clauses.has(:valuation(schedule))

  spec is_daily = is_overridden(preview, firm, day) and preview.clauses.has(:daily_valuation)
  spec gives = firm == :theirs or preview.clauses.has(:both_give)

  claim preview.clauses.has(:both_give) != preview.clauses.has(:one_gives)
  claim (preview.entries(firm)[day].call is not none)
    == (gives and (is_daily or schedule.includes(day)))
}

pub proof fn assets_are_the_sheets(preview: Preview, firm: Firm, day: Day, accepted: Accepted) {
  require day < preview.market.quotes.size

  spec entry = preview.entries(firm)[day]

  claim preview.clauses.has(:accepts(accepted)) == entry.before.any(
    held => held.holding.asset == accepted.asset and held.holding.discount == accepted.discount
  )
  claim preview.clauses.has(:accepts(accepted)) == entry.after.any(
    held => held.holding.asset == accepted.asset and held.holding.discount == accepted.discount
  )
}

// Where the sheet is silent on discounts or odd cents, the year has none.
pub proof fn no_cent_turns_on_a_missing_clause(preview: Preview, firm: Firm, day: Day) {
  require day < preview.market.quotes.size

  spec entry = preview.entries(firm)[day]

  claim preview.clauses.has(:whole_holding)
    or every held in entry.opening + entry.before + entry.after {
      held.holding.value == held.holding.worth
    }

  claim preview.clauses.has(:odd_return) or entry.after.size <= 1
  claim preview.clauses.has(:odd_delivery)
    or entry.after.size <= 1
    or entry.transfer().abs() % entry.after.size == 0
}

pub proof fn a_cash_only_delivery_is_all_cash(preview: Preview, day: Day) {
  require preview.market.downgrade_day <= day < preview.market.quotes.size
  require preview.clauses.has(:cash_only) and preview.entries(:theirs)[day].transfer() >= 0

  spec entry = preview.entries(:theirs)[day]

  claim entry.parts.sum(part => part.amount) == entry.transfer()
  claim every at in 0..entry.after.size {
    entry.after[at].holding.asset == :cash or entry.after[at] == entry.before[at]
  }
}

// Without that clause, no firm is held to cash.
pub proof fn cash_only_is_on_the_sheet(preview: Preview, firm: Firm, day: Day) {
  require day < preview.market.quotes.size

  claim preview.entries(firm)[day].duties.is_cash_only
    == (is_overridden(preview, firm, day) and preview.clauses.has(:cash_only))
}
