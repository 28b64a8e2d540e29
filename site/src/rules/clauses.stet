// Which clauses a term sheet has. Each clause carries its own figures, and is worded from those
// and the firms' names alone.
import ./assets { Accepted, Asset }
import ./calendar { Schedule, Time }
import ./calls { Cap, Rounding, RoundingStep, most_within }
import ./choices { Choices, Switch }
import ./money { Amount }
import ./terms { Firm, Terms }

// These are in reading order, which the rest of this file follows.
pub type Clause =
  | both_give
  | one_gives
  | amount_owed
  | need_above_threshold
  | need_in_full
  | threshold(Firm, Amount)
  | valuation(Schedule)
  | settles_that_day
  | settles_later
  | minimum(Amount)
  | rounding(Rounding)
  | to_the_cent
  | minimum_after_rounding
  | cap(Cap)
  | cap_for_both
  | cut_to_cap
  | cut_to_multiple(RoundingStep)
  | no_multiple_fits
  | cut_under_minimum
  | cut_is_shared
  | cut_settles
  | cut_is_dropped
  | accepts(Accepted)
  | whole_holding
  | fractions
  | mix
  | odd_delivery
  | odd_return
  | fixed_parts
  | time(Asset, Time)
  | due_parts_first
  | counted_parts
  | lapse
  | downgrade
  | lower_threshold(Amount)
  | no_minimum
  | daily_valuation
  | cash_only
  | earlier_parts
  | earlier_assets
  | cap_stays

// Returns the clauses in reading order.
pub fn clauses_for(terms: Terms) -> List<Clause> {
  // The sheet says all that's true of the terms, and nothing else.
  claim every clause: Clause { result.has(clause) == is_true_of(clause, terms) }

  on_need(terms)
    + on_transfers(terms)
    + on_cap(terms)
    + on_assets(terms.accepted, terms.rounding?.step else 1)
    + on_settling(terms)
    + on_downgrade(terms)
}

fn on_need(terms: Terms) -> List<Clause> {
  var clauses: List<Clause> = [if terms.is_two_way { :both_give } else { :one_gives }, :amount_owed]
  clauses.push(if terms.their_threshold is none { :need_in_full } else { :need_above_threshold })
  if terms.their_threshold is some(amount) { clauses.push(:threshold(:theirs, amount)) }
  if terms.our_threshold is some(amount) { clauses.push(:threshold(:ours, amount)) }
  clauses
}

fn on_transfers(terms: Terms) -> List<Clause> {
  var clauses: List<Clause> = [
    :valuation(terms.schedule),
    if terms.has_wait() { :settles_later } else { :settles_that_day },
  ]
  if terms.minimum is some(amount) { clauses.push(:minimum(amount)) }
  clauses.push(if terms.rounding is some(rounding) { :rounding(rounding) } else { :to_the_cent })
  if terms.minimum is not none and terms.rounding is not none {
    clauses.push(:minimum_after_rounding)
  }

  clauses
}

fn on_cap(terms: Terms) -> List<Clause> {
  cap = terms.cap else return []
  var clauses: List<Clause> = [:cap(cap)]
  if terms.is_two_way { clauses.push(:cap_for_both) }
  clauses.push(
    if terms.rounding is some(rounding) { :cut_to_multiple(rounding.step) } else { :cut_to_cap }
  )

  most = most_within(cap, terms.rounding)
  if most == 0 { clauses.push(:no_multiple_fits) }
  if 0 < most < (terms.minimum else 0) { clauses.push(:cut_under_minimum) }
  if terms.accepted.size > 1 { clauses.push(:cut_is_shared) }
  if terms.has_wait() { clauses.push(:cut_settles) }
  clauses.push(:cut_is_dropped)
  clauses
}

// Each transfer is a multiple of `step`. If that divides among the assets, no delivery has odd
// cents.
fn on_assets(accepted: [Accepted], step: Int) -> List<Clause> {
  var clauses = accepted.map(item => Clause.accepts(item))
  if accepted.any(item => item.discount > 0) { clauses.extend([:whole_holding, :fractions]) }
  if accepted.size > 1 {
    clauses.push(:mix)
    if step % accepted.size != 0 { clauses.push(:odd_delivery) }
    clauses.push(:odd_return)
  }

  clauses
}

fn on_settling(terms: Terms) -> List<Clause> {
  if not terms.has_wait() { return [] }

  var clauses: List<Clause> = [:fixed_parts]
  clauses += terms.accepted.map(item => Clause.time(item.asset, terms.time_for(item.asset)))

  // A part only meets a valuation if it takes as long as the gap between two.
  gap = if terms.on_downgrade.is_daily { 1 } else { terms.schedule.shortest_gap() }
  if terms.accepted.any(item => terms.time_for(item.asset) >= gap) {
    clauses.push(:due_parts_first)
  }

  if terms.accepted.any(item => terms.time_for(item.asset) > gap) { clauses.push(:counted_parts) }

  // Cash can't fall in price.
  if securities_wait(terms) { clauses.push(:lapse) }
  clauses
}

fn securities_wait(terms: Terms) -> Bool {
  terms.accepted.any(item => item.asset != :cash and terms.time_for(item.asset) > 0)
}

fn on_downgrade(terms: Terms) -> List<Clause> {
  tightening = terms.on_downgrade
  if not tightening.changes_anything() { return [] }

  var clauses: List<Clause> = [:downgrade]
  if tightening.threshold is some(amount) { clauses.push(:lower_threshold(amount)) }
  if tightening.drops_minimum { clauses.push(:no_minimum) }
  if tightening.is_daily { clauses.push(:daily_valuation) }
  if tightening.is_cash_only { clauses.push(:cash_only) }

  // The rest say what a downgrade leaves alone.
  if terms.has_wait() { clauses.push(:earlier_parts) }
  if tightening.is_cash_only and securities_wait(terms) { clauses.push(:earlier_assets) }
  if terms.cap is not none { clauses.push(:cap_stays) }
  clauses
}

pub spec fn is_true_of(clause: Clause, terms: Terms) -> Bool {
  has_wait = takes_at_least(1, terms)
  (has_cap, step) = (terms.cap is not none, terms.rounding?.step else 1)
  is_ever_daily = terms.schedule == :daily or terms.on_downgrade.is_daily
  has_waiting_security = any item in terms.accepted {
    item.asset != :cash and terms.time_for(item.asset) > 0
  }

  match clause {
    :both_give => terms.is_two_way
    :one_gives => not terms.is_two_way
    :amount_owed => true
    :need_above_threshold => terms.their_threshold is not none
    :need_in_full => terms.their_threshold is none
    :threshold(firm, amount) => terms.threshold_of(firm) == amount
    :valuation(schedule) => terms.schedule == schedule
    :settles_that_day => not has_wait
    :settles_later => has_wait
    :minimum(amount) => terms.minimum == amount
    :rounding(rounding) => terms.rounding == rounding
    :to_the_cent => terms.rounding is none
    :minimum_after_rounding => terms.minimum is not none and terms.rounding is not none
    :cap(cap) => terms.cap == cap
    :cap_for_both => has_cap and terms.is_two_way
    :cut_to_cap => has_cap and terms.rounding is none
    :cut_to_multiple(multiple) => has_cap and terms.rounding?.step == multiple
    :no_multiple_fits => terms.cap is some(cap) and cap < step
    :cut_under_minimum =>
      terms.cap is some(cap) and step <= cap and cap / step * step < (terms.minimum else 0)
    :cut_is_shared => has_cap and terms.accepted.size > 1
    :cut_settles => has_cap and has_wait
    :cut_is_dropped => has_cap
    :accepts(accepted) => terms.accepted.has(accepted)
    :whole_holding | :fractions => terms.accepted.any(item => item.discount > 0)
    :mix | :odd_return => terms.accepted.size > 1
    :odd_delivery =>
      terms.accepted.size > 1 and (terms.rounding?.step else 1) % terms.accepted.size != 0
    :fixed_parts => has_wait
    :time(asset, time) =>
      has_wait and terms.accepted.any(item => item.asset == asset) and terms.time_for(asset) == time
    :due_parts_first =>
      (is_ever_daily and has_wait) or (terms.schedule is :weekly(_) and takes_at_least(5, terms))
    :counted_parts => is_ever_daily and takes_at_least(2, terms)
    :lapse => has_waiting_security
    :downgrade => terms.on_downgrade.changes_anything()
    :lower_threshold(amount) => terms.on_downgrade.threshold == amount
    :no_minimum => terms.on_downgrade.drops_minimum
    :daily_valuation => terms.on_downgrade.is_daily
    :cash_only => terms.on_downgrade.is_cash_only
    :earlier_parts => terms.on_downgrade.changes_anything() and has_wait
    :earlier_assets => terms.on_downgrade.is_cash_only and has_waiting_security
    :cap_stays => has_cap and terms.on_downgrade.changes_anything()
  }
}

spec fn takes_at_least(days: Int, terms: Terms) -> Bool {
  any item in terms.accepted { terms.time_for(item.asset) >= days }
}

// Whether a clause states an option, or mentions it in passing.
pub spec fn refers_to(clause: Clause, switch: Switch) -> Bool {
  match clause {
    :both_give => switch is :two_way
    :one_gives | :amount_owed | :need_in_full => false
    :need_above_threshold | :threshold(:theirs, _) => switch is :thresholds
    :threshold(:ours, _) => switch is :thresholds | :two_way
    :valuation(_) | :settles_that_day => false
    :settles_later => switch is :settling
    :minimum(_) => switch is :minimum
    :rounding(_) => switch is :rounding
    :to_the_cent => false
    :minimum_after_rounding => switch is :minimum | :rounding
    :cap(_) | :cut_to_cap | :cut_is_shared | :cut_is_dropped => switch is :cap
    :cap_for_both => switch is :cap | :two_way
    :cut_to_multiple(_) | :no_multiple_fits => switch is :cap | :rounding
    :cut_under_minimum => switch is :cap | :minimum
    :cut_settles => switch is :cap | :settling
    :accepts(accepted) => switch == :accept(accepted.asset)
    :whole_holding | :fractions | :mix | :odd_delivery | :odd_return => false
    :fixed_parts | :due_parts_first | :counted_parts | :lapse => switch is :settling
    :time(asset, _) => switch is :settling or switch == :accept(asset)
    :downgrade => switch is :downgrade
    :lower_threshold(_) => switch is :downgrade | :tighten(:lower_threshold) | :thresholds
    :no_minimum => switch is :downgrade | :tighten(:no_minimum) | :minimum
    :daily_valuation => switch is :downgrade | :tighten(:daily_valuation)
    :cash_only => switch is :downgrade | :tighten(:cash_only) | :accept(:cash)
    :earlier_parts => switch is :settling | :downgrade
    :earlier_assets => switch is :settling | :downgrade | :tighten(:cash_only) | :accept(:cash)
    :cap_stays => switch is :cap | :downgrade
  }
}

pub proof fn nothing_refers_to_what_is_off(choices: Choices, clause: Clause, switch: Switch) {
  require is_true_of(clause, choices.terms()) and refers_to(clause, switch)
  claim choices.is_on(switch)
}
