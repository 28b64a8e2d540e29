// What the person has chosen, and the terms that follow from it. An option that's switched off
// keeps its figures here, so that they come back when it's switched on again.
import json { Json }
import ./assets { Accepted, Asset, Discount }
import ./calendar { Schedule, Time }
import ./calls { Cap, Rounding }
import ./money { Amount, million }
import ./terms { Firm, Terms, Tightening }

pub type Switch =
  | two_way
  | thresholds
  | minimum
  | rounding
  | accept(Asset)
  | downgrade
  | tighten(Measure)
  | settling
  | cap

// Something that a downgrade can bring about.
pub type Measure = lower_threshold | no_minimum | daily_valuation | cash_only

pub data Names { ours: Text = "", theirs: Text = "" }

pub data Choices {
  names: Names = Names {},
  switched_on: Set<Switch>,
  our_threshold: Amount,
  their_threshold: Amount,
  lower_threshold: Amount,
  minimum: Amount,
  rounding: Rounding,
  schedule: Schedule,
  discounts: [Discount; 4],
  times: [Time; 4] = [1, 1, 2, 2],
  cap: Cap = 1 * million,
} where Asset.all.any(asset => switched_on.has(:accept(asset)))

pub Choices is Json

pub fn Choices.is_on(self, switch: Switch) -> Bool { @switched_on.has(switch) }

pub fn Choices.discount(self, asset: Asset) -> Discount { @discounts[Int(asset)] }
pub fn Choices.time(self, asset: Asset) -> Time { @times[Int(asset)] }

// The last acceptable asset has to stay, or a call couldn't be met.
pub fn Choices.is_locked(self, switch: Switch) -> Bool {
  claim result == every other: Asset { @is_on(:accept(other)) == (switch == :accept(other)) }

  switch is :accept(asset) and not @accepts_other_than(asset)
}

fn Choices.accepts_other_than(self, asset: Asset) -> Bool {
  Asset.all.any(other => other != asset and @is_on(:accept(other)))
}

pub fn Choices.set(edit self, switch: Switch, is_on: Bool) {
  claim @is_on(switch) == (is_on or (old @is_on(switch) and old @is_locked(switch)))
  claim every other: Switch { other == switch or @is_on(other) == old @is_on(other) }
  claim identical(self, Choices { ..old self, switched_on: @switched_on })

  // allow(slow-guard): there are only four assets to look through.
  if is_on {
    @switched_on.add(switch)
  } else if not @is_locked(switch) {
    @switched_on.swap_remove(switch)
  }
}

// A measure needs something to tighten, and can't rest on an option that's switched off.
pub fn Choices.allows(self, measure: Measure) -> Bool {
  match measure {
    :lower_threshold => @is_on(:thresholds) and @lower_threshold < @their_threshold
    :no_minimum => @is_on(:minimum)
    :daily_valuation => @schedule != :daily
    :cash_only => @is_on(:accept(:cash)) and @accepts_other_than(:cash)
  }
}

fn Choices.takes(self, measure: Measure) -> Bool {
  @is_on(:downgrade) and @is_on(:tighten(measure)) and @allows(measure)
}

fn Choices.accepted(self) -> List<Accepted> {
  assets = Asset.all.filter(asset => @is_on(:accept(asset)))
  assets.map(asset => Accepted { asset, discount: @discount(asset) })
}

fn Choices.accepted_times(self) -> [Time; 4] {
  var times: [Time; 4] = [0; 4]
  for asset in Asset.all {
    if @is_on(:accept(asset)) { times[Int(asset)] = @time(asset) }
  }

  times
}

pub fn Choices.terms(self) -> Terms {
  Terms {
    is_two_way: @is_on(:two_way),
    our_threshold: if @is_on(:thresholds) and @is_on(:two_way) { @our_threshold } else { none },
    their_threshold: if @is_on(:thresholds) { @their_threshold } else { none },
    minimum: if @is_on(:minimum) { @minimum } else { none },
    rounding: if @is_on(:rounding) { @rounding } else { none },
    cap: if @is_on(:cap) { @cap } else { none },
    schedule: @schedule,
    accepted: @accepted(),
    times: if @is_on(:settling) { @accepted_times() } else { none },
    on_downgrade: Tightening {
      threshold: if @takes(:lower_threshold) { @lower_threshold } else { none },
      drops_minimum: @takes(:no_minimum),
      is_daily: @takes(:daily_valuation),
      is_cash_only: @takes(:cash_only),
    },
  }
}

// The counterparty always gives collateral, and your firm does just when both firms do.
pub proof fn givers_are_as_chosen(choices: Choices) {
  claim choices.terms().binds(:theirs)
  claim choices.terms().binds(:ours) == choices.switched_on.has(:two_way)
}

// Until a downgrade clause applies to it, a firm is held to just what was chosen.
pub proof fn duties_are_as_chosen(choices: Choices, firm: Firm, is_after_downgrade: Bool) {
  require firm == :theirs or choices.is_on(:two_way)
  require firm == :ours or not is_after_downgrade or not choices.is_on(:downgrade)

  spec duties = choices.terms().duties(firm, is_after_downgrade)
  spec threshold = if firm == :ours { choices.our_threshold } else { choices.their_threshold }

  claim duties.limits.threshold == if choices.is_on(:thresholds) { some(threshold) } else { none }
  claim duties.limits.minimum == if choices.is_on(:minimum) { some(choices.minimum) } else { none }
  claim duties.limits.rounding
    == if choices.is_on(:rounding) { some(choices.rounding) } else { none }
  claim duties.schedule == choices.schedule and not duties.is_cash_only
}

// The cap is the chosen one while it's on, for both firms, and a downgrade doesn't change it.
pub proof fn the_cap_is_as_chosen(choices: Choices, firm: Firm, is_after_downgrade: Bool) {
  claim choices.terms().duties(firm, is_after_downgrade).limits.cap
    == if choices.switched_on.has(:cap) { some(choices.cap) } else { none }
}

// Each asset that's switched on is acceptable once, at its own discount, and no other is.
pub proof fn assets_are_as_chosen(choices: Choices, asset: Asset) {
  spec accepted = choices.terms().accepted

  claim accepted.count(item => item.asset == asset)
    == if choices.switched_on.has(:accept(asset)) { 1 } else { 0 }
  claim every item in accepted { item.discount == choices.discounts[Int(item.asset)] }
}

// An acceptable asset takes its own time while time is allowed, and otherwise none.
pub proof fn times_are_as_chosen(choices: Choices, asset: Asset) {
  spec on = choices.switched_on

  claim choices.terms().time_for(asset)
    == if on.has(:settling) and on.has(:accept(asset)) { choices.times[Int(asset)] } else { 0 }
}

// A measure that's switched on takes effect, and one that's off doesn't. This is said without
// `takes` or `allows`, so that a slip in those can't hide.
pub proof fn measures_follow_their_switches(choices: Choices, measure: Measure) {
  spec usual = choices.terms().duties(:theirs, false)
  spec later = choices.terms().duties(:theirs, true)
  spec on = choices.switched_on
  spec is_wanted = on.has(:downgrade) and on.has(:tighten(measure))
  spec has_others = any asset: Asset { asset != :cash and on.has(:accept(asset)) }

  claim match measure {
    :lower_threshold if is_wanted and on.has(:thresholds) =>
      later.limits.threshold == min(choices.lower_threshold, choices.their_threshold)
    :lower_threshold => later.limits.threshold == usual.limits.threshold
    :no_minimum => later.limits.minimum == if is_wanted { none } else { usual.limits.minimum }
    :daily_valuation => later.schedule == if is_wanted { :daily } else { usual.schedule }
    :cash_only => later.is_cash_only == (is_wanted and on.has(:accept(:cash)) and has_others)
  }
}

// A measure is in the terms only if there's a term for it to replace.
pub proof fn each_measure_replaces_a_term(choices: Choices) {
  spec terms = choices.terms()

  claim if terms.on_downgrade.threshold is some(lower) { lower < (terms.their_threshold else 0) }
  claim if terms.on_downgrade.drops_minimum { terms.minimum is not none }
  claim if terms.on_downgrade.is_daily { terms.schedule != :daily }
}

// Whatever is chosen, a firm never gets easier terms by being downgraded.
pub proof fn a_downgrade_never_loosens(choices: Choices, firm: Firm) {
  spec usual = choices.terms().duties(firm, false)
  spec later = choices.terms().duties(firm, true)

  claim (later.limits.threshold else 0) <= (usual.limits.threshold else 0)
  claim (later.limits.minimum else 0) <= (usual.limits.minimum else 0)
  claim later.limits.rounding == usual.limits.rounding
  claim later.schedule == usual.schedule or later.schedule == :daily
}
