// The terms that are in force. Both the replay and the term sheet are made from these alone.
import ./assets { Accepted, Asset }
import ./calendar { Schedule, Time }
import ./calls { Cap, Limits, Rounding }
import ./money { Amount }

// The counterparty, `theirs`, is the firm that's downgraded.
pub type Firm = theirs | ours

pub fn Firm.other(self) -> Firm {
  if self == :ours { :theirs } else { :ours }
}

// An option that's switched off leaves no figure here, so nothing later can use one by mistake.
pub data Terms {
  is_two_way: Bool,
  our_threshold: Amount?,
  their_threshold: Amount?,
  minimum: Amount?,
  rounding: Rounding?,
  cap: Cap? = none,
  schedule: Schedule,
  accepted: List<Accepted>,
  times: [Time; 4]? = none,
  on_downgrade: Tightening,
}

pub fn Terms.time_for(self, asset: Asset) -> Time {
  if @times is some(times) { times[Int(asset)] } else { 0 }
}

// Whether any part of a call can settle on a later day.
pub fn Terms.has_wait(self) -> Bool { @accepted.any(item => @time_for(item.asset) > 0) }

// What changes for the counterparty's collateral once it has been downgraded.
pub data Tightening { threshold: Amount?, drops_minimum: Bool, is_daily: Bool, is_cash_only: Bool }

pub fn Tightening.changes_anything(self) -> Bool {
  @threshold is not none or @drops_minimum or @is_daily or @is_cash_only
}

// What the terms ask of one firm at one time.
pub data Duties { limits: Limits, schedule: Schedule, is_cash_only: Bool = false }

pub fn Terms.binds(self, firm: Firm) -> Bool { firm == :theirs or @is_two_way }

pub fn Terms.threshold_of(self, firm: Firm) -> Amount? {
  if firm == :ours { @our_threshold } else { @their_threshold }
}

pub fn Terms.duties(self, firm: Firm, is_after_downgrade: Bool) -> Duties {
  limits = Limits {
    threshold: @threshold_of(firm),
    minimum: @minimum,
    rounding: @rounding,
    cap: @cap,
  }

  var duties = Duties { limits, schedule: @schedule }
  if firm == :ours or not is_after_downgrade { return duties }

  if @on_downgrade.threshold is some(lower) { duties.limits.threshold = lower }
  if @on_downgrade.drops_minimum { duties.limits.minimum = none }
  if @on_downgrade.is_daily { duties.schedule = :daily }
  duties.is_cash_only = @on_downgrade.is_cash_only
  duties
}
