// How one collateral call is worked out from the threshold, the minimum, the rounding and the cap.
import ./money { Amount, Cents, max_amount }

pub table Direction | label: Str {
  protective        | "Deliveries up, returns down"
  nearest           | "To the nearest"
  down              | "Always down"
}

pub type RoundingStep = Int where 1 <= it <= max_amount
pub data Rounding { step: RoundingStep, direction: Direction }

// The most that one delivery may count for.
pub type Cap = Int where 1 <= it <= max_amount

// What applies to one firm on one day. A limit that's switched off is none.
pub data Limits {
  threshold: Amount? = none,
  minimum: Amount? = none,
  rounding: Rounding? = none,
  cap: Cap? = none,
}

// A call with its working. `gap` and `transfer` are positive when the firm has to deliver, and
// negative when it gets collateral back. `rounded` is the size of the gap after rounding, and `cut`
// is what the cap took off a delivery.
pub data Call { needed: Cents, gap: Int, rounded: Cents, cut: Cents = 0, transfer: Int }

// What the transfer would have been with no cap.
pub fn Call.uncut(self) -> Int { @transfer + @cut }

// Works out the call on a firm that owes `owed`. `counted` is what its collateral would count for
// if the parts on their way all settled, so it can differ from what's held.
pub fn work_out(limits: Limits, owed: Cents, counted: Cents) -> Call {
  claim follows(result, limits, owed, counted)

  // Nobody is asked to move less than the minimum, or to give back more than is counted.
  claim result.transfer == 0 or result.transfer.abs() >= (limits.minimum else 0)
  claim counted + result.transfer >= 0

  // A firm that's within its threshold is never asked for more.
  claim if owed <= (limits.threshold else 0) { result.transfer <= 0 }

  // Nobody is asked for more than the cap.
  claim if limits.cap is some(cap) { result.transfer <= cap }

  // Even a transfer that's cut is a multiple of the rounding step.
  claim result.transfer.abs() % (limits.rounding?.step else 1) == 0

  // Apart from what's cut, a call leaves less than the minimum and one rounding step to be settled.
  claim (result.gap - result.transfer - result.cut).abs()
    < (limits.minimum else 0) + (limits.rounding?.step else 1)

  needed = max(0, owed - (limits.threshold else 0))
  gap = needed - counted
  rounded = if limits.rounding is some(rounding) {
    rounding.size_of(gap, counted)
  } else {
    gap.abs()
  }

  // Rounding can't lift a small gap over the minimum, or bring a transfer in under it.
  is_enough = min(gap.abs(), rounded) >= (limits.minimum else 0)
  uncut = if not is_enough { 0 } else if gap < 0 { -rounded } else { rounded }
  transfer = limits.cut_to_fit(uncut)
  Call { needed, gap, rounded, cut: uncut - transfer, transfer }
}

// The cap doesn't excuse a delivery from the rounding or the minimum, so it may all be cut.
fn Limits.cut_to_fit(self, transfer: Int) -> Int {
  cap = @cap else return transfer
  if transfer <= cap { return transfer }

  most = most_within(cap, @rounding)
  if most < (@minimum else 0) { 0 } else { most }
}

// The largest sum within the cap that the rounding allows, which is 0 if a step is over the cap.
pub fn most_within(cap: Cap, rounding: Rounding?) -> Cents { cap - cap % (rounding?.step else 1) }

fn Rounding.size_of(self, gap: Int, counted: Cents) -> Cents {
  claim is_rounded(result, self, gap, counted)

  remainder = gap.abs() % @step
  below = gap.abs() - remainder
  goes_up = match @direction {
    :protective => gap > 0 and remainder > 0
    :nearest => 2 * remainder >= @step and (gap > 0 or below + @step <= counted)
    :down => false
  }

  if goes_up { below + @step } else { below }
}

// What it means for a call to follow its limits.
pub spec fn follows(call: Call, limits: Limits, owed: Int, counted: Int) -> Bool {
  minimum = limits.minimum else 0
  moves = call.gap.abs() >= minimum and call.rounded >= minimum
  uncut = call.transfer + call.cut
  is_rounded_well = match limits.rounding {
    some(rounding) => is_rounded(call.rounded, rounding, call.gap, counted)
    none => call.rounded == call.gap.abs()
  }

  call.needed == max(0, owed - (limits.threshold else 0))
    and call.gap == call.needed - counted
    and is_rounded_well
    and uncut.abs() == (if moves { call.rounded } else { 0 })
    and (uncut == 0 or (uncut > 0) == (call.gap > 0))
    and match limits.cap {
      some(cap) if uncut > cap => is_cut_to_fit(call.transfer, limits, cap)
      else => call.cut == 0
    }
}

// It's the last multiple of the step within the cap, or nothing if that's under the minimum.
spec fn is_cut_to_fit(size: Int, limits: Limits, cap: Int) -> Bool {
  step = limits.rounding?.step else 1
  size == if cap / step * step >= (limits.minimum else 0) { cap / step * step } else { 0 }
}

spec fn is_rounded(size: Int, rounding: Rounding, gap: Int, counted: Int) -> Bool {
  (step, added) = (rounding.step, size - gap.abs())
  is_up = 0 <= added < step
  is_down = -step < added <= 0
  is_nearest = -step < 2 * added <= step
  goes_the_right_way = match rounding.direction {
    :protective => if gap > 0 { is_up } else { is_down }
    :down => is_down
    :nearest if gap > 0 => is_nearest

    // A return goes down instead, if going up would take more than is counted.
    :nearest => (is_nearest and size <= counted) or (is_down and size + step > counted)
  }

  size % step == 0 and goes_the_right_way
}

// The limits leave no slack, so `follows` can't be met by a call that's a cent out.
pub proof fn only_one_call_follows(
  first: Call,
  second: Call,
  limits: Limits,
  owed: Cents,
  counted: Cents,
) {
  require follows(first, limits, owed, counted) and follows(second, limits, owed, counted)
  claim first == second
}

// The cap touches only a delivery that would be over it. Any other call is the one with no cap.
pub proof fn only_what_is_over_the_cap_is_cut(limits: Limits, owed: Cents, counted: Cents) {
  spec call = work_out(limits, owed, counted)
  spec free = work_out(Limits { ..limits, cap: none }, owed, counted)

  claim free.cut == 0 and call.uncut() == free.transfer
  claim if limits.cap is some(cap) and free.transfer > cap {
    call.cut > 0 and call.transfer >= 0
  } else {
    call == free
  }
}

// A cut leaves no more uncovered than it has to. No other delivery that the limits allow is larger.
pub proof fn a_cut_is_as_small_as_it_can_be(
  limits: Limits,
  owed: Cents,
  counted: Cents,
  other: Cents,
) {
  require limits.cap is some(cap) and other <= cap
  require other >= (limits.minimum else 0) and other % (limits.rounding?.step else 1) == 0

  spec call = work_out(limits, owed, counted)
  claim call.cut == 0 or call.transfer >= other
}
