// How one collateral call is worked out from the threshold, the minimum and the rounding.
import ./money { Amount, Cents, max_amount }

pub table Direction | label: Str {
  protective        | "Deliveries up, returns down"
  nearest           | "To the nearest"
  down              | "Always down"
}

pub type Step = Int where 1 <= it <= max_amount
pub data Rounding { step: Step, direction: Direction }

// What applies to one firm on one day. A limit that's switched off is none.
pub data Limits { threshold: Amount? = none, minimum: Amount? = none, rounding: Rounding? = none }

// A call with its working. `gap` and `transfer` are positive when the firm has to deliver, and
// negative when it gets collateral back. `rounded` is the size of the gap after rounding.
pub data Call { needed: Cents, gap: Int, rounded: Cents, transfer: Int }

// Works out the call on a firm that owes `owed`, and whose collateral counts for `held`.
pub fn work_out(limits: Limits, owed: Cents, held: Cents) -> Call {
  claim follows(result, limits, owed, held)

  // Nobody is asked to move less than the minimum, or to give back more than they hold.
  claim result.transfer == 0 or result.transfer.abs() >= (limits.minimum else 0)
  claim held + result.transfer >= 0

  // A firm that's within its threshold is never asked for more.
  claim if owed <= (limits.threshold else 0) { result.transfer <= 0 }

  // A call leaves less than the minimum and one rounding step still to be settled.
  claim (result.gap - result.transfer).abs()
    < (limits.minimum else 0) + (limits.rounding?.step else 1)

  needed = max(0, owed - (limits.threshold else 0))
  gap = needed - held
  rounded = if limits.rounding is some(rounding) { rounding.size_of(gap, held) } else { gap.abs() }

  // Rounding can't lift a small gap over the minimum, or bring a transfer in under it.
  is_enough = min(gap.abs(), rounded) >= (limits.minimum else 0)
  transfer = if not is_enough { 0 } else if gap < 0 { -rounded } else { rounded }
  Call { needed, gap, rounded, transfer }
}

fn Rounding.size_of(self, gap: Int, held: Cents) -> Cents {
  claim is_rounded(result, self, gap, held)

  remainder = gap.abs() % @step
  below = gap.abs() - remainder
  goes_up = match @direction {
    :protective => gap > 0 and remainder > 0
    :nearest => 2 * remainder >= @step and (gap > 0 or below + @step <= held)
    :down => false
  }

  if goes_up { below + @step } else { below }
}

// What it means for a call to follow its limits.
pub spec fn follows(call: Call, limits: Limits, owed: Int, held: Int) -> Bool {
  minimum = limits.minimum else 0
  moves = call.gap.abs() >= minimum and call.rounded >= minimum
  is_rounded_well = match limits.rounding {
    some(rounding) => is_rounded(call.rounded, rounding, call.gap, held)
    none => call.rounded == call.gap.abs()
  }

  call.needed == max(0, owed - (limits.threshold else 0))
    and call.gap == call.needed - held
    and is_rounded_well
    and call.transfer.abs() == (if moves { call.rounded } else { 0 })
    and (call.transfer == 0 or (call.transfer > 0) == (call.gap > 0))
}

spec fn is_rounded(size: Int, rounding: Rounding, gap: Int, held: Int) -> Bool {
  (step, added) = (rounding.step, size - gap.abs())
  is_up = 0 <= added < step
  is_down = -step < added <= 0
  is_nearest = -step < 2 * added <= step
  goes_the_right_way = match rounding.direction {
    :protective => if gap > 0 { is_up } else { is_down }
    :down => is_down
    :nearest if gap > 0 => is_nearest

    // A return goes down instead, if going up would take more than is held.
    :nearest => (is_nearest and size <= held) or (is_down and size + step > held)
  }

  size % step == 0 and goes_the_right_way
}

// The limits leave no slack, so `follows` can't be met by a call that's a cent out.
pub proof fn only_one_call_follows(
  first: Call,
  second: Call,
  limits: Limits,
  owed: Cents,
  held: Cents,
) {
  require follows(first, limits, owed, held) and follows(second, limits, owed, held)
  claim first == second
}
