// One firm's working for one day: which steps it has, and in what order. The steps that list assets
// are made in parts.stet.
import ../rules/calendar { Day }
import ../rules/calls { Call, Limits, most_within }
import ../rules/replay { Entry }
import ../rules/terms { Firm, Terms }
import ./figures { dollars, exact }
import ./outcome { Way, outcome_of, why_all_is_cut }
import ./parts {
  arrival_steps, call_step, counted_step, held_step, immediate_parts, movement_step,
  on_its_way_step, then_held_step,
}
import ./step { Step }

pub data Working { key firm: Firm, outcome: Text, steps: List<Step> }

// Whether a firm's calls all settle on their own day, and the labels that depend on that.
table Timing | uncut: Str                  | then_held: Str {
  same_day   | "Would have been delivered" | "Its collateral then counts for"
  later      | "Would have been called"    | "The collateral then held counts for"
}

pub fn Working.new(terms: Terms, firm: Firm, name: Str, entry: Entry, day: Day) -> Working {
  // A firm that gives no collateral never has any held or on its way, whatever time the assets
  // take. So it's spared the steps on settling, which would all be empty.
  timing: Timing = if terms.binds(firm) and terms.has_wait() { :later } else { :same_day }

  // The steps go in the day's order, so they begin with what settles.
  var steps: List<Step> = if timing == :later { earlier_call_steps(entry, day) } else { [] }
  steps.push(Step { label: "{name} owes", cents: entry.owed })
  if entry.call is some(call) {
    limits = entry.duties.limits
    steps += difference_steps(call, limits, collateral_step(entry, timing))
    steps += minimum_and_rounding_steps(call, limits)
    steps += cut_steps(call, limits, timing)
    steps += transfer_steps(entry, timing)
  }

  steps.push(uncovered_step(entry, timing))
  Working { firm, outcome: outcome_of(terms, firm, name, entry, day), steps }
}

fn earlier_call_steps(entry: Entry, day: Day) -> List<Step> {
  var steps = arrival_steps(entry, day)
  steps.push(held_step("The collateral held counts for", entry))
  if on_its_way_step(entry) is some(step) { steps.push(step) }
  steps
}

// What a call goes by. It lists what's held, unless the steps on earlier calls have done that.
fn collateral_step(entry: Entry, timing: Timing) -> Step {
  label = "Less what its collateral counts for"
  if timing == :later { counted_step(label, entry) } else { held_step(label, entry) }
}

fn difference_steps(call: Call, limits: Limits, take collateral: Step) -> List<Step> {
  var steps = List<Step>()
  if limits.threshold is some(threshold) {
    steps.push(Step { label: "Less its threshold that day", cents: threshold })
  }

  steps.push(Step { label: "Collateral needed", cents: call.needed })
  steps.push(collateral)
  steps.push(Step {
    label: if call.gap < 0 { "Over by" } else { "Short by" },
    cents: call.gap.abs(),
  })

  steps
}

fn minimum_and_rounding_steps(call: Call, limits: Limits) -> List<Step> {
  var steps = List<Step>()
  size = call.gap.abs()
  if size == 0 { return steps }

  if limits.minimum is some(minimum) {
    if size < minimum {
      return [Step { label: "Under the minimum of", cents: minimum }]
    }

    steps.push(Step { label: "Reaches the minimum of", cents: minimum })
  }

  if limits.rounding is some(rounding) {
    how = if call.rounded > size {
      "Rounded up to"
    } else if call.rounded < size {
      "Rounded down to"
    } else {
      "Already"
    }

    steps.push(Step { label: "{how} a multiple of {dollars(rounding.step)}", cents: call.rounded })
  }

  steps
}

fn cut_steps(call: Call, limits: Limits, timing: Timing) -> List<Step> {
  if call.cut == 0 { return [] }

  cap = limits.cap else panic("only a cap cuts a call")
  most = most_within(cap, limits.rounding)
  var notes = List<Text>()
  if call.transfer == 0 {
    notes.push("All of it is cut, since {why_all_is_cut(cap, limits.rounding)}.")
  }

  if 0 < most < cap and limits.rounding is some(rounding) {
    notes.push("The largest multiple of {dollars(rounding.step)} within the cap is {exact(most)}.")
  }

  [
    Step { label: timing.uncut, cents: call.uncut() },
    Step { label: "Over the cap of", cents: cap },
    Step {
      label: "Cut by",
      cents: call.cut,
      notes: notes + ["What is cut is not carried forward."],
    },
  ]
}

// What's called, what of that moves straight away, and what's then held.
fn transfer_steps(entry: Entry, timing: Timing) -> List<Step> {
  (way, at_once) = (Way(entry.transfer()), immediate_parts(entry))
  var steps: List<Step> = match timing {
    :same_day => [movement_step(way.moved, at_once)]
    :later if at_once.is_empty() => [call_step(way.called, entry)]
    :later => [call_step(way.called, entry), movement_step("{way.moved} at once", at_once)]
  }

  if not at_once.is_empty() { steps.push(then_held_step(timing.then_held, entry)) }
  steps
}

fn uncovered_step(entry: Entry, timing: Timing) -> Step {
  var notes: List<Text> = if entry.cover() == 0 {
    ["No collateral is held."]
  } else {
    ["The collateral held would sell for {exact(entry.cover())}."]
  }

  if timing == :later and entry.uncovered() > 0 {
    awaited = if entry.awaited() == 0 { "None" } else { exact(entry.awaited()) }
    notes.push("{awaited} of what is uncovered is on its way.")
  }

  Step { label: "Left uncovered", cents: entry.uncovered(), notes, role: :uncovered }
}
