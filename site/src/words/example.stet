// The worked example for one day. It only puts the replay's own figures into words.
import ../rules/assets { Holding, value_of }
import ../rules/calendar { Day }
import ../rules/calls { Call, Limits, most_within }
import ../rules/choices { Names }
import ../rules/preview { Preview }
import ../rules/replay { Entry }
import ../rules/settling { Position }
import ../rules/terms { Firm, Terms }
import ./columns { Columns, holding_line }
import ./figures { dollars, exact, long_date }
import ./firms { name_of }
import ./outcome { Way, outcome_of, why_all_is_cut }
import ./parts {
  arrival_steps, arrivals, call_step, counted_step, immediate_parts, movement_step, on_its_way_step,
}

pub data Example { date: Text, workings: List<Working> = [], asides: List<Text> = [] }
pub data Working { key firm: Firm, outcome: Text, steps: List<Step> }

pub data Step {
  label: Text,
  cents: Int,
  columns: Columns? = none,
  notes: List<Text> = [],
  role: Role = :working,
}

pub type Role = working | transfer | lapse | uncovered

// There's a working for each firm that owes something, or whose collateral moves or is on its way,
// and the debtor's is first. Collateral that's merely left over gets an aside.
pub fn Example.new(preview: Preview, day: Day, names: Names) -> Example {
  var example = Example { date: long_date(day) }
  for firm in Firm.all.sorted_by(firm => -preview.entries(firm)[day].owed) {
    entry = preview.entries(firm)[day]
    working = Working(preview.terms, firm, name_of(firm, names), entry, day)
    has_earlier_parts = entry.opening.any(position => not position.on_its_way.is_empty())
    if entry.owed > 0 or entry.transfer() != 0 or has_earlier_parts {
      example.workings.push(working)
    } else if entry.cover() > 0 {
      example.asides.push(
        "{working.outcome} It owes nothing, but {exact(entry.cover())} of its collateral is still held."
      )
    }
  }

  example
}

fn Working.new(terms: Terms, firm: Firm, name: Str, entry: Entry, day: Day) -> Working {
  can_wait = terms.binds(firm) and terms.has_wait()
  steps = if can_wait { waiting_steps(entry, name, day) } else { same_day_steps(entry, name) }
  Working { firm, outcome: outcome_of(terms, firm, name, entry, day), steps }
}

pub fn Example.plain_text(self) -> Text {
  var text = "Worked example, from a made-up year: {@date}\n"
  for working in @workings {
    text.add("\n{working.outcome}\n")
    for step in working.steps {
      text.add("- {step.label}: {exact(step.cents)}\n")
      for line in (step.columns?.plain_lines() else []) + step.notes { text.add("    {line}\n") }
    }
  }

  for aside in @asides { text.add("\n{aside}\n") }
  text
}

fn same_day_steps(entry: Entry, name: Str) -> List<Step> {
  var steps: List<Step> = [Step { label: "{name} owes", cents: entry.owed }]
  if entry.call is some(call) {
    held = valuation_step("Less what its collateral counts for", really_held(entry.before))
    steps += steps_to_gap(call, entry.duties.limits, held)
      + steps_from_gap(call, entry.duties.limits)
      + cut_steps("Would have been delivered", call, entry.duties.limits)
    steps.push(movement_step(Way(call.transfer).moved, immediate_parts(entry)))
    if call.transfer != 0 {
      steps.push(
        valuation_step("Its collateral then counts for", entry.after.map(it => it.holding))
      )
    }
  }

  steps + [uncovered_step(entry)]
}

// These go in the day's order, so they begin with what settles.
fn waiting_steps(entry: Entry, name: Str, day: Day) -> List<Step> {
  var steps = arrival_steps(arrivals(entry, day))
  steps.push(valuation_step("The collateral held counts for", really_held(entry.before)))
  if on_its_way_step(entry) is some(step) { steps.push(step) }
  steps.push(Step { label: "{name} owes", cents: entry.owed })
  if entry.call is some(call) {
    steps += steps_to_gap(call, entry.duties.limits, counted_step(entry))
      + steps_from_gap(call, entry.duties.limits)
      + cut_steps("Would have been called", call, entry.duties.limits)
    steps.push(call_step(entry))
    at_once = immediate_parts(entry)
    if not at_once.is_empty() {
      steps.push(movement_step("{Way(call.transfer).moved} at once", at_once))
      steps.push(
        valuation_step("The collateral then held counts for", entry.after.map(it => it.holding))
      )
    }
  }

  var last = uncovered_step(entry)
  if entry.uncovered() > 0 {
    awaited = if entry.awaited() == 0 { "None" } else { exact(entry.awaited()) }
    last.notes.push("{awaited} of what is uncovered is on its way.")
  }

  steps + [last]
}

fn uncovered_step(entry: Entry) -> Step {
  cover = if entry.cover() == 0 {
    "No collateral is held."
  } else {
    "The collateral held would sell for {exact(entry.cover())}."
  }

  Step { label: "Left uncovered", cents: entry.uncovered(), notes: [cover], role: :uncovered }
}

fn steps_to_gap(call: Call, limits: Limits, take counted: Step) -> List<Step> {
  var steps = List<Step>()
  if limits.threshold is some(threshold) {
    steps.push(Step { label: "Less its threshold that day", cents: threshold })
  }

  steps.push(Step { label: "Collateral needed", cents: call.needed })
  steps.push(counted)
  steps.push(Step {
    label: if call.gap < 0 { "Over by" } else { "Short by" },
    cents: call.gap.abs(),
  })

  steps
}

fn really_held(positions: [Position]) -> List<Holding> {
  positions.map(position => position.holding).filter(holding => holding.worth > 0)
}

fn valuation_step(label: Str, holdings: [Holding]) -> Step {
  Step { label, cents: holdings.sum(value_of), columns: columns.values(holdings.map(holding_line)) }
}

fn steps_from_gap(call: Call, limits: Limits) -> List<Step> {
  var steps = List<Step>()
  size = call.gap.abs()
  if size == 0 { return steps }

  if limits.minimum is some(minimum) {
    if size < minimum {
      return [Step { label: "Under the minimum of", cents: minimum }]
    }

    steps.push(Step { label: "Reaches the minimum of", cents: minimum })
  }

  if limits.rounding is some(rounding) {
    how = if call.rounded > size {
      "Rounded up to"
    } else if call.rounded < size {
      "Rounded down to"
    } else {
      "Already"
    }

    steps.push(Step { label: "{how} a multiple of {dollars(rounding.step)}", cents: call.rounded })
  }

  steps
}

fn cut_steps(uncut_label: Str, call: Call, limits: Limits) -> List<Step> {
  if call.cut == 0 { return [] }

  cap = limits.cap else panic("only a cap cuts a call")
  most = most_within(cap, limits.rounding)
  var notes = List<Text>()
  if call.transfer == 0 {
    notes.push("All of it is cut, since {why_all_is_cut(cap, limits.rounding)}.")
  }

  if 0 < most < cap and limits.rounding is some(rounding) {
    notes.push("The largest multiple of {dollars(rounding.step)} within the cap is {exact(most)}.")
  }

  [
    Step { label: uncut_label, cents: call.uncut() },
    Step { label: "Over the cap of", cents: cap },
    Step {
      label: "Cut by",
      cents: call.cut,
      notes: notes + ["What is cut is not carried forward."],
    },
  ]
}
