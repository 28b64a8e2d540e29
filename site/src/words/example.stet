// The worked example for one day. It only puts the replay's own figures into words.
import ../rules/assets { Holding, value_of }
import ../rules/calendar { Day }
import ../rules/calls { Call, Limits }
import ../rules/choices { Names }
import ../rules/preview { Preview }
import ../rules/replay { Entry }
import ../rules/terms { Firm }
import ./columns { Columns, Line, holding_line, movement_lines }
import ./figures { dollars, exact, long_date }
import ./firms { name_of }
import ./wording { when }

pub data Example { date: Text, workings: List<Working> = [], asides: List<Text> = [] }
pub data Working { key firm: Firm, outcome: Text, steps: List<Step> }

pub data Step {
  label: Text,
  cents: Int,
  columns: Columns? = none,
  notes: List<Text> = [],
  role: Role = :working,
}

pub type Role = working | transfer | uncovered

// There's a working for each firm that owes something or gets collateral back, and the debtor's is
// first. Collateral that's merely left over gets an aside.
pub fn Example.new(preview: Preview, day: Day, names: Names) -> Example {
  var example = Example { date: long_date(day) }
  for firm in Firm.all.sorted_by(firm => -preview.entries(firm)[day].owed) {
    (entry, name) = (preview.entries(firm)[day], name_of(firm, names))
    outcome = if preview.terms.binds(firm) {
      outcome_of(entry, name)
    } else {
      "{name} gives no collateral under these terms."
    }

    if entry.owed > 0 or entry.transfer() != 0 {
      example.workings.push(Working { firm, outcome, steps: steps_of(entry, name) })
    } else if entry.cover() > 0 {
      example.asides.push(
        "{outcome} It owes nothing, but {exact(entry.cover())} of its collateral is still held."
      )
    }
  }

  example
}

pub fn Example.plain_text(self) -> Text {
  var text = "Worked example, from a made-up year: {@date}\n"
  for working in @workings {
    text.add("\n{working.outcome}\n")
    for step in working.steps {
      text.add("- {step.label}: {exact(step.cents)}\n")
      for line in (step.columns?.plain_lines() else []) + step.notes { text.add("    {line}\n") }
    }
  }

  for aside in @asides { text.add("\n{aside}\n") }
  text
}

fn outcome_of(entry: Entry, name: Str) -> Text {
  call = entry.call
    else return "Nothing moves for {name}, since valuations are {when(entry.duties.schedule)}."
  if call.transfer > 0 { return "{name} delivers {dollars(call.transfer)}." }
  if call.transfer < 0 { return "{name} gets back {dollars(-call.transfer)}." }
  "Nothing moves for {name}, since {why_nothing_moves(call, entry.duties.limits)}."
}

fn why_nothing_moves(call: Call, limits: Limits) -> Text {
  if call.gap == 0 { return "there is no difference to settle" }
  if call.gap.abs() < (limits.minimum else 0) { return "the difference is under the minimum" }
  if call.rounded == 0 { return "the difference rounds to nothing" }
  "rounding takes the difference under the minimum"
}

fn steps_of(entry: Entry, name: Str) -> List<Step> {
  var steps: List<Step> = [Step { label: "{name} owes", cents: entry.owed }]
  if entry.call is some(call) {
    steps += steps_to_gap(entry, call) + steps_from_gap(call, entry.duties.limits)
    steps.push(transfer_step(entry))
    if call.transfer != 0 {
      steps.push(
        valuation_step("Its collateral then counts for", entry.after.map(it => it.holding))
      )
    }
  }

  cover = if entry.cover() == 0 {
    "No collateral is held."
  } else {
    "The collateral held would sell for {exact(entry.cover())}."
  }

  steps.push(Step {
    label: "Left uncovered",
    cents: entry.uncovered(),
    notes: [cover],
    role: :uncovered,
  })

  steps
}

fn steps_to_gap(entry: Entry, call: Call) -> List<Step> {
  var steps = List<Step>()
  if entry.duties.limits.threshold is some(threshold) {
    steps.push(Step { label: "Less its threshold that day", cents: threshold })
  }

  held = entry.before.map(it => it.holding).filter(holding => holding.worth > 0)
  steps.push(Step { label: "Collateral needed", cents: call.needed })
  steps.push(valuation_step("Less what its collateral counts for", held))
  steps.push(Step {
    label: if call.gap < 0 { "Over by" } else { "Short by" },
    cents: call.gap.abs(),
  })

  steps
}

fn valuation_step(label: Str, holdings: [Holding]) -> Step {
  Step { label, cents: holdings.sum(value_of), columns: columns.values(holdings.map(holding_line)) }
}

fn steps_from_gap(call: Call, limits: Limits) -> List<Step> {
  var steps = List<Step>()
  size = call.gap.abs()
  if size == 0 { return steps }

  if limits.minimum is some(minimum) {
    if size < minimum {
      return [Step { label: "Under the minimum of", cents: minimum }]
    }

    steps.push(Step { label: "Reaches the minimum of", cents: minimum })
  }

  if limits.rounding is some(rounding) {
    how = if call.rounded > size {
      "Rounded up to"
    } else if call.rounded < size {
      "Rounded down to"
    } else {
      "Already"
    }

    steps.push(Step { label: "{how} a multiple of {dollars(rounding.step)}", cents: call.rounded })
  }

  steps
}

fn transfer_step(entry: Entry) -> Step {
  var lines = List<Line>()
  for at, after in entry.after {
    if after != entry.before[at] {
      lines += movement_lines(entry.before[at].holding, after.holding)
    }
  }

  transfer = entry.transfer()
  label = if transfer > 0 { "Delivered" } else if transfer < 0 { "Returned" } else { "Transferred" }
  Step { label, cents: transfer.abs(), columns: columns.values(lines), role: :transfer }
}
