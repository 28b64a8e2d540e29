// The steps that list assets: what's held of each, and each one's part of a call, from when it's
// called until it settles. working.stet chooses among them.
import ../rules/assets { Holding, value_of }
import ../rules/calendar { Day }
import ../rules/replay { Entry }
import ../rules/settling { Part, held_value }
import ./columns { Line, headed, holding_line, movement_lines }
import ./figures { exact, short_date }
import ./step { Step }

// What's held once the day's earlier parts have settled. It leaves out an asset if there's none.
pub fn held_step(label: Str, entry: Entry) -> Step {
  valuation_step(label, entry.before.map(it => it.holding).filter(holding => holding.worth > 0))
}

// What's held at the day's end, of every acceptable asset.
pub fn then_held_step(label: Str, entry: Entry) -> Step {
  valuation_step(label, entry.after.map(it => it.holding))
}

fn valuation_step(label: Str, holdings: [Holding]) -> Step {
  Step { label, cents: holdings.sum(value_of), columns: columns.values(holdings.map(holding_line)) }
}

// A part as it settles, with the holding on either side of it.
pub data Movement { part: Part, before: Holding, after: Holding }

fn Movement.moved(self) -> Int { (@after.value - @before.value).abs() }
fn Movement.lapsed(self) -> Int { @part.amount.abs() - @moved() }

// The parts of earlier calls that settle that day.
fn arrivals(entry: Entry, day: Day) -> List<Movement> {
  var found = List<Movement>()
  for at, opening in entry.opening {
    part = opening.due_on(day) else continue
    found.push(Movement { part, before: opening.holding, after: entry.before[at].holding })
  }

  found
}

// The parts of the day's own call that settle straight after it.
pub fn immediate_parts(entry: Entry) -> List<Movement> {
  var found = List<Movement>()
  for at, part in entry.parts {
    if part.amount == 0 or part.due != part.called { continue }
    found.push(Movement { part, before: entry.before[at].holding, after: entry.after[at].holding })
  }

  found
}

pub fn movement_step(label: Str, movements: [Movement]) -> Step {
  lines = movements.flat_map(it => {
    note = if it.part.due == it.part.called { "" } else { "called {short_date(it.part.called)}" }
    movement_lines(it.before, it.after, note)
  })

  Step {
    label,
    cents: movements.sum(it => it.moved()),
    columns: columns.values(lines),
    role: :transfer,
  }
}

pub fn arrival_steps(entry: Entry, day: Day) -> List<Step> {
  arrived = arrivals(entry, day)
  var steps = List<Step>()
  for (way, is_delivery) in [("Delivered", true), ("Returned", false)] {
    movements = arrived.filter(it => (it.part.amount > 0) == is_delivery)
    if not movements.is_empty() {
      steps.push(movement_step("{way}, from earlier calls", movements))
    }
  }

  lapsing = arrived.filter(it => it.lapsed() > 0)
  if not lapsing.is_empty() { steps.push(lapse_step(lapsing)) }
  steps
}

fn lapse_step(lapsing: [Movement]) -> Step {
  lines = lapsing.map(it => {
    Line { label: it.before.asset.label, cells: [exact(-it.part.amount), exact(it.lapsed())] }
  })

  Step {
    label: "Lapses",
    cents: lapsing.sum(it => it.lapsed()),
    columns: headed("To go back", "Lapses", lines),
    notes: ["A holding that counts for less than its part all goes back, and the rest lapses."],
    role: :lapse,
  }
}

fn due_line(holding: Holding, note: Str, part: Part, cents: Int) -> Line {
  Line { label: holding.asset.label, note, cells: [short_date(part.due), exact(cents)] }
}

// The earlier parts that are still to settle, oldest first. Returns are negative.
pub fn on_its_way_step(entry: Entry) -> Step? {
  waiting = entry.before.flat_map(it => it.on_its_way.map(part => (it.holding, part)))
  if waiting.is_empty() { return none }

  lines = waiting.sorted_by(((_, part)) => part.called).map(((holding, part)) => {
    way = if part.amount > 0 { "delivery" } else { "return" }
    due_line(holding, "{way} called {short_date(part.called)}", part, part.amount)
  })

  Step {
    label: "On its way, from earlier calls",
    cents: waiting.sum(((_, part)) => part.amount),
    columns: headed("Due", "Counts for", lines),
  }
}

// What a call goes by, once what's held has been shown.
pub fn counted_step(label: Str, entry: Entry) -> Step {
  cents = entry.counted.sum(value_of)
  if entry.before.all(it => it.on_its_way.is_empty()) { return Step { label, cents } }

  var lines = List<Line>()
  for at, counted in entry.counted {
    cells = [exact(held_value(entry.before[at])), exact(counted.value)]
    lines.push(Line { label: counted.asset.label, cells })
  }

  plain_sum = entry.before.sum(it => held_value(it) + it.on_its_way.sum(part => part.amount))
  var notes = List<Text>()
  if cents > plain_sum {
    notes.push(
      "If the parts all settled now, oldest first, {exact(cents - plain_sum)} of what is to be returned would lapse."
    )
  }

  Step {
    label: "{label}, with what is on its way",
    cents,
    columns: headed("Held", "Counted", lines),
    notes,
  }
}

// The parts of the day's own call, and when each is due.
pub fn call_step(label: Str, entry: Entry) -> Step {
  var lines = List<Line>()
  for at, part in entry.parts {
    if part.amount != 0 {
      lines.push(due_line(entry.counted[at], "", part, part.amount.abs()))
    }
  }

  Step {
    label,
    cents: entry.transfer().abs(),
    columns: headed("Due", "Counts for", lines),
    role: :transfer,
  }
}
