// A call's parts, from the day that they're called to the day that they settle.
import ./assets { Holding, is_settled }
import ./calendar { Day, DueDay }
import ./money { Cents }

// One asset's share of a call. `amount` is what it must count for, and is negative for a return.
pub data Part { amount: Int, called: Day, due: DueDay }

// What's really held of one asset, and its parts that have yet to settle, oldest first.
pub data Position { holding: Holding, on_its_way: List<Part> = [] }

pub fn held_value(position: Position) -> Cents { position.holding.value }
pub fn held_worth(position: Position) -> Cents { position.holding.worth }

// An asset's parts all take the same time, so only the oldest can be due.
pub fn Position.due_on(self, day: Day) -> Part? {
  oldest = try @on_its_way.first()
  if oldest.due == day { oldest } else { none }
}

pub fn Position.settled_on(self, day: Day) -> Position {
  claim settles_what_is_due(self, result, day)

  part = @due_on(day) else return self
  Position { holding: @holding.settled(part.amount), on_its_way: @on_its_way[1..] }
}

// Takes on its part of a new call, which settles at once if it's due that day.
pub fn Position.called_for(self, part: Part) -> Position {
  claim if every other in @on_its_way { part.called < other.due < part.due } {
    takes_on(part, self, result)
  }

  if part.amount == 0 { return self }
  Position { ..self, on_its_way: @on_its_way + [part] }.settled_on(part.called)
}

// The holding as it would be if its parts all settled now.
pub fn Position.counted(self) -> Holding {
  claim result.value == would_count_for(@holding.value, @on_its_way)
  claim result.asset == @holding.asset

  var holding = @holding
  for part in @on_its_way { holding = holding.settled(part.amount) }

  holding
}

// The parts take their turns, and no return can take a holding below nothing.
pub spec fn would_count_for(held: Int, parts: [Part]) -> Int {
  newest = parts.last() else return held
  max(0, would_count_for(held, parts[..parts.size - 1]) + newest.amount)
}

// These parts were called before `day`, each on a later day than the last, and each takes `time`.
// None was due before `first_due`.
pub spec fn are_queued(parts: [Part], time: Int, day: Int, first_due: Int) -> Bool {
  every later in 0..parts.size {
    part = parts[later]
    part.amount != 0
      and part.called < day
      and first_due <= part.due
      and part.due == part.called + time
      and every earlier in 0..later { parts[earlier].called < part.called }
  }
}

// The oldest part settles if it's due that day, and the others stay on their way.
pub spec fn settles_what_is_due(before: Position, after: Position, day: Int) -> Bool {
  parts = before.on_its_way
  if parts.size > 0 and parts[0].due == day {
    is_settled(parts[0].amount, before.holding, after.holding) and after.on_its_way == parts[1..]
  } else {
    after == before
  }
}

// A new part either settles at once, or goes on its way behind the others.
pub spec fn takes_on(part: Part, before: Position, after: Position) -> Bool {
  if part.amount == 0 or part.due == part.called {
    is_settled(part.amount, before.holding, after.holding) and after.on_its_way == before.on_its_way
  } else {
    after.holding == before.holding and after.on_its_way == before.on_its_way + [part]
  }
}

pub spec fn amount_of(part: Part) -> Int { part.amount }

pub spec fn held_and_on_its_way(position: Position) -> Int {
  position.holding.value + position.on_its_way.sum(amount_of)
}

// At today's price, each return on its way will find enough to take.
pub spec fn has_no_lapse(position: Position) -> Bool {
  every count in 0..=position.on_its_way.size {
    position.holding.value + position.on_its_way[..count].sum(amount_of) >= 0
  }
}

proof fn counts_in_full(position: Position, count: Int) {
  require has_no_lapse(position) and 0 <= count <= position.on_its_way.size

  spec parts = position.on_its_way[..count]
  claim would_count_for(position.holding.value, parts)
    == position.holding.value + parts.sum(amount_of)

  if count > 0 { counts_in_full(position, count - 1) }
}

pub proof fn settling_loses_nothing(before: Position, after: Position, day: Int) {
  require has_no_lapse(before) and settles_what_is_due(before, after, day)
  claim has_no_lapse(after) and held_and_on_its_way(after) == held_and_on_its_way(before)

  if before.on_its_way.size > 0 and before.on_its_way[0].due == day {
    prove every count in 0..=after.on_its_way.size {
      before.on_its_way[..count + 1].sum(amount_of)
        == before.on_its_way[0].amount + after.on_its_way[..count].sum(amount_of)
    }
  }
}

pub proof fn calling_loses_nothing(part: Part, before: Position, after: Position) {
  require has_no_lapse(before) and takes_on(part, before, after)
  require would_count_for(before.holding.value, before.on_its_way) + part.amount >= 0
  require part.due != part.called or before.on_its_way.is_empty()
  claim has_no_lapse(after)
    and held_and_on_its_way(after) == held_and_on_its_way(before) + part.amount

  counts_in_full(before, before.on_its_way.size)
}
