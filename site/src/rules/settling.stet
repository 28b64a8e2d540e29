// A call's parts, from the day that they're called to the day that they settle.
import ./assets { Holding, is_settled }
import ./calendar { Day, DueDay }
import ./money { Cents }

// One asset's share of a call. `amount` is what it must count for, and is negative for a return.
pub data Part { amount: Int, called: Day, due: DueDay }

// What's really held of one asset, and its parts that have yet to settle, oldest first.
pub data Position { holding: Holding, on_its_way: List<Part> = [] }

pub fn held_value(position: Position) -> Cents { position.holding.value }
pub fn held_worth(position: Position) -> Cents { position.holding.worth }

// An asset's parts all take the same time, so only the oldest can be due.
pub fn Position.due_on(self, day: Day) -> Part? {
  oldest = try @on_its_way.first()
  if oldest.due == day { oldest } else { none }
}

pub fn Position.settled_on(self, day: Day) -> Position {
  part = @due_on(day) else return self
  Position { holding: @holding.settled(part.amount), on_its_way: @on_its_way[1..] }
}

// Takes on its part of a new call, which settles at once if it's due that day.
pub fn Position.called_for(self, part: Part) -> Position {
  if part.amount == 0 { return self }
  Position { ..self, on_its_way: @on_its_way + [part] }.settled_on(part.called)
}

// The holding as it would be if its parts all settled now.
pub fn Position.counted(self) -> Holding {
  claim result.value == would_count_for(@holding.value, @on_its_way)
  claim result.asset == @holding.asset

  var holding = @holding
  for part in @on_its_way { holding = holding.settled(part.amount) }
  holding
}

// The parts take their turns, and no return can take a holding below nothing.
pub spec fn would_count_for(held: Int, parts: [Part]) -> Int {
  newest = parts.last() else return held
  max(0, would_count_for(held, parts[..parts.size - 1]) + newest.amount)
}

// The part that's due that day settles, and the others stay on their way.
pub spec fn settles_what_is_due(before: Position, after: Position, day: Int) -> Bool {
  is_settled(
    before.on_its_way.filter(part => part.due == day).sum(part => part.amount),
    before.holding,
    after.holding,
  ) and after.on_its_way == before.on_its_way.filter(part => part.due != day)
}

// A new part either settles at once, or goes on its way behind the others.
pub spec fn takes_on(part: Part, before: Position, after: Position) -> Bool {
  if part.amount == 0 or part.due == part.called {
    is_settled(part.amount, before.holding, after.holding) and after.on_its_way == before.on_its_way
  } else {
    after.holding == before.holding and after.on_its_way == before.on_its_way + [part]
  }
}
