// The sentence that opens a firm's working, and says what came of its day.
import ../rules/calendar { Day, DueDay }
import ../rules/calls { Call, Cap, Limits, Rounding, most_within }
import ../rules/replay { Entry }
import ../rules/terms { Firm, Terms }
import ./figures { dollars, due_date }
import ./wording { when }

// Which way a call goes, with its names for when it's made and for when it moves.
pub table Way | called: Str       | moved: Str {
  out         | "Delivery called" | "Delivered"
  back        | "Return called"   | "Returned"
  neither     | "Called"          | "Transferred"
}

pub fn Way.new(transfer: Int) -> Way {
  if transfer > 0 { :out } else if transfer < 0 { :back } else { :neither }
}

pub fn outcome_of(terms: Terms, firm: Firm, name: Str, entry: Entry, day: Day) -> Text {
  if not terms.binds(firm) { return "{name} gives no collateral under these terms." }

  size = entry.transfer().abs()
  call = match (Way(entry.transfer()), entry.last_due()) {
    (:out, some(last)) if last == day => "{name} delivers {dollars(size)}."
    (:back, some(last)) if last == day => "{name} gets back {dollars(size)}."
    (:out, some(last)) => "{name} is called for {dollars(size)}, {due(entry, last)}."
    (:back, some(last)) => "A return of {dollars(size)} to {name} is called, {due(entry, last)}."

    // Once any asset takes time, either firm's earlier parts may be moving.
    _ if terms.has_wait() => "No call is made for {name}, since {why_no_transfer(entry)}."
    else => "Nothing moves for {name}, since {why_no_transfer(entry)}."
  }

  has_arrival = entry.opening.any(position => position.due_on(day) is not none)
  if has_arrival { "Collateral that was called earlier settles today. {call}" } else { call }
}

fn due(entry: Entry, last: DueDay) -> Text {
  is_staggered = entry.parts.any(part => part.amount != 0 and part.due != last)
  "due {if is_staggered { "by" } else { "on" }} {due_date(last)}"
}

fn why_no_transfer(entry: Entry) -> Text {
  call = entry.call else return "valuations are {when(entry.duties.schedule)}"
  why_nothing_moves(call, entry.duties.limits)
}

fn why_nothing_moves(call: Call, limits: Limits) -> Text {
  if call.gap == 0 { return "there is no difference to settle" }
  if call.gap.abs() < (limits.minimum else 0) { return "the difference is under the minimum" }
  if call.rounded == 0 { return "the difference rounds to nothing" }
  if call.cut > 0 and limits.cap is some(cap) { return why_all_is_cut(cap, limits.rounding) }
  "rounding takes the difference under the minimum"
}

pub fn why_all_is_cut(cap: Cap, rounding: Rounding?) -> Str {
  if most_within(cap, rounding) == 0 { return "the cap is less than the rounding step" }
  "no delivery within the cap would reach the minimum"
}
