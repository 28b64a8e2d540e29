// The chart's shapes. Across is the day, and down is thousands of dollars. The counterparty's side
// is above the axis, and your firm's is mirrored below it.
import ../rules/calendar { last_day }
import ../rules/money { Cents, million, thousand }
import ../rules/preview { Preview }
import ../rules/replay { Entry }
import ../rules/terms { Firm, Terms }
import ../words/figures { brief }

const max_intervals = 5

// The axis reaches `above` and `below` zero, with a line at each `step`.
pub data Scale { above: Cents, below: Cents, step: Cents }

pub fn Scale.new(previews: [Preview]) -> Scale {
  (above, below) = (tallest(previews, :theirs), tallest(previews, :ours))
  step = round_step((above + below) / max_intervals)
  Scale { above: above.ceil_div(step) * step, below: below.ceil_div(step) * step, step }
}

fn tallest(previews: [Preview], firm: Firm) -> Cents {
  var most: Cents = 0
  for preview in previews {
    for entry in preview.entries(firm) { most = max(most, max(entry.owed, entry.cover())) }
  }

  most
}

fn round_step(at_least: Cents) -> Cents {
  var power: Int = million
  loop {
    for factor in [1, 2, 5] {
      if factor * power >= at_least { return factor * power }
    }

    power *= 10
  }
}

// The levels that get a line, from the top down.
pub fn Scale.ticks(self) -> List<Int> {
  List.filled_by((@above + @below) / @step + 1, at => @above - at * @step)
}

pub fn Scale.percent_down(self, level: Int) -> F64 {
  100.0 * F64(@above - level) / F64(@above + @below)
}

pub fn percent_across(day: Int) -> F64 { 100.0 * F64(day) / F64(last_day) }

fn point(day: Int, cents: Int, firm: Firm) -> Text {
  "{day},{(if firm == :theirs { -cents } else { cents }) / thousand}"
}

fn points(entries: [Entry], firm: Firm, level: fn(Entry) -> Int) -> List<Text> {
  List.filled_by(entries.size, day => point(day, level(entries[day]), firm))
}

fn path(corners: [Text]) -> Text { "M{corners.join(" ")}" }

pub fn debt_line(preview: Preview) -> Text {
  quotes = preview.market.quotes
  path(List.filled_by(quotes.size, day => point(day, quotes[day].exposure, :theirs)))
}

pub fn cover_line(entries: [Entry], firm: Firm) -> Text {
  path(points(entries, firm, entry => entry.cover()))
}

pub fn cover_area(entries: [Entry], firm: Firm) -> Text { "{cover_line(entries, firm)} V0 H0 Z" }

// Goes out along the debt, and comes back along the part of it that's covered.
pub fn uncovered_area(entries: [Entry], firm: Firm) -> Text {
  out = points(entries, firm, entry => entry.owed)
  back = points(entries, firm, entry => entry.owed - entry.uncovered()).reversed()
  "{path(out + back)} Z"
}

// The part of the uncovered area that's next to the collateral, as deep as what's on its way.
pub fn awaited_area(entries: [Entry], firm: Firm) -> Text {
  out = points(entries, firm, entry => entry.owed - entry.uncovered() + entry.awaited())
  back = points(entries, firm, entry => entry.owed - entry.uncovered()).reversed()
  "{path(out + back)} Z"
}

pub fn threshold_line(entries: [Entry], firm: Firm) -> Text {
  path(points(entries, firm, entry => entry.duties.limits.threshold else 0))
}

// A threshold that's beyond the axis can't be drawn, so this gives it in words.
pub fn off_scale_note(scale: Scale, terms: Terms, firm: Firm) -> Text? {
  (reach, arrow) = if firm == :theirs { (scale.above, "↑") } else { (scale.below, "↓") }
  usual = try terms.threshold_of(firm)
  if usual <= reach { return none }

  note = "{arrow} Threshold {brief(usual)}"
  later = try terms.duties(firm, true).limits.threshold
  if later == usual { note } else { "{note}, then {brief(later)}" }
}

// A stroke up for each delivery, or down for each return, on the days that `wanted` picks.
pub fn call_bars(entries: [Entry], wanted: fn(Int) -> Bool) -> Text {
  var bars = List<Text>()
  for day, entry in entries {
    if wanted(entry.transfer()) { bars.push("M{day},0V{-entry.transfer() / thousand}") }
  }

  bars.join(" ")
}

// How far the strip of calls reaches on each side of its axis.
pub fn call_reach(preview: Preview) -> Int {
  var largest = 1
  for firm in Firm.all {
    for entry in preview.entries(firm) { largest = max(largest, entry.transfer().abs()) }
  }

  largest.ceil_div(million) * million
}
