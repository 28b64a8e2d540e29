// Reads the figures out of a worked example, and names each by the heading or the words beside it.
// It refuses a heading or a note that it doesn't know.
import time
import ../words/columns { Line }
import ../words/working { Working }
import ./deal { dates }
import ./sheet_reader { asset_names, blank_out }

// A step's own sum, and its lines for assets.
pub data Figures { cents: Int, lines: List<AssetLine> = [] }

// A figure that the line doesn't give is none. Dates are business days.
pub data AssetLine {
  asset: Int,
  discount: Int? = none,
  called: Int? = none,
  due: Int? = none,
  market_value: Int? = none,
  counts_for: Int? = none,
  held: Int? = none,
  counted: Int? = none,
  to_go_back: Int? = none,
  lapses: Int? = none,
  held_before: Held? = none,
  held_after: Held? = none,
}

pub data Held { market_value: Int, counts_for: Int }

// Reads the first step whose label begins with these words.
pub fn read_step(working: Working, label: Str) -> Figures? {
  step = try working.steps.first_where(it => it.label.starts_with(label))
  columns = step.columns else return Figures { cents: step.cents }
  var lines = List<AssetLine>()
  for line in columns.lines {
    if line.is_detail {
      read_detail(edit lines[lines.size - 1], line)
    } else {
      lines.push(read_line(line, columns.headings))
    }
  }

  Figures { cents: step.cents, lines }
}

pub fn sums_noted(working: Working, label: Str) -> List<Int> {
  steps = working.steps.filter(step => step.label.starts_with(label))
  steps.flat_map(step => step.notes).flat_map(note => blank_out(note).1)
}

fn read_line(line: Line, headings: [Text]) -> AssetLine {
  asset = asset_names.find(line.label) else panic("a line begins with its asset")
  var found = AssetLine { asset }
  match line.note.words().list() {
    [] => {}
    ["less", discount] => found.discount = figure_in(discount)
    ["called", ..] | ["delivery" | "return", "called", ..] =>
      found.called = day_in(line.note.cut_text("called ").1 else "")
    else => expect line.note == "a note that the model knows"
  }

  for column, cell in line.cells {
    match headings[column][..] {
      "Due" => found.due = day_in(cell)
      "Market value" => found.market_value = figure_in(cell)
      "Counts for" => found.counts_for = figure_in(cell)
      "Held" => found.held = figure_in(cell)
      "Counted" => found.counted = figure_in(cell)
      "To go back" => found.to_go_back = figure_in(cell)
      "Lapses" => found.lapses = figure_in(cell)
      else => expect headings[column] == "a heading that the model knows"
    }
  }

  found
}

// Under an asset that moves come what was held before, and then what's held after.
fn read_detail(edit above: AssetLine, line: Line) {
  [market_value, counts_for] = line.cells
  held = Held { market_value: figure_in(market_value), counts_for: figure_in(counts_for) }
  expect line.note.is_empty() and above.held_after is none
  if above.held_before is none {
    expect line.label == "held before"
    above.held_before = held
  } else {
    expect line.label == "held after"
    above.held_after = held
  }
}

// Reads a sum or a percentage that stands alone.
fn figure_in(text: Str) -> Int {
  if text.strip_prefix("−") is some(size) { return -figure_in(size) }
  (rest, figures) = blank_out(text)
  expect rest == "#"
  [figure] = figures else panic("there's one figure")
  figure
}

const month_names = [
  "Jan", "Feb", "Mar", "Apr", "May", "Jun", "Jul", "Aug", "Sep", "Oct", "Nov", "Dec",
]

fn day_in(text: Str) -> Int {
  (day_number, month_name, year) = match text.words().list() {
    [day, month] => (day, month, 2027)
    [day, month, "2028"] => (day, month, 2028)
    else => panic("a date has a day and a month")
  }

  date = time.Date {
    year,
    month: 1 + (month_names.find(month_name) else panic("it's a month")),
    day: day_number.to_int() else panic("a date begins with its day"),
  }

  dates.find(date) else panic("it's a business day")
}
