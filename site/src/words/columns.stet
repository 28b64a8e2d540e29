// The worked example's lines for assets. Each has a label and two cells, which is all that a phone
// has room for.
import ../rules/assets { Holding }
import ./figures { exact, percentage }

pub data Columns { headings: [Text; 2], lines: List<Line> }

// A line that `is_detail` says more about the asset above it.
pub data Line { label: Text, note: Text = "", cells: [Text; 2], is_detail: Bool = false }

pub fn Columns.longest_cell(self) -> Int {
  @lines.flat_map(line => line.cells.map(cell => cell.char_count())).max() else 0
}

pub fn Columns.plain_lines(self) -> List<Text> {
  all = [Line { label: "", cells: @headings }] + @lines
  label_width = all.map(line => line.plain_label().char_count()).max() else 0
  cell_width = 2 + max(@longest_cell(), @headings.map(heading => heading.char_count()).max() else 0)
  all.map(line => {
    cells = line.cells.map(cell => cell.pad_start(cell_width))
    line.plain_label().pad_end(label_width) + cells.join("")
  })
}

fn Line.plain_label(self) -> Text {
  if @is_detail { "  {@label}" } else if @note.is_empty() { @label } else { "{@label} {@note}" }
}

// There are no columns without a line to put in them.
pub fn headed(first: Str, second: Str, take lines: List<Line>) -> Columns? {
  if lines.is_empty() { none } else { Columns { headings: [first, second], lines } }
}

pub fn values(take lines: List<Line>) -> Columns? { headed("Market value", "Counts for", lines) }

pub fn holding_line(holding: Holding) -> Line {
  note = if holding.discount == 0 { "" } else { "less {percentage(holding.discount)}" }
  Line { label: holding.asset.label, note, cells: cells_of(holding) }
}

fn cells_of(holding: Holding) -> [Text; 2] { [exact(holding.worth), exact(holding.value)] }

// A discount is taken from the whole holding, so what moves is told as a difference.
pub fn movement_lines(before: Holding, after: Holding, note: Str) -> List<Line> {
  moved = Line {
    label: after.asset.label,
    note,
    cells: [exact((after.worth - before.worth).abs()), exact((after.value - before.value).abs())],
  }

  if after.discount == 0 { return [moved] }
  [
    moved,
    Line { label: "held before", cells: cells_of(before), is_detail: true },
    Line { label: "held after", cells: cells_of(after), is_detail: true },
  ]
}
