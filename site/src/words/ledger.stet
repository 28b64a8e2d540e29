// The year's calls, as rows for a table or a spreadsheet.
import csv
import fields
import ../rules/assets { value_of }
import ../rules/calendar { Day, DueDay, date_of }
import ../rules/choices { Names }
import ../rules/preview { Preview }
import ../rules/settling { held_value }
import ../rules/terms { Firm }
import ./firms { name_of }

type Usd = Decimal(2)

// `firm` names the one whose collateral moves. The sums are in cents.
pub data Row {
  id: Text,
  day: Day,
  firm: Text,
  way: Text,
  amount: Int,
  owed: Int,
  needed: Int,
  held: Int,
  counted: Int,
  settles: DueDay,
}

pub Row is fields.Fields

pub fn rows_of(preview: Preview, names: Names) -> List<Row> {
  var rows = List<Row>()
  for firm in Firm.all {
    name = name_of(firm, names)
    for day, entry in preview.entries(firm) {
      call = entry.call else continue
      if call.transfer == 0 { continue }
      rows.push(Row {
        id: "{day} {firm.name}",
        day,
        firm: name,
        way: if call.transfer > 0 { "Delivers" } else { "Gets back" },
        amount: call.transfer.abs(),
        owed: entry.owed,
        needed: call.needed,
        held: entry.before.sum(held_value),
        counted: entry.counted.sum(value_of),
        settles: entry.last_due() else panic("a transfer has a part"),
      })
    }
  }

  rows.sorted_by(row => row.day)
}

pub fn to_csv(rows: [Row], allows_time: Bool) -> Text {
  var writer = csv.Writer.for_people(',')
  var headings: List<Text> = ["Date", "Firm", "Call", "Amount", "Owed", "Needed", "Held before"]
  if allows_time { headings.extend(["Counted", "Settles"]) }
  writer.write_row(headings)
  for row in rows {
    for cell in ["{date_of(row.day)}", row.firm, row.way] { writer.write_cell(cell) }
    for cents in [row.amount, row.owed, row.needed, row.held] {
      writer.write_cell(Usd.units(cents).text())
    }

    if allows_time {
      writer.write_cell(Usd.units(row.counted).text())
      writer.write_cell("{date_of(row.settles)}")
    }

    writer.end_row()
  }

  // Without this mark, Excel garbles a name that has accents.
  "\u{feff}{writer.take_text()}"
}
