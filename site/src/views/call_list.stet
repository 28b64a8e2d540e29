// The panel with one day's working, or else every call of the year.
import browser
import icons { Icon }
import extra/data_table { column }
import widgets/tabs
import ../chosen_day
import ../editing
import ../rules/calendar { Day }
import ../words/figures { exact, short_date }
import ../words/ledger
import ./worked_example { WorkedExample }

table Tab | label: Str {
  example | "Worked example"
  list    | "All calls"
}

pub view CallsPanel() {
  var shown = Tab.example

  fn open(day: Day) {
    chosen_day.pick(day)
    @shown = :example
    Window.focus("example")
  }

  <section class="panel" aria-label="The calls">
    <tabs.Tabs
      id="calls"
      aria-label="Calls"
      items={Tab.all}
      selected={@shown}
      on.select={@shown = value}
    >
      view label(tab) { {tab.label} }
    </tabs.Tabs>
    <tabs.Panel id="calls">
      // The example is printed whichever tab is showing.
      <div class.print-only={@shown != :example}><WorkedExample/></div>
      if @shown == :list {
        <div class="screen-only"><CallList on.open={open(value)}/></div>
      }
    </tabs.Panel>
  </section>
}

view CallList(on.open: Day) {
  live rows = ledger.rows_of(editing.preview, editing.choices.names)
  live allows_time = editing.choices.is_on(:settling)
  live columns = [
    column("day", "Date"),
    column("firm", "Firm", cell_class: "wrap"),
    column("way", "Call"),
    column("amount", "Amount", cell_class: "card-top"),
    column("settles", "Settles", cell_class: "wrap"),
  ].filter(it => it.field != "settles" or @allows_time)
  live table = data_table.table(@rows, row => row.id, @columns, default_sort: "day")

  <div class="call-list" class.with-times={@allows_time}>
    <div class="row">
      <p class="muted">"Choose a call to see its working."</p>
      <button
        class="small end"
        disabled={@rows.is_empty()}
        on.click={Files.download(
          File([ledger.to_csv(@rows, @allows_time)], "collateral-calls.csv")
        )}
      >
        <Icon name={icons.download}/>"Download CSV"
      </button>
    </div>
    <data_table.Table
      table={@table}
      label="The year's calls"
      empty="These terms make no calls this year."
    >
      view cell(row, field) {
        match field {
          "day" => <button class="link row-link" on.click={on.open(row.day)}>
            {short_date(row.day)}
          </button>
          "firm" => <span class="firm">{row.firm}</span>
          "amount" => <span class="amount">{exact(row.amount)}</span>
          "settles" => "{short_date(row.settles)}"
          else => "{@table.cell_text(row, field)}"
        }
      }
    </data_table.Table>
    <data_table.Footer table={@table}/>
  </div>
}
