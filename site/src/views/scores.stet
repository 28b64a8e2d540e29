// The four figures by which a set of terms is judged.
import ../editing
import ../rules/summary { Summary }
import ../words/figures { short, short_date }

table Score | label: Str {
  worst     | "Most uncovered"
  average   | "Average uncovered"
  tied_up   | "Collateral tied up"
  calls     | "Calls"
}

fn Score.of(self, summary: Summary) -> Int {
  match self {
    :worst => summary.worst_uncovered
    :average => summary.average_uncovered
    :tied_up => summary.average_cover
    :calls => summary.calls()
  }
}

fn Score.write(self, figure: Int) -> Text {
  if self == :calls { "{figure}" } else { short(figure) }
}

fn Score.detail(self, summary: Summary) -> Text {
  match self {
    :worst => if summary.worst_day is some(day) {
      "on {short_date(day)}"
    } else {
      "covered all year"
    }
    :average => "each business day"
    :tied_up => "on an average day"
    :calls => "{summary.deliveries.with_noun("delivery", "deliveries")}, {summary.returns.with_noun("return", "returns")}"
  }
}

fn Score.compare(self, summary: Summary, pinned: Summary) -> Text {
  change = @of(summary) - @of(pinned)
  if change == 0 { return "same as pinned" }
  "{@write(change.abs())} {if change > 0 { "above" } else { "below" }} pinned"
}

pub view Scores() {
  live summary = Summary(editing.preview)
  live pinned = editing.pinned_preview.map(preview => Summary(preview))

  <dl class="scores">
    for score in Score.all {
      <div data-score={score}>
        <dt>{score.label}</dt>
        <dd class="score">{score.write(score.of(@summary))}</dd>
        <dd class="detail">{score.detail(@summary)}</dd>
        if @pinned is some(pinned) {
          <dd class="change screen-only">{score.compare(@summary, pinned)}</dd>
        }
      </div>
    }
  </dl>
}
