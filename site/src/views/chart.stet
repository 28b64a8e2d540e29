// The year as a picture. The drawing stretches to fit, so its labels are HTML laid over it.
import ../editing
import ../rules/calendar { days_in_year, last_day, starts_month }
import ../rules/money { thousand }
import ../rules/preview { Preview }
import ../rules/terms { Firm }
import ../words/figures { month_name, short, short_date }
import ../words/firms { name_of }
import ./day_picker { DayCursor }
import ./plot { Scale, percent_across }

live own_scale = Scale([editing.preview])

live screen_scale =
  editing.pinned_preview.map(pinned => Scale([editing.preview, pinned])) else @own_scale

fn frame(scale: Scale) -> Text {
  "0 {-scale.above / thousand} {last_day} {(scale.above + scale.below) / thousand}"
}

pub view Chart() {
  live is_pinned = editing.pinned is not none

  <div class="chart">
    // A printout mustn't show what's pinned, even by its axis, so it gets a drawing of its own.
    <Levels class.screen-only={@is_pinned} scale={@screen_scale} pinned={editing.pinned_preview}/>
    if @is_pinned { <Levels class="print-only" scale={@own_scale}/> }
    <Calls/>
    <div class="months" aria-hidden="true">
      for day in 0..days_in_year if starts_month(day) {
        <span style.left="{percent_across(day)}%">{month_name(day)}</span>
      }
    </div>
    <div class="downgrade" style.left="{percent_across(editing.market.downgrade_day)}%">
      <span>"Downgraded {short_date(editing.market.downgrade_day)}"</span>
    </div>
    <DayCursor/>
  </div>
}

pub view Legend() {
  <ul class="legend">
    <li><i class="key-debt"></i>"Owed"</li>
    <li><i class="key-cover"></i>"Collateral at market value"</li>
    <li><i class="key-uncovered"></i>"Uncovered"</li>
    if editing.preview.terms.has_wait() {
      <li><i class="key-awaited"></i>"Uncovered, but on its way"</li>
    }
    if editing.preview.terms.their_threshold is not none {
      <li><i class="key-threshold"></i>"Threshold"</li>
    }
    if editing.pinned is not none {
      <li class="screen-only"><i class="key-pinned"></i>"Pinned collateral"</li>
    }
  </ul>
}

// On a narrow screen, this stays above the form while the chart itself is out of sight.
pub view Thumbnail() {
  <div class="thumbnail" aria-hidden="true">
    <svg viewBox={frame(@screen_scale)} preserveAspectRatio="none">
      for firm in Firm.all {
        <path class="cover" d={plot.cover_area(editing.preview.entries(firm), firm)}/>
        <path class="uncovered" d={plot.uncovered_area(editing.preview.entries(firm), firm)}/>
      }
    </svg>
    <Awaited scale={@screen_scale}/>
  </div>
}

// A pattern would stretch with the drawing, so this is a layer of its own, masked into stripes.
view Awaited(scale: Scale) {
  if editing.preview.terms.has_wait() {
    <svg class="stripes" viewBox={frame(scale)} preserveAspectRatio="none" aria-hidden="true">
      for firm in Firm.all {
        <path
          class="awaited"
          data-firm={firm}
          d={plot.awaited_area(editing.preview.entries(firm), firm)}
        />
      }
    </svg>
  }
}

view Levels(scale: Scale, pinned: Preview? = none, ...div) {
  <div ... class="levels">
    for level in scale.ticks() {
      <div class="tick" class.zero={level == 0} style.top="{scale.percent_down(level)}%">
        <span>{short(level.abs())}</span>
      </div>
    }
    <svg
      viewBox={frame(scale)}
      preserveAspectRatio="none"
      role="img"
      aria-label="What is owed through the year, and how much of it is covered"
    >
      for firm in Firm.all { <Side firm={firm} pinned={pinned}/> }
      <path class="debt" d={plot.debt_line(editing.preview)}/>
    </svg>
    <Awaited scale={scale}/>
    for firm in Firm.all {
      <div class="edge" data-firm={firm}>
        <span class="owes" data-firm={firm}>"{name_of(firm, editing.choices.names)} owes"</span>
        if plot.off_scale_note(scale, editing.preview.terms, firm) is some(note) {
          <span class="off-scale">{note}</span>
        }
      </div>
    }
  </div>
}

view Side(firm: Firm, pinned: Preview?) {
  entries = editing.preview.entries(firm)

  <g data-firm={firm}>
    <path class="cover" d={plot.cover_area(entries, firm)}/>
    <path class="uncovered" d={plot.uncovered_area(entries, firm)}/>
    <path class="cover-edge" d={plot.cover_line(entries, firm)}/>
    if editing.preview.terms.threshold_of(firm) is not none {
      <path class="threshold" d={plot.threshold_line(entries, firm)}/>
    }
    if pinned is some(earlier) {
      <path class="pinned" d={plot.cover_line(earlier.entries(firm), firm)}/>
    }
  </g>
}

// Each firm's calls have a row of their own, and both rows are on the same scale.
view Calls() {
  live reach = plot.call_reach(editing.preview)

  <div class="calls">
    for firm in Firm.all {
      (name, entries) = (name_of(firm, editing.choices.names), editing.preview.entries(firm))
      <div data-firm={firm}>
        <b>"Calls on {name}"</b>
        <div class="bars">
          <svg
            viewBox="0 {-@reach / thousand} {last_day} {2 * @reach / thousand}"
            preserveAspectRatio="none"
            role="img"
            aria-label="Each delivery by {name}, and each return to it"
          >
            <path class="deliveries" d={plot.call_bars(entries, transfer => transfer > 0)}/>
            <path class="returns" d={plot.call_bars(entries, transfer => transfer < 0)}/>
          </svg>
          <div class="way up">"Delivered "<span>{short(@reach)}</span></div>
          <div class="way down">"Returned "<span>{short(@reach)}</span></div>
        </div>
      </div>
    }
  </div>
}
