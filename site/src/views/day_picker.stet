// The ways to choose a day: on the chart, with the slider under it, and from call to call.
import icons { Icon }
import ../chosen_day
import ../rules/calendar { last_day }
import ../words/figures { short_date }
import ./plot { percent_across }

// This lies over the chart.
pub view DayCursor() {
  var is_dragging = false

  fn pick_at(event: PointerEvent) {
    chosen_day.pick((event.x / event.width * F64(last_day)).round().to_int_clamped(0, last_day))
  }

  <div
    class="surface"
    on.pointerdown={
      @is_dragging = event.button == 0

      // A finger may only be starting to scroll the page.
      if @is_dragging and not event.touch { pick_at(event) }
    }
    on.pointermove={
      if @is_dragging and (not event.touch or event.dx.abs() > event.dy.abs()) { pick_at(event) }
    }
    on.pointerup={
      if @is_dragging { pick_at(event) }
      @is_dragging = false
    }
    on.pointercancel={@is_dragging = false}
  >
    <div class="cursor" style.left="{percent_across(chosen_day.day)}%">
      if chosen_day.is_playing { <div class="playing screen-only"></div> }
    </div>
  </div>
  <input
    type="range"
    aria-label="Day"
    aria-valuetext={chosen_day.worked.date}
    max={last_day}
    value={chosen_day.day}
    on.input={chosen_day.pick(value)}
  />
}

pub view DayButtons() {
  <div class="day-buttons">
    <button
      class="small ghost"
      disabled={chosen_day.previous_call is none}
      on.click={if chosen_day.previous_call is some(day) { chosen_day.pick(day) }}
    >
      <Icon name={icons.chevron_left}/>"Previous call"
    </button>
    <strong>{short_date(chosen_day.day)}</strong>
    <button
      class="small ghost"
      disabled={chosen_day.next_call is none}
      on.click={if chosen_day.next_call is some(day) { chosen_day.pick(day) }}
    >
      "Next call"<Icon name={icons.chevron_right}/>
    </button>
    <button
      class="small play"
      on.click={
        if chosen_day.is_playing { chosen_day.pick(chosen_day.day) } else { chosen_day.play() }
      }
    >
      if chosen_day.is_playing {
        <Icon name={icons.square}/>"Stop"
      } else {
        <Icon name={icons.play}/>"Replay"
      }
    </button>
  </div>
}
