// The ways to choose a day: on the chart, with the slider under it, and from call to call.
import icons { Icon }
import ../chosen_day
import ../rules/calendar { last_day }
import ../words/figures { short_date }
import ./plot { percent_across }
import ./slider { Slider, Swipe }

// This lies over the chart.
pub view DayCursor() {
  var is_dragging = false
  var swipe = Swipe {}

  fn pick_at(event: PointerEvent) {
    chosen_day.pick((event.x / event.width * F64(last_day)).round().to_int_clamped(0, last_day))
  }

  <div
    class="surface"
    on.pointerdown={
      @is_dragging = event.button == 0
      @swipe = Swipe { may_scroll: event.touch }
      if @is_dragging and not @swipe.may_scroll { pick_at(event) }
    }
    on.pointermove={
      @swipe.follow(event)
      if @is_dragging and not @swipe.may_scroll { pick_at(event) }
    }
    on.pointerup={
      if @is_dragging { pick_at(event) }
      @is_dragging = false
    }
    on.pointercancel={@is_dragging = false}
  >
    <div class="cursor" style.left="{percent_across(chosen_day.day)}%">
      if chosen_day.is_playing { <div class="playing screen-only"></div> }
    </div>
  </div>
  <Slider
    class="day-slider"
    aria-label="Day"
    aria-valuetext={chosen_day.worked.date}
    max={last_day}
    at={chosen_day.day}
    on.slide={chosen_day.pick(value)}
  />
}

pub view DayButtons() {
  <div class="day-buttons">
    <button
      class="small ghost"
      disabled={chosen_day.previous_call is none}
      on.click={if chosen_day.previous_call is some(day) { chosen_day.pick(day) }}
    >
      <Icon name={icons.chevron_left}/>"Previous call"
    </button>
    <strong>{short_date(chosen_day.day)}</strong>
    <button
      class="small ghost"
      disabled={chosen_day.next_call is none}
      on.click={if chosen_day.next_call is some(day) { chosen_day.pick(day) }}
    >
      "Next call"<Icon name={icons.chevron_right}/>
    </button>
    <button
      class="small play"
      on.click={
        if chosen_day.is_playing { chosen_day.pick(chosen_day.day) } else { chosen_day.play() }
      }
    >
      if chosen_day.is_playing {
        <Icon name={icons.square}/>"Stop"
      } else {
        <Icon name={icons.play}/>"Replay"
      }
    </button>
  </div>
}
