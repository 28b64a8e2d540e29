// The controls that the form is made of.
import ../clicking
import ../editing
import ../rules/choices { Switch }
import ./dials { Dial }
import ./slider { Slider }

pub view Toggle(switch: Switch, label: Str) {
  <label class="toggle">
    <input
      type="checkbox"
      role="switch"
      checked={editing.choices.is_on(switch)}
      disabled={editing.choices.is_locked(switch)}
      on.change={editing.change(choices => choices.set(switch, checked))}
    />
    {label}
  </label>
}

// Hands over its text on Enter, or when it's left. A click leaves it as the button goes down, and
// if the page moved then, the button would come up on something else. So that waits for the button.
pub view TextField(text: Str, on.enter: Text, ...input) {
  var waiting: Text? = none

  task hand_over {
    run while not clicking.is_pressed

    if @waiting.take() is some(typed) { on.enter(typed) }
  }

  <input
    ...
    value={@waiting else text}
    on.change={if clicking.is_pressed { @waiting = value } else { on.enter(value) }}
  />
}

// A figure takes effect once it has been entered, so a half-typed one never reaches the sheet.
// `children` is drawn beside the field.
pub view FigureField(dial: Dial, label: Str, is_shown: Bool = true, children: view()) {
  var refused: Text? = none
  var slides = 0
  live figure = dial.get(editing.choices)
  live kind = dial.kind()

  task forget_refusal {
    restart on @figure, is_shown

    @refused = none
  }

  fn set(chosen: Int, is_slide: Bool = false) {
    @refused = none
    editing.change(choices => dial.set(edit choices, chosen), is_slide)
  }

  // There's no change event if a drag ends where it began, or is interrupted.
  <div
    class="figure-field"
    on.change={editing.end_slide()}
    on.pointerup={editing.end_slide()}
    on.pointercancel={editing.end_slide()}
  >
    <div>children()</div>
    if is_shown {
      // The slider starts the field afresh, or what was half typed would be entered over it.
      <TextField
        key={@slides}
        class="typed"
        aria-label={label}
        autocomplete="off"
        text={@kind.write(@figure)}
        on.enter={if @kind.read(value) is some(chosen) { set(chosen) } else { @refused = value }}
      />
      <Slider
        class="figure-slider"
        aria-label="{label}, slider"
        aria-valuetext={@kind.write(@figure)}
        max={dial.stops().size - 1}
        at={dial.nearest_stop(@figure)}
        on.slide={
          @slides += 1
          set(dial.stops()[value], is_slide: true)
        }
      />
    }
    if @refused is some(typed) {
      <small class="danger" role="alert">
        if typed.is_blank() { "A blank " } else { "“{typed}” " }
        "won't do, so it's still {@kind.write(@figure)}. {@kind.advice()}"
      </small>
    }
  </div>
}

// A switch, with its figure beside it while it's on.
pub view SwitchedFigure(switch: Switch, switch_label: Str, dial: Dial, label: Str) {
  <FigureField dial={dial} label={label} is_shown={editing.choices.is_on(switch)}>
    <Toggle switch={switch} label={switch_label}/>
  </FigureField>
}
