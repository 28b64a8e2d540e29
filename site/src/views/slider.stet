// A slider that a finger can scroll the page from.

// A browser has chosen whether to scroll by the time that a finger has gone this many pixels.
const scrolling_slack = 16.0

// A finger that lands may only be starting to scroll the page, until it plainly goes sideways.
pub data Swipe { may_scroll: Bool = false, across: F64 = 0.0, down: F64 = 0.0 }

pub fn Swipe.follow(edit self, event: PointerEvent) {
  if not @may_scroll { return }

  @across += event.dx
  @down += event.dy
  @may_scroll = @across.abs() < max(scrolling_slack, 2.0 * @down.abs())
}

// The browser moves the knob as soon as a finger lands, and can go on after a pointercancel. So its
// moves are turned down for as long as the touch may be a scroll.
//
// Hear on.change on an outer element. On this one, it would stop the knob from being put back.
pub view Slider(at: Int, on.slide: Int, ...input) {
  var swipe = Swipe {}

  <input
    ...
    type="range"
    value={at}
    on.touchstart={@swipe = Swipe { may_scroll: true }}
    on.pointermove={@swipe.follow(event)}
    on.touchend={@swipe = Swipe {}}
    on.touchcancel={@swipe = Swipe {}}
    on.input={if not @swipe.may_scroll { on.slide(value) }}
  />
}
