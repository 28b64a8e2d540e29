// Whether a click is under way.
pub var is_pressed = false

// This is for a mousedown, which comes just before the focus moves, even under a finger.
pub fn begin(event: PointerEvent) { @is_pressed = event.button == 0 }

// As the button comes up, the click's target is settled, but its handler hasn't run yet. A menu or
// a drag may swallow the mouseup, so other events end the press too.
task hear_release {
  run while @is_pressed

  await Window.wait_for(["mouseup", "pointerup", "pointercancel", "keydown", "blur"])
  @is_pressed = false
}
