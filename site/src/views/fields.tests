import test_tabs { BrowserTab, css, open_blank_tab, open_tab, role, wait }

with test_tabs

// Presses as a person does, and lets go a moment later without moving.
fn click_slowly(tab: BrowserTab, control: Str) {
  tab.hover(control)
  tab.pointer_down()
  wait(150ms)
  tab.pointer_up()
}

test "the click that leaves a refused figure still works its switch" {
  tab = open_tab("/")
  tab.type("Minimum amount", "plenty")
  click_slowly(tab, "Round transfers")
  expect not tab.is_checked("Round transfers")
  expect tab.has_text(role(:alert), "“plenty” won't do, so it's still $250,000.")
  expect tab.value("Minimum amount") == "$250,000"
}

// `earlier` is entered in the field first, and then `typed` is left there as `control` is pressed.
table Leaving       | field: Str                    | earlier: Str | typed: Str | control: Str {
  refusal_comes     | "Discount on cash"            | "0"          | "lots"     | "Government bonds"
  refusal_goes      | "Minimum amount"              | "plenty"     | "300k"     | "Round transfers"
  note_comes        | "Threshold after a downgrade" | "1m"         | "9m"       | "No minimum transfer"
  note_goes         | "Threshold after a downgrade" | "9m"         | "1m"       | "Value every day"
  name_wraps        | "Counterparty"                | "Oak"        | "Oak Trading and Clearing International Holdings Limited" | "All calls"
  terms_are_used    | "Minimum amount"              | "250k"       | "300k"     | "Pin to compare"
  slider_is_pressed | "Minimum amount"              | "250k"       | "plenty"   | "Rounding step, slider"
}

fn open_and_type(leaving: Leaving, has_touch: Bool, browser: Str) -> BrowserTab {
  tab = open_blank_tab(browser)
  if has_touch { tab.add_touch_screen() }
  tab.resize(if has_touch { 390 } else { 1280 }, 900)
  tab.visit("/")
  tab.type(leaving.field, leaving.earlier)
  tab.press("enter")
  tab.type(leaving.field, leaving.typed)
  tab
}

test "leaving a field by a click or a tap is the same as pressing Enter first" {
  set_time_limit(120s)
  (leaving, has_touch) = (Leaving.all[each(0..7)], each(false, true))
  careful = open_and_type(leaving, has_touch, "careful")
  careful.press("enter")
  hasty = open_and_type(leaving, has_touch, "hasty")
  for tab in [careful, hasty] {
    if has_touch { tab.tap(leaving.control) } else { click_slowly(tab, leaving.control) }
  }

  shown = css(".form, .scores, .papers")
  expect hasty.texts(shown) == careful.texts(shown)
  expect hasty.value(leaving.field) == careful.value(leaving.field)
}
