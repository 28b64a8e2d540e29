import test_tabs { BrowserTab, css, open_blank_tab, open_tab, role, wait }
import ../helpers { enter }

with test_tabs

// Presses as a person does, and lets go a moment later without moving.
fn click_slowly(tab: BrowserTab, control: Str) {
  tab.hover(control)
  tab.pointer_down()
  wait(150ms)
  tab.pointer_up()
}

test "the click that leaves a refused figure still works its switch" {
  tab = open_tab("/")
  tab.type("Minimum amount", "plenty")
  click_slowly(tab, "Round transfers")
  expect not tab.is_checked("Round transfers")
  expect tab.has_text(role(:alert), "“plenty” won't do, so it's still $250,000.")
  expect tab.value("Minimum amount") == "$250,000"
}

// `earlier` is entered in the field first, and then `typed` is left there as `control` is pressed.
table Leaving    | field: Str                    | earlier: Str | typed: Str | control: Str {
  refusal_comes  | "Discount on cash"            | "0"          | "lots"     | "Government bonds"
  refusal_goes   | "Minimum amount"              | "plenty"     | "300k"     | "Round transfers"
  note_comes     | "Threshold after a downgrade" | "1m"         | "9m"       | "No minimum transfer"
  note_goes      | "Threshold after a downgrade" | "9m"         | "1m"       | "Value every day"
  name_wraps     | "Counterparty"                | "Oak"        | "Oak Trading and Clearing International Holdings Limited" | "All calls"
  terms_are_used | "Minimum amount"              | "250k"       | "300k"     | "Pin to compare"
}

fn open_and_type(leaving: Leaving, has_touch: Bool, browser: Str) -> BrowserTab {
  tab = open_blank_tab(browser)
  if has_touch { tab.add_touch_screen() }
  tab.resize(if has_touch { 390 } else { 1280 }, 900)
  tab.visit("/")
  enter(tab, leaving.field, leaving.earlier)
  tab.type(leaving.field, leaving.typed)
  tab
}

test "leaving a field by a click or a tap is the same as pressing Enter first" {
  set_time_limit(120s)
  (leaving, has_touch) = (Leaving.all[each(0..6)], each(false, true))
  careful = open_and_type(leaving, has_touch, "careful")
  careful.press("enter")
  hasty = open_and_type(leaving, has_touch, "hasty")
  for tab in [careful, hasty] {
    if has_touch { tab.tap(leaving.control) } else { click_slowly(tab, leaving.control) }
  }

  shown = css(".form, .scores, .papers")
  expect hasty.texts(shown) == careful.texts(shown)
  expect hasty.value(leaving.field) == careful.value(leaving.field)
}

test "a slider wins over what's half typed in its own field, and lets another's be entered" {
  slider = "Minimum amount, slider"
  for (field, start) in [
    ("Minimum amount", 42.0), ("Minimum amount", 150.0), ("Rounding step", 42.0),
  ] {
    tab = open_tab("/", browser: "{field} {start}")
    tab.type(field, "300k")
    tab.point_at(slider, start, 10.0)
    tab.pointer_down()
    tab.point_at(slider, 150.0, 10.0)
    tab.pointer_up()
    expect tab.value("Minimum amount") == "$1,000,000"
    expect tab.value("Rounding step")
      == if field == "Rounding step" { "$300,000" } else { "$50,000" }
  }
}

test "a field keeps what was typed during the press, and enters it even if the click is given up" {
  tab = open_tab("/")
  tab.type("Minimum amount", "300k")
  tab.hover("Round transfers")
  tab.pointer_down()
  expect tab.value("Minimum amount") == "300k"
  tab.point_at(css("html"), 1.0, 1.0)
  tab.pointer_up()
  expect tab.value("Minimum amount") == "$300,000" and tab.is_checked("Round transfers")
}

test "the click that leaves a new name still opens that firm's call" {
  tab = open_tab("/")
  tab.click("All calls")
  tab.type("Counterparty", "Oak")
  click_slowly(tab, "27 Jan")
  expect tab.texts(css(".outcome")) == ["Oak delivers $600,000."]
}
