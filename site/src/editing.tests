import json
import test_tabs { BrowserTab, css, open_tab, role, wait }
import ./helpers { corners, enter, preset_shown, sheet_shown }

with test_tabs

test "the choices outlast a reload" {
  tab = open_tab("/")
  tab.click("Relaxed")
  tab.type("Your firm", "Élan & Co")
  enter(tab, "Minimum amount", "123,456.78")
  (wording, cover) = (sheet_shown(tab), corners(tab, "[data-firm=theirs] .cover"))
  tab.reload()
  expect tab.value("Minimum amount") == "$123,456.78"
  expect sheet_shown(tab) == wording and corners(tab, "[data-firm=theirs] .cover") == cover
}

fn open_with_saved(text: Str) -> BrowserTab {
  tab = open_tab("/")
  tab.store(:local, "choices", text, is_heard: false)
  tab.reload()
  tab
}

fn has_notice(tab: BrowserTab) -> Bool {
  tab.texts(role(:alert)).has("Your saved terms couldn't be read, so Balanced is showing.")
}

test "saved terms that can't be read get a notice, which stays until the terms are changed" {
  expect not has_notice(open_tab("/", browser: "first visit"))
  tab = open_with_saved("oops")
  wait(1m)
  expect has_notice(tab) and preset_shown(tab) == ["Balanced"]
  tab.set_printing(true)
  expect not has_notice(tab)
  tab.set_printing(false)
  expect has_notice(tab)
  tab.click("Strict")
  expect not has_notice(tab)
}

test "the notice outlasts all that leaves the terms alone, until it's dismissed for good" {
  tab = open_with_saved("oops")
  other = open_tab("/")
  for label in ["Seesaw", "Pin to compare", "Balanced"] { tab.click(label) }
  enter(tab, "Minimum amount", "plenty")
  tab.reload()
  tab.visit("/#terms=damaged")
  expect has_notice(tab) and has_notice(other)
  expect tab.is_visible("That link is damaged, so it wasn't opened.")

  tab.click("Dismiss the notice")
  expect not has_notice(tab) and not has_notice(other) and tab.is_disabled("Undo")
  tab.reload()
  expect not has_notice(tab) and tab.stored(:local, "choices.unread") == "oops"
}

test "dismissing the notice can't remove terms that another tab has just saved" {
  tab = open_with_saved("oops")
  tab.store(:local, "choices", json.encode(Preset.strict.choices()), is_heard: false)
  tab.click("Dismiss the notice")
  tab.reload()
  expect preset_shown(tab) == ["Strict"]
}

test "the notice goes even if storage is full" {
  tab = open_with_saved("oops")
  tab.set_storage_full(true)
  tab.click(each("Dismiss the notice", "Strict"))
  expect not has_notice(tab)
}

test "whatever is saved, the page either shows those terms or says that it can't" {
  strict = json.encode(Preset.strict.choices())
  damaged = [
    "",
    "null",
    "\{}",
    strict[..90],
    strict.replace("minimum", "least"),
    strict.replace(`"step":1000000`, `"step":0`),
    strict.replace(`"daily"`, `"hourly"`),
    strict.replace(`{"accept":"cash"},{"accept":"government_bonds"},`, ""),
  ]

  tab = open_tab("/")
  for text in damaged {
    tab.store(:local, "choices", strict)
    expect preset_shown(tab) == ["Strict"] and not has_notice(tab)

    // A tab that's open keeps the terms that it had, so it mustn't say that Balanced is showing.
    tab.store(:local, "choices", text)
    expect preset_shown(tab) == ["Strict"] and not has_notice(tab)
    tab.reload()
    expect preset_shown(tab) == ["Balanced"] and has_notice(tab)
  }
}

test "changes can be undone and redone, and one that changes nothing isn't a step" {
  tab = open_tab("/")
  enter(tab, "Minimum amount", "250k")
  expect tab.is_disabled("Undo")
  enter(tab, "Minimum amount", "300k")
  for label in ["Strict", "Strict", "Undo"] { tab.click(label) }
  expect tab.value("Minimum amount") == "$300,000"
  tab.press("ctrl+z")
  expect tab.value("Minimum amount") == "$250,000" and tab.is_disabled("Undo")
  tab.click("Redo")
  expect tab.value("Minimum amount") == "$300,000"
}

test "each drag of a slider is one step" {
  tab = open_tab("/")
  slider = "Threshold for Birch Trading, slider"
  for start in [20.0, 150.0] {
    tab.point_at(slider, start, 10.0)
    tab.pointer_down()
    for moved in [20.0, 40.0] { tab.point_at(slider, start + moved, 10.0) }
    tab.pointer_up()
  }

  for _ in 0..2 { tab.click("Undo") }
  expect tab.value("Threshold for Birch Trading") == "$3,000,000" and tab.is_disabled("Undo")
}

test "two tabs build on each other's changes, and can't undo them" {
  (first, second) = (open_tab("/"), open_tab("/"))
  second.type("Minimum amount", "300k")
  first.click("Listed shares")
  second.press("enter")
  for tab in [first, second] {
    expect tab.is_checked("Listed shares") and tab.value("Minimum amount") == "$300,000"
  }

  expect first.is_disabled("Undo")
}

// Drags a slider through these stops, of which it has 41. Its thumb is 16 pixels wide.
fn drag_through(tab: BrowserTab, slider: Str, stops: [Int]) {
  travel = tab.bounding_box(slider).width - 16.0
  for at, stop in stops {
    tab.point_at(slider, 8.0 + travel * F64(stop) / 40.0, 10.0)
    if at == 0 { tab.pointer_down() }
  }

  tab.pointer_up()
}

test "a drag that ends where it began isn't undone along with the next one" {
  tab = open_tab("/")
  enter(tab, "Threshold for Birch Trading", "3.1m")
  drag_through(tab, "Threshold for Birch Trading, slider", [12, 20, 12])
  drag_through(tab, "Minimum amount, slider", [5, 20])
  expect tab.value("Threshold for Birch Trading") == "$3,000,000"
  tab.click("Undo")
  expect tab.value("Minimum amount") == "$250,000"
  expect tab.value("Threshold for Birch Trading") == "$3,000,000"
}

type Gesture = drag_on | drag_and_return | arrow_key | type_between_stops

fn figures(tab: BrowserTab) -> Text { tab.texts(css(".paper .figure")).join(" ") }

test "Undo goes back through just the gestures that changed something, in any order" {
  set_time_limit(120s)
  (tab, slider) = (open_tab("/"), "Minimum amount, slider")
  first = Gesture.all[each(0..4)]
  var gestures = List<Gesture>(), earlier = List<Text>()
  for second in Gesture.all { gestures.extend([first, second]) }
  for gesture in gestures {
    before = figures(tab)
    stop = tab.value(slider).to_int() else panic("a slider has a number")
    match gesture {
      :drag_on => drag_through(tab, slider, [stop, stop + 5, stop + 2])
      :drag_and_return => drag_through(tab, slider, [stop, stop + 5, stop])
      :arrow_key => tab.press_in(slider, "right")
      :type_between_stops => enter(tab, "Minimum amount", "{50 * stop + 1}k")
    }

    if figures(tab) != before { earlier.push(before) }
  }

  for expected in reverse earlier {
    tab.click("Undo")
    expect figures(tab) == expected
  }

  expect tab.is_disabled("Undo")
}

test "a drag is one step when it's let go off the slider, or made with a finger" {
  (tab, slider) = (open_tab("/"), "Minimum amount, slider")
  tab.point_at(slider, 42.0, 10.0)
  tab.pointer_down()
  for (x, y) in [(150.0, 10.0), (42.0, 90.0)] { tab.point_at(slider, x, y) }
  tab.pointer_up()
  expect tab.value("Minimum amount") == "$250,000" and tab.is_disabled("Undo")

  tab.finger_down(slider, 42.0, 10.0)
  tab.finger_move(slider, 150.0, 10.0)
  tab.finger_up()
  expect tab.value("Minimum amount") == "$1,000,000"
  tab.click("Undo")
  expect tab.value("Minimum amount") == "$250,000" and tab.is_disabled("Undo")
}
