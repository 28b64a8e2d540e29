import test_tabs { BrowserTab, css, open_blank_tab }
import ./helpers { link_to, preset_shown }
import ./rules/assets { Asset }
import ./rules/choices { Choices }
import ./rules/presets { Preset, all_switches }

with test_tabs

const minimum = "Minimum amount, slider"

fn open_on_phone(address: Str) -> BrowserTab {
  tab = open_blank_tab()
  tab.add_touch_screen()
  tab.resize(390, 800)
  tab.visit(address)
  tab
}

// Puts a finger down a share of the way along, and moves it through points that are measured from
// there. Returns true if the page scrolled.
fn swipe(tab: BrowserTab, target: Str, along: F64, path: [(F64, F64)]) -> Bool {
  (x, y) = (along * tab.bounding_box(target).width, 12.0)
  tab.finger_down(target, x, y)
  page_top = tab.bounding_box(css("html")).y
  for (right, down) in path { tab.finger_move(target, x + right, y + down) }
  tab.finger_up()
  tab.bounding_box(css("html")).y != page_top
}

const straight_up = [(0.0, -300.0)]

test "a swipe up from a slider's track only scrolls the page" {
  tab = open_on_phone("/")
  for slider in [minimum, "Discount on cash, slider"] {
    expect swipe(tab, slider, 0.8, straight_up)
  }

  expect tab.value("Minimum amount") == "$250,000" and tab.value("Discount on cash") == "0%"
  expect tab.texts(css("[data-score=calls] .score")) == ["81"] and tab.is_disabled("Undo")
  tab.reload()
  expect tab.value("Minimum amount") == "$250,000" and tab.value("Discount on cash") == "0%"
}

test "a knob can be dragged sideways and undone, and a swipe leaves that to be redone" {
  tab = open_on_phone("/")
  expect not swipe(tab, minimum, 0.14, [(0.86 * tab.bounding_box(minimum).width, 0.0)])
  expect tab.value("Minimum amount") == "$2,000,000"
  tab.tap("Undo")
  expect tab.value("Minimum amount") == "$250,000" and tab.is_disabled("Undo")

  expect swipe(tab, minimum, 0.8, straight_up)
  expect tab.value("Minimum amount") == "$250,000"
  tab.tap("Redo")
  expect tab.value("Minimum amount") == "$2,000,000"
}

test "a finger that rests on a track, or taps it, leaves the knob where it is" {
  tab = open_on_phone("/")
  tab.finger_down(minimum, 250.0, 12.0)
  expect tab.value(minimum) == "5"
  tab.finger_up()
  expect tab.value(minimum) == "5" and tab.is_disabled("Undo")
}

test "a drag that's interrupted is a step of its own" {
  tab = open_on_phone("/")
  tab.finger_down(minimum, 48.0, 12.0)
  tab.finger_move(minimum, tab.bounding_box(minimum).width, 12.0)
  tab.cancel_touch()
  tab.press_in(minimum, "home")
  tab.tap("Undo")
  expect tab.value("Minimum amount") == "$2,000,000"
}

const sliders: List<Text> = [
  "Threshold for Birch Trading", "Threshold for Alder Capital", "Minimum amount", "Rounding step",
  "Cap amount", "Threshold after a downgrade",
].map(label => "{label}, slider")
  + Asset.all.flat_map(it => ["Discount on {it.noun}, slider", "Time for {it.noun}, slider"])
  + ["Day"]

// Every slider shows, the minimum is between two stops, and there's a step to undo and one to redo.
fn open_every_slider() -> BrowserTab {
  choices = Choices {
    ..Preset.balanced.choices(),
    switched_on: Set.of(all_switches()),
    minimum: 26_000_000,
  }

  tab = open_on_phone(link_to(choices))
  for label in ["Relaxed", "Undo"] { tab.click(label) }
  expect tab.count(css("[type=range]")) == sliders.size
  tab
}

// The terms, the day, where each knob rests, what's saved, and which of Undo and Redo are off.
fn state(tab: BrowserTab) -> List<Text> {
  tab.texts(css(".paper, .example, .masthead button:disabled"))
    + sliders.map(slider => tab.value(slider))
    + [tab.stored(:local, "choices") else panic("the terms are saved")]
}

// A thumb seldom goes straight. It may slant, or roll sideways as it lands.
const scrolling_paths: List<List<(F64, F64)>> = [
  [(0.0, -120.0)],
  [(0.0, 120.0)],
  [(-50.0, -55.0)],
  [(12.0, 1.0), (12.0, -120.0)],
  [(0.0, -40.0), (-50.0, 0.0)],
]

test "no swipe that scrolls changes anything, wherever it starts and however it goes" {
  set_time_limit(120s)
  kind = each(0..5)
  tab = open_every_slider()
  before = state(tab)
  for at, target in [css(".surface")] + sliders {
    // This leaves the finger, and the page, room to go either way.
    tab.hover(target)
    tab.scroll_by(target, 0.0, tab.bounding_box(target).y - 250.0)

    // The first of these is on some of the knobs.
    along = [0.14, 0.5, 0.9][(at + kind) % 3]
    expect swipe(tab, target, along, scrolling_paths[kind])
    expect (target, state(tab)) == (target, before)
  }

  tab.click("Redo")
  expect preset_shown(tab) == ["Relaxed"]
  for _ in 0..2 { tab.click("Undo") }
  expect preset_shown(tab) == ["Balanced"] and tab.is_disabled("Undo")
}

test "after a swipe, each slider still follows the keyboard, the mouse and a sideways finger" {
  set_time_limit(120s)
  tab = open_every_slider()
  for slider in sliders {
    last = tab.attribute(slider, "max") else panic("a slider has an end")
    width = tab.bounding_box(slider).width
    expect swipe(tab, slider, 0.5, [(0.0, -120.0)])
    tab.press_in(slider, "end")
    expect tab.value(slider) == last

    tab.point_at(slider, width - 8.0, 12.0)
    tab.pointer_down()
    tab.point_at(slider, 1.0, 40.0)
    tab.pointer_up()
    expect tab.value(slider) == "0"

    expect not swipe(tab, slider, 0.03, [(0.96 * width, 30.0)])
    expect tab.value(slider) == last
  }
}

test "a finger picks a day on the chart by a tap, or as it goes sideways" {
  (tab, chart) = (open_on_phone("/"), css(".surface"))
  expect not swipe(tab, chart, 42.0 / 259.0, []) and tab.value("Day") == "42"
  tab.finger_down(chart, 100.0, 50.0)
  tab.finger_move(chart, -10.0, 60.0)
  expect tab.value("Day") == "0"
  tab.finger_up()
}
