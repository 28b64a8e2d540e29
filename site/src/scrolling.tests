import test_tabs { BrowserTab, css, open_blank_tab }

with test_tabs

const minimum = "Minimum amount, slider"

fn open_on_phone(address: Str) -> BrowserTab {
  tab = open_blank_tab()
  tab.add_touch_screen()
  tab.resize(390, 800)
  tab.visit(address)
  tab
}

// Puts a finger down a share of the way along, and moves it through points that are measured from
// there. Returns true if the page scrolled.
fn swipe(tab: BrowserTab, target: Str, along: F64, path: [(F64, F64)]) -> Bool {
  (x, y) = (along * tab.bounding_box(target).width, 12.0)
  tab.finger_down(target, x, y)
  page_top = tab.bounding_box(css("html")).y
  for (right, down) in path { tab.finger_move(target, x + right, y + down) }
  tab.finger_up()
  tab.bounding_box(css("html")).y != page_top
}

const straight_up = [(0.0, -300.0)]

test "a swipe up from a slider's track only scrolls the page" {
  tab = open_on_phone("/")
  for slider in [minimum, "Discount on cash, slider"] {
    expect swipe(tab, slider, 0.8, straight_up)
  }

  expect tab.value("Minimum amount") == "$250,000" and tab.value("Discount on cash") == "0%"
  expect tab.texts(css("[data-score=calls] .score")) == ["81"] and tab.is_disabled("Undo")
  tab.reload()
  expect tab.value("Minimum amount") == "$250,000" and tab.value("Discount on cash") == "0%"
}

test "a knob can be dragged sideways and undone, and a swipe leaves that to be redone" {
  tab = open_on_phone("/")
  expect not swipe(tab, minimum, 0.14, [(0.86 * tab.bounding_box(minimum).width, 0.0)])
  expect tab.value("Minimum amount") == "$2,000,000"
  tab.tap("Undo")
  expect tab.value("Minimum amount") == "$250,000" and tab.is_disabled("Undo")

  expect swipe(tab, minimum, 0.8, straight_up)
  expect tab.value("Minimum amount") == "$250,000"
  tab.tap("Redo")
  expect tab.value("Minimum amount") == "$2,000,000"
}
