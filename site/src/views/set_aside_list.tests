import random
import test_tabs { BrowserTab, css, open_tab, wait }
import ../helpers { enter, likely_choices, link_to, sheet_shown }
import ../rules/choices { Choices, Names }
import ../rules/presets { Preset }

with test_tabs

fn rows(tab: BrowserTab) -> List<Text> { tab.texts(css(".set-aside li > div")) }

fn open_over_own_terms() -> BrowserTab {
  tab = open_tab("/")
  enter(tab, "Your firm", "Elm")
  tab.visit(link_to(Preset.strict.choices()))
  tab
}

test "a link sets nothing aside on a first visit, or if its terms are showing already" {
  tab = open_tab(link_to(Preset.strict.choices()))
  tab.visit(link_to(Preset.strict.choices()))
  expect tab.count(css(".set-aside")) == 0 and tab.is_visible("Opened the link's terms.")
}

test "bringing terms back sets aside the present ones, and lists each just once" {
  tab = open_over_own_terms()
  expect tab.is_visible("Opened the link's terms. Your own are set aside, at the top of the form.")
  wait(5m)
  for row in [1, 2, 1] { tab.click("Bring back terms {row}") }
  wait(2m)
  expect tab.value("Your firm") == "Elm" and tab.value("Minimum amount") == "$250,000"
  expect rows(tab)
    == ["Elm and Birch Trading 7 minutes ago", "Alder Capital and Birch Trading 2 minutes ago"]
  expect tab.texts(css(".set-aside [aria-current=true] > div")) == rows(tab)[..1]
}

// Each sheet that a new visit can get to, with no undo history to help it.
fn sheets_within_reach() -> List<Text> {
  tab = open_tab("/")
  var sheets: List<Text> = [sheet_shown(tab)]
  for row in 1..=tab.count(css(".set-aside li")) {
    tab.click(css(".set-aside li:nth-child({row}) .bring-back"))
    sheets.push(sheet_shown(tab))
  }

  sheets
}

test "your own terms can be brought back after two links have been opened in other tabs" {
  tab = open_tab("/")
  enter(tab, "Minimum amount", "123,456.78")
  own = sheet_shown(tab)
  for preset in [Preset.strict, Preset.relaxed] { open_tab(link_to(preset.choices())).close() }
  expect sheets_within_reach().has(own)
}

type Deed = rename | open_here | open_elsewhere | undo | reload

test "no terms that a link replaced are lost, whatever is done next" {
  set_time_limit(120s)
  var rng = random.new(each(0..5))
  tab = open_tab("/")
  untouched = sheet_shown(tab)
  var replaced = List<Text>()
  for step in 0..16 {
    // There are only a few links, so that the same one is often opened again.
    (deed, link) = (Deed.all[rng.below(5)], link_to(likely_choices(rng.below(3))))
    before = sheet_shown(tab)
    match deed {
      :rename => { enter(tab, "Your firm", "Fund {step}") }
      :open_here => tab.visit(link)
      :open_elsewhere => open_tab(link).close()
      :undo => if tab.is_enabled("Undo") { tab.click("Undo") }
      :reload => tab.reload()
    }

    is_link = deed is :open_here | :open_elsewhere
    if is_link and sheet_shown(tab) != before { replaced.push(before) }
  }

  reachable = sheets_within_reach()
  expect replaced.size > 1
  expect replaced.all(earlier => earlier == untouched or reachable.has(earlier))
}

test "discarding takes away just its own terms, in every tab, and can be taken back" {
  (tab, other) = (open_over_own_terms(), open_tab("/"))
  tab.click("Bring back terms 1")
  before = rows(other)
  tab.click("Discard terms 2")
  expect before.size == 2 and rows(other) == before[..1]
  tab.click("Keep them")
  expect rows(other) == before
}

test "a link that's opened while storage is full still sets terms aside, and warns" {
  tab = open_over_own_terms()
  tab.set_storage_full(true)
  tab.visit(link_to(Preset.relaxed.choices()))
  expect rows(tab).size == 2
  expect tab.has_text(css("body"), "Your changes couldn't be saved on this device.")
}

// Sets aside terms for each of these firms but the last, whose terms are then showing.
fn set_aside_firms(tab: BrowserTab, firms: [Str]) {
  enter(tab, "Your firm", firms[0])
  for firm in firms[1..] {
    tab.visit(link_to(Choices { ..Preset.balanced.choices(), names: Names { ours: firm } }))
  }
}

fn firms_listed(tab: BrowserTab) -> List<Text> { rows(tab).map(row => row.cut(' ').0) }

// The row that moves up has its button in the same place, under the same label.
fn click_twice(tab: BrowserTab, control: Str, gap: Duration) {
  tab.click(control)
  wait(gap)
  if tab.count(control) > 0 { tab.click(control) }
}

test "a double click on Discard takes one set of terms, and a later click takes the next" {
  cases: List<(Duration, List<Text>)> = [(150ms, ["Elm"]), (2s, [])]
  for (gap, left) in cases {
    tab = open_tab("/", browser: "{gap}")
    set_aside_firms(tab, ["Own", "Elm", "Oak"])
    click_twice(tab, "Discard terms 1", gap)
    expect firms_listed(tab) == left and tab.count("Keep them") == 2 - left.size
    tab.reload()
    expect firms_listed(tab) == left
  }
}

type Press = double_click | two_clicks | double_tap | enter_twice | space_twice | enter_as_rows_move

test "however Discard is pressed, on any row, just that row's terms go" {
  set_time_limit(120s)
  (press, row) = (Press.all[each(0..6)], each(0..3))
  tab = open_tab("/")
  set_aside_firms(tab, ["Ash", "Elm", "Fir", "Oak", "Yew"])

  // Ash's terms are only there for another tab to discard.
  var left: List<Text> = ["Ash", "Elm", "Fir", "Oak"]
  _ = left.remove(row + 1)
  discard = "Discard terms {row + 2}"
  match press {
    :double_click => tab.double_click(discard)
    :two_clicks => click_twice(tab, discard, 400ms)
    :double_tap => {
      tab.hover(discard)
      (button, page) = (tab.bounding_box(discard), tab.bounding_box(css(".page")))
      for _ in 0..2 {
        tab.finger_down(css(".page"), button.x - page.x + 10.0, button.y - page.y + 10.0)
        tab.finger_up()
        wait(150ms)
      }
    }
    :enter_twice | :space_twice => {
      tab.focus(discard)
      for _ in 0..2 {
        tab.press(if press == :enter_twice { "enter" } else { "space" })
      }
    }
    :enter_as_rows_move => {
      tab.focus(discard)
      open_tab("/").click("Discard terms 1")
      _ = left.remove(0)
      tab.press("enter")
    }
  }

  expect firms_listed(tab) == left and tab.count("Keep them") == 1
  expect tab.value("Your firm") == "Yew" and tab.texts(css(".score"))[3] == "81"
}
