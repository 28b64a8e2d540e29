import test_tabs { BrowserTab, css, open_tab, wait }
import ../helpers { link_to }
import ../rules/presets { Preset }

with test_tabs

fn rows(tab: BrowserTab) -> List<Text> { tab.texts(css(".set-aside li > div")) }

fn open_over_own_terms() -> BrowserTab {
  tab = open_tab("/")
  tab.type("Your firm", "Elm")
  tab.press("enter")
  tab.visit(link_to(Preset.strict.choices()))
  tab
}

test "a link sets nothing aside on a first visit, or if its terms are showing already" {
  tab = open_tab(link_to(Preset.strict.choices()))
  tab.visit(link_to(Preset.strict.choices()))
  expect tab.count(css(".set-aside")) == 0 and tab.is_visible("Opened the link's terms.")
}

test "bringing terms back sets aside the present ones, and lists each just once" {
  tab = open_over_own_terms()
  expect tab.is_visible("Opened the link's terms. Your own are set aside, at the top of the form.")
  wait(5m)
  for row in [1, 2, 1] { tab.click("Bring back terms {row}") }
  wait(2m)
  expect tab.value("Your firm") == "Elm" and tab.value("Minimum amount") == "$250,000"
  expect rows(tab)
    == ["Elm and Birch Trading 7 minutes ago", "Alder Capital and Birch Trading 2 minutes ago"]
  expect tab.texts(css(".set-aside [aria-current=true] > div")) == rows(tab)[..1]
}

test "discarding takes away just its own terms, in every tab, and can be taken back" {
  (tab, other) = (open_over_own_terms(), open_tab("/"))
  tab.click("Bring back terms 1")
  before = rows(other)
  tab.click("Discard terms 2")
  expect before.size == 2 and rows(other) == before[..1]
  tab.click("Keep them")
  expect rows(other) == before
}

test "a link that's opened while storage is full still sets terms aside, and warns" {
  tab = open_over_own_terms()
  tab.set_storage_full(true)
  tab.visit(link_to(Preset.relaxed.choices()))
  expect rows(tab).size == 2
  expect tab.has_text(css("body"), "Your changes couldn't be saved on this device.")
}
