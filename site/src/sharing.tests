import random
import test_tabs { BrowserTab, css, open_tab }
import ./helpers { likely_choices, link_to }
import ./rules/presets { Preset }

with test_tabs

test "a link opens the same terms in another browser, once, as a step that can be undone" {
  sender = open_tab("/")
  sender.type("Counterparty", "Søren & #1")
  for label in ["Relaxed", "Copy link"] { sender.click(label) }
  link = sender.copied() else panic("the link was copied")

  reader = open_tab("/#{link.cut('#').1 else ""}", browser: "other")
  expect reader.texts(css(".paper")) == sender.texts(css(".paper"))
  reader.click("Undo")
  reader.reload()
  expect reader.value("Threshold for Birch Trading") == "$3,000,000"
}

test "a link that's cut short, or that breaks a rule, changes nothing" {
  strict = json.encode(Preset.strict.choices())
  no_step = strict.replace(`"step":1000000`, `"step":0`)
  no_assets = strict.replace(`{"accept":"cash"},{"accept":"government_bonds"},`, "")
  worthless = strict.replace(`"discounts":[0,`, `"discounts":[10000,`)
  negative = strict.replace(`"their_threshold":`, `"their_threshold":-`)
  for text in [strict.first_bytes(90), no_step[..], no_assets[..], worthless[..], negative[..]] {
    tab = open_tab("/#terms={codec.base64_url(text)}")
    expect tab.is_visible("That link is damaged, so your own terms are showing.")
    expect tab.value("Minimum amount") == "$250,000"
  }
}

fn sheet(tab: BrowserTab) -> Text { tab.texts(css(".paper")).join("") }

// Each sheet that a new visit can get to, with no undo history to help it.
fn sheets_within_reach() -> List<Text> {
  tab = open_tab("/")
  var sheets: List<Text> = [sheet(tab)]
  for row in 1..=tab.count(css(".set-aside li")) {
    tab.click(css(".set-aside li:nth-child({row}) .bring-back"))
    sheets.push(sheet(tab))
  }

  sheets
}

test "your own terms can be brought back after two links have been opened in other tabs" {
  tab = open_tab("/")
  tab.type("Minimum amount", "123,456.78")
  tab.press("enter")
  own = sheet(tab)
  for preset in [Preset.strict, Preset.relaxed] { open_tab(link_to(preset.choices())).close() }
  expect sheets_within_reach().has(own)
}

type Deed = rename | open_here | open_elsewhere | undo | reload

test "no terms that a link replaced are lost, whatever is done next" {
  set_time_limit(120s)
  var rng = random.new(each(0..5))
  tab = open_tab("/")
  untouched = sheet(tab)
  var replaced = List<Text>()
  for step in 0..16 {
    // There are only a few links, so that the same one is often opened again.
    (deed, link) = (Deed.all[rng.below(5)], link_to(likely_choices(rng.below(3))))
    before = sheet(tab)
    match deed {
      :rename => {
        tab.type("Your firm", "Fund {step}")
        tab.press("enter")
      }
      :open_here => tab.visit(link)
      :open_elsewhere => open_tab(link).close()
      :undo => if tab.is_enabled("Undo") { tab.click("Undo") }
      :reload => tab.reload()
    }

    is_link = deed is :open_here | :open_elsewhere
    if is_link and sheet(tab) != before { replaced.push(before) }
  }

  reachable = sheets_within_reach()
  expect replaced.size > 1
  expect replaced.all(earlier => earlier == untouched or reachable.has(earlier))
}
