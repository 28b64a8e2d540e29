import test_tabs { css, open_tab }
import ./helpers { csv_file, open_copied_link, preset_shown, sheet_shown }
import ./rules/presets { Preset }

with test_tabs

test "a link opens the same terms in another browser, once, as a step that can be undone" {
  sender = open_tab("/")
  sender.type("Counterparty", "Søren & #1")
  sender.click("Relaxed")

  reader = open_copied_link(sender)
  expect sheet_shown(reader) == sheet_shown(sender)
  reader.click("Undo")
  reader.reload()
  expect reader.value("Threshold for Birch Trading") == "$3,000,000"
}

test "a link that's cut short, or that breaks a rule, changes nothing" {
  strict = json.encode(Preset.strict.choices())
  no_step = strict.replace(`"step":1000000`, `"step":0`)
  no_assets = strict.replace(`{"accept":"cash"},{"accept":"government_bonds"},`, "")
  worthless = strict.replace(`"discounts":[0,`, `"discounts":[10000,`)
  negative = strict.replace(`"their_threshold":`, `"their_threshold":-`)
  too_slow = strict.replace(`"times":[1,`, `"times":[6,`)
  no_cap = strict.replace(`"cap":100000000`, `"cap":0`)
  for text in [
    strict.first_bytes(90),
    no_step[..],
    no_assets[..],
    worthless[..],
    negative[..],
    too_slow[..],
    no_cap[..],
  ] {
    tab = open_tab("/#terms={codec.base64_url(text)}")
    expect tab.is_visible("That link is damaged, so your own terms are showing.")
    expect tab.value("Minimum amount") == "$250,000"
  }
}

// Balanced with a name, as the page saved it before it allowed time to settle.
const earlier_terms = `{"names":{"ours":"Elm","theirs":""},"switched_on":["two_way","thresholds","minimum","rounding","downgrade",{"accept":"cash"},{"accept":"government_bonds"},{"accept":"corporate_bonds"},{"tighten":"lower_threshold"},{"tighten":"daily_valuation"}],"our_threshold":200000000,"their_threshold":300000000,"lower_threshold":50000000,"minimum":25000000,"rounding":{"step":5000000,"direction":"protective"},"schedule":{"weekly":"wednesday"},"discounts":[0,200,800,1500]}`

// The same, as the page saved it before there was a cap.
const uncapped_terms = earlier_terms.replace(`1500]}`, `1500],"times":[1,1,2,2]}`)

type Source = saved | linked | set_aside

test "terms from before there was time to settle, or a cap, open without them, and with no notice" {
  terms = each(earlier_terms[..], uncapped_terms[..])
  tab = open_tab("/")
  match each(Source.saved, Source.linked, Source.set_aside) {
    :saved => {
      tab.store(:local, "choices", terms, is_heard: false)
      tab.reload()
    }
    :linked => tab.visit("/#terms={codec.base64_url(terms)}")
    :set_aside => {
      tab.store(:local, "set-aside", `[{"choices":` + terms + `,"since":"2027-01-04T09:00:00Z"}]`)
      tab.click("Bring back terms 1")
    }
  }

  expect tab.value("Your firm") == "Elm" and tab.count(css(".alert")) == 0
  expect preset_shown(tab) == ["Balanced"]
  expect not sheet_shown(tab).contains("settle") and not tab.is_checked("Cap each delivery")
  expect tab.texts(css(".score")) == ["$4.29m", "$1.33m", "$4.27m", "81"]
  expect csv_file(tab).lines()[0].ends_with(",Needed,Held before")
  tab.click("Cap each delivery")
  expect tab.value("Cap amount") == "$1,000,000"
}
