import test_tabs { BrowserTab, css, open_tab }
import ../helpers { corners, enter, likely_choices, link_to }
import ../rules/choices { Choices, Names }
import ../rules/presets { Preset }

with test_tabs

test "pinned terms stay put in the chart and the scores while the others change" {
  tab = open_tab("/")
  cover = corners(tab, "[data-firm=theirs] .cover")
  for label in ["Pin to compare", "Tighten its terms"] { tab.click(label) }
  expect corners(tab, "[data-firm=theirs] .pinned") == cover
  expect tab.texts(css(".change"))
    == ["$357k above pinned", "$1.07m above pinned", "$1.08m below pinned", "47 below pinned"]

  tab.click("Stop comparing")
  expect tab.count(css(".pinned, .change")) == 0
}

test "pinned terms are replayed in whichever year is showing" {
  tab = open_tab("/")
  for label in ["Pin to compare", "Seesaw"] { tab.click(label) }
  expect tab.texts(css(".change")) == List.filled(4, "same as pinned")
}

test "the changes to the wording are marked up" {
  tab = open_tab("/")
  for label in ["Changes", "Pin these terms"] { tab.click(label) }
  expect tab.has_text(css(".empty"), "These are the pinned terms.")
  tab.type("Valued", "every Friday")
  expect tab.has_text(css(".redline del"), "Wednesday")
    and tab.has_text(css(".redline ins"), "Friday")
}

test "a pin changes nothing that's shown or saved for the present terms" {
  (plain, pinning) = (open_tab("/"), open_tab("/", browser: "other"))
  pinning.click("Pin to compare")
  for tab in [plain, pinning] {
    tab.type("Counterparty", "Oak")
    tab.click("Relaxed")
  }

  shown = css(".paper, .example, .score, .detail, .owes")
  expect pinning.texts(shown) == plain.texts(shown)
  for tab in [plain, pinning] {
    for label in ["All calls", "Download CSV", "Copy link"] { tab.click(label) }
  }

  expect pinning.texts(css("tbody tr")) == plain.texts(css("tbody tr"))
  expect pinning.downloads() == plain.downloads()

  // Each test browser has its own host, so only the terms in the two links can match.
  links = [plain, pinning].map(tab => tab.copied() else panic("the link was copied"))
  expect links[0].cut('#').1 is some(terms) and links[1].ends_with("/#{terms}")
}

test "a change of name is marked up too" {
  tab = open_tab("/")
  tab.click("Pin to compare")
  tab.type("Counterparty", "Oak")
  tab.click("Changes")
  expect tab.has_text(css(".redline del"), "Birch") and tab.has_text(css(".redline ins"), "Oak")
}

test "a section that goes or comes is marked up in a contract's own words" {
  tab = open_tab("/")
  for label in ["Pin to compare", "Tighten its terms", "Changes"] { tab.click(label) }
  expect tab.texts(css(".redline del"))[0] == "After a credit downgrade"
  for words in ["Section heading removed", "Clause removed", "What can be given"] {
    expect tab.has_text(css(".redline"), words)
  }

  expect not tab.has_text(css(".page"), "Level")
  for label in ["Stop comparing", "Pin to compare", "Tighten its terms"] { tab.click(label) }
  expect tab.has_text(css(".redline"), "Section heading added")
}

test "no change of terms is labeled by a heading's level" {
  tab = open_tab("/")
  tab.click("Changes")
  for seed in 0..12 {
    tab.click("Pin to compare")
    tab.visit(link_to(likely_choices(seed)))
    expect not tab.texts(css(".redline"))[0].lower_ascii().contains("level")
    tab.click("Stop comparing")
  }
}

fn open_one_way(names: Names) -> BrowserTab {
  tab = open_tab(link_to(Choices { ..Preset.balanced.choices(), names }))
  tab.resize(1760, 1400)
  for label in ["Both firms give collateral", "Pin to compare", "Changes"] { tab.click(label) }
  tab
}

// The word that's drawn this far along a paragraph's first line. A test can only measure elements,
// so this selects the word, and pastes it in a field to read it.
fn word_at(tab: BrowserTab, paragraph: Str, x: F64) -> Text {
  tab.point_at(paragraph, x, 10.0)
  tab.double_click(paragraph)
  tab.press("ctrl+c")
  tab.focus("Rounding step")
  for key in ["ctrl+a", "ctrl+v"] { tab.press(key) }
  tab.value("Rounding step").trim()
}

const first_clause = css(".redline [data-kind=Clause]", showing: "gives collateral to")

test "Changes has the counterparty giving collateral, when both names are in Hebrew" {
  set_time_limit(120s)
  tab = open_one_way(Names { ours: "בנק הפועלים", theirs: "בנק לאומי" })
  enter(tab, "Minimum amount", "300k")
  tab.click("Show the whole text")

  in_order: List<Text> = ["לאומי", "gives", "collateral", "הפועלים", "security"]
  var seen = List<Text>()
  for x in 10..570 by 20 {
    word = word_at(tab, first_clause, F64(x))
    if in_order.has(word) and not seen.has(word) { seen.push(word) }
  }

  expect seen == in_order
}

test "a clause in Changes starts at the left, when it starts with an Arabic name that's struck out" {
  tab = open_one_way(Names { theirs: "بنك دبي" })
  tab.click("Both firms give collateral")
  name = tab.bounding_box(css(".redline del", text: "بنك دبي"))
  clause = tab.bounding_box(first_clause)
  expect name.x == clause.x and name.y < clause.y + 10.0
}

// Some of these share words, and a digit would join the end of any right-to-left word before it.
const right_to_left_names: List<Text> = [
  "בנק לאומי", "בנק דיסקונט", "بنك دبي", "قطر 2000", "ABC בנק",
]

const any_names = right_to_left_names + ["3i Group", "Oak"]

// Of any two marks that are within one line, the earlier has to be on the left.
fn expect_marks_in_order(tab: BrowserTab) {
  marks = tab.bounding_boxes(css(".redline :is(del, ins)")).filter(box => box.height < 30.0)
  for at in 1..marks.size {
    (earlier, later) = (marks[at - 1], marks[at])
    is_same_line = (earlier.y - later.y).abs() < 10.0
    if is_same_line { expect earlier.x + earlier.width <= later.x }
  }
}

test "each line of Changes runs from the left, and keeps its names whole, whatever their scripts" {
  set_time_limit(120s)
  pinned_name = any_names[each(0..7)]
  tab = open_one_way(Names { ours: "בנק הפועלים", theirs: pinned_name })
  for name in any_names.filter(it => it != pinned_name) {
    enter(tab, "Counterparty", name)
    for _ in 0..2 {
      tab.click("Both firms give collateral")
      expect_marks_in_order(tab)
      first_mark = tab.bounding_boxes(css(".redline [data-kind=Clause] :is(del, ins)"))[0]
      expect first_mark.x == tab.bounding_box(first_clause).x
    }

    // A name that runs from the right would be read out of order if a mark were to split it.
    // The sheet names the counterparty five times.
    for (mark, whole) in [("del", pinned_name), ("ins", name)] {
      if not right_to_left_names.has(whole) { continue }
      expect tab.texts(css(".redline {mark}")).filter(it => it.contains(whole)).size == 5
    }
  }
}

test "only the changed words of a left-to-right name are marked" {
  tab = open_one_way(Names { ours: "בנק הפועלים" })
  enter(tab, "Counterparty", "Élan Trading")
  expect tab.texts(css(".redline :is(del, ins)"))[..2] == ["Birch", "Élan"]
  expect tab.has_text(
    first_clause,
    "to בנק הפועלים, as security for what it owes. בנק הפועלים gives none.",
  )
}

test "two firms with the same Arabic name keep their labels, and only the changed sum is marked" {
  tab = open_tab("/")
  for field in ["Your firm", "Counterparty"] { enter(tab, field, "بنك دبي") }
  tab.click("Pin to compare")
  enter(tab, "Threshold for بنك دبي (Party B)", "4m")
  tab.click("Changes")
  expect tab.has_text(css(".redline"), "Between بنك دبي (Party A) and بنك دبي (Party B)")
  expect tab.texts(css(".redline del")) == ["3,000,000"]
  expect tab.texts(css(".redline ins")) == ["4,000,000"]
  expect tab.has_text(
    css(".redline [data-kind=Clause]:has(del):has(ins)"),
    "The threshold for بنك دبي (Party B) is",
  )
}
