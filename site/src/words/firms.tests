import ../rules/clauses { clauses_for }
import ../rules/presets { Preset }
import ./sheet { Sheet }

// What a name is likely to pick up from a document or a forged link, among ordinary letters.
const pieces: List<Text> = [
  "a", "A", "\u{e9}", "e\u{301}", "\u{5d0}", "Birch Trading", " (Party A)", " ", "\u{a0}", "\t",
  "\n", "\r", "\u{0}", "\u{85}", "\u{2028}", "\u{ad}", "\u{200b}", "\u{200d}", "\u{feff}",
  "\u{202a}", "\u{202c}", "\u{202e}", "\u{2067}", "\u{2069}",
]

fn spell(picks: [u8]) -> Text { picks.map(pick => pieces[Int(pick) % pieces.size]).join("") }

// What a reader sees of a name on the page.
fn looks(name: Str) -> Text {
  var seen = ""
  for c in unicode.nfc(name).chars {
    if not unicode.is_default_ignorable(c) { seen.push_char(c) }
  }

  unicode.words(unicode.nfc(seen)).join(" ")
}

fn inked(name: Str) -> List<Char> {
  var found = List<Char>()
  for c in name.chars {
    if c != ' ' and unicode.is_printable(c) and not unicode.is_default_ignorable(c) {
      found.push(c)
    }
  }

  found
}

fn expect_fit_for_a_sheet(names: Names) {
  expect looks(name_of(:ours, names)) != looks(name_of(:theirs, names))
  for (firm, typed) in [(Firm.ours, names.ours), (Firm.theirs, names.theirs)] {
    name = name_of(firm, names)
    expect not looks(name).is_empty() and inked(name).starts_with(inked(typed))
    for c in name.chars {
      expect unicode.category(c) is not :control | :line_separator | :paragraph_separator
      expect not "\u{202a}\u{202b}\u{202c}\u{202d}\u{202e}\u{2066}\u{2067}\u{2068}\u{2069}".contains(
        "{c}"
      )
    }
  }
}

test "each name keeps its letters, stays on its line, and can be told from the other" (
  ours: [u8; 3],
  theirs: [u8; 3],
  names: Names,
) {
  expect_fit_for_a_sheet(names)
  expect_fit_for_a_sheet(Names { ours: spell(ours), theirs: spell(theirs) })

  // These two are often alike.
  expect_fit_for_a_sheet(Names { ours: spell(ours), theirs: spell(ours) + spell(theirs[..1]) })
}

fn text_with(names: Names) -> Text {
  Sheet(clauses_for(Preset.balanced.choices().terms()), names).plain_text()
}

test "a name can't add a line to the sheet, or turn a sum back to front" {
  forged = text_with(Names { theirs: "Oak\n1.6 Elm pays a fee." })
  expect not forged.lines().any(line => line.starts_with("1.6"))
  expect text_with(Names { theirs: "Oak\u{202e}" }) == text_with(Names { theirs: "Oak" })
}

test "two names that look the same are told apart" {
  for (ours, theirs) in [("Elm  Co", "Elm Co"), ("Elm\u{200b}", "Elm"), ("\u{e9}", "e\u{301}")] {
    expect text_with(Names { ours, theirs }).contains("(Party B) is $3,000,000.")
  }
}
