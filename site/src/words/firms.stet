import unicode
import ../rules/choices { Names }
import ../rules/terms { Firm }

pub table sample_name(firm: Firm) -> Str {
  :ours   => "Alder Capital"
  :theirs => "Birch Trading"
}

// A firm's name, as the page and the sheet give it. Names that differ only in case, spacing or
// what can't be seen get a label each.
pub fn name_of(firm: Firm, names: Names) -> Text {
  name = given_name(firm, names)
  if key_of(name) != key_of(given_name(firm.other(), names)) { return name }
  if firm == :ours { "{name} (Party A)" } else { "{name} (Party B)" }
}

fn given_name(firm: Firm, names: Names) -> Text {
  name = tidied(if firm == :ours { names.ours } else { names.theirs }, turns_text_round)
  if key_of(name).is_empty() { sample_name(firm) } else { name }
}

// Some scripts need invisible joiners, so those are only left out for comparing.
fn key_of(name: Str) -> Text { unicode.name_key(tidied(name, unicode.is_default_ignorable)) }

// These would set the direction of the rest of a clause, and of its sums.
fn turns_text_round(c: Char) -> Bool { c is '\u{202a}'..='\u{202e}' | '\u{2066}'..='\u{2069}' }

// Whether any of a name is in a script that's written from right to left, as Hebrew and Arabic are.
pub fn runs_leftward(name: Str) -> Bool { name.chars.any(is_right_to_left) }

// Unicode sets these blocks aside for such scripts. The last character is its mark for them.
fn is_right_to_left(c: Char) -> Bool {
  c is '\u{590}'..='\u{8ff}' | '\u{fb1d}'..='\u{fdff}' | '\u{fe70}'..='\u{fefc}'
    or c is '\u{10800}'..='\u{10fff}' | '\u{1e800}'..='\u{1efff}' | '\u{200f}'
}

// Puts text on one line, with single spaces between its words.
fn tidied(text: Str, is_unwanted: fn(Char) -> Bool) -> Text {
  var kept = ""
  for c in text.chars {
    if is_unwanted(c) { continue }
    kept.push_char(if unicode.category(c) == :control { ' ' } else { c })
  }

  unicode.words(kept).join(" ")
}

expect name_of(:ours, Names { ours: "  " }) == "Alder Capital"
expect name_of(:theirs, Names { ours: "Elm", theirs: " elm" }) == "elm (Party B)"
