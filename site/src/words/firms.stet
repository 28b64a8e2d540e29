import unicode
import ../rules/choices { Names }
import ../rules/terms { Firm }

pub table sample_name(firm: Firm) -> Str {
  :ours   => "Alder Capital"
  :theirs => "Birch Trading"
}

// A firm's name, as the page and the sheet give it. The two firms can always be told apart.
pub fn name_of(firm: Firm, names: Names) -> Text {
  name = given_name(firm, names)
  if unicode.lower(name) != unicode.lower(given_name(firm.other(), names)) { return name }
  if firm == :ours { "{name} (Party A)" } else { "{name} (Party B)" }
}

fn given_name(firm: Firm, names: Names) -> Text {
  typed = unicode.trim(if firm == :ours { names.ours } else { names.theirs })
  if typed.is_empty() { sample_name(firm) } else { typed }
}

expect name_of(:ours, Names { ours: "  " }) == "Alder Capital"
expect name_of(:theirs, Names { ours: "Elm", theirs: " elm" }) == "elm (Party B)"
