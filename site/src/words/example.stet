// The worked example for one day. It only puts the replay's own figures into words.
//
// This file chooses which firms get a working. outcome.stet words the sentence that opens one, and
// working.stet puts its steps in order.
import ../rules/calendar { Day }
import ../rules/choices { Names }
import ../rules/preview { Preview }
import ../rules/terms { Firm }
import ./figures { exact, long_date }
import ./firms { name_of }
import ./outcome { outcome_of }
import ./working { Working }

pub data Example { date: Text, workings: List<Working> = [], asides: List<Text> = [] }

// There's a working for each firm that owes something, or whose collateral moves or is on its way,
// and the debtor's is first. Collateral that's merely left over gets an aside.
pub fn Example.new(preview: Preview, day: Day, names: Names) -> Example {
  var example = Example { date: long_date(day) }
  for firm in Firm.all.sorted_by(firm => -preview.entries(firm)[day].owed) {
    (entry, name) = (preview.entries(firm)[day], name_of(firm, names))
    has_earlier_parts = entry.opening.any(position => not position.on_its_way.is_empty())
    if entry.owed > 0 or entry.transfer() != 0 or has_earlier_parts {
      example.workings.push(Working(preview.terms, firm, name, entry, day))
    } else if entry.cover() > 0 {
      outcome = outcome_of(preview.terms, firm, name, entry, day)
      example.asides.push(
        "{outcome} It owes nothing, but {exact(entry.cover())} of its collateral is still held."
      )
    }
  }

  example
}

pub fn Example.plain_text(self) -> Text {
  var text = "Worked example, from a made-up year: {@date}\n"
  for working in @workings {
    text.add("\n{working.outcome}\n")
    for step in working.steps {
      text.add("- {step.label}: {exact(step.cents)}\n")
      for line in (step.columns?.plain_lines() else []) + step.notes { text.add("    {line}\n") }
    }
  }

  for aside in @asides { text.add("\n{aside}\n") }
  text
}
