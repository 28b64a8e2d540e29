// Lays the clauses out in numbered sections.
import ../rules/choices { Names }
import ../rules/clauses { Clause }
import ./firms { name_of }
import ./wording { Topic, topic_of, wording }

pub const title = "Collateral term sheet"
pub const caution = "This is a draft for discussion. It is not a contract, or legal advice."

pub data Sheet { parties: Text, sections: List<Section> }
pub data Section { number: Int, topic: Topic, lines: List<Line> }
pub data Line { number: Text, text: Text }

// The clauses keep their order, and a section starts wherever their topic changes.
pub fn Sheet.new(clauses: [Clause], names: Names) -> Sheet {
  var sections = List<Section>()
  for clause in clauses {
    topic = topic_of(clause)
    if sections.last()?.topic != topic {
      sections.push(Section { number: sections.size + 1, topic, lines: [] })
    }

    edit section = sections[sections.size - 1]
    number = "{section.number}.{section.lines.size + 1}"
    section.lines.push(Line { number, text: wording(clause, names) })
  }

  Sheet { parties: "Between {name_of(:ours, names)} and {name_of(:theirs, names)}", sections }
}

pub fn Sheet.plain_text(self) -> Text {
  var text = "{title}\n{@parties}\n"
  for section in @sections {
    text.add("\n{section.number}. {section.topic.title}\n")
    for line in section.lines { text.add("{line.number} {line.text}\n") }
  }

  "{text}\n{caution}\n"
}
