// Pinning a set of terms, and marking up how the wording has changed since.
import codec
import icons { Icon }
import extra/diff_view
import extra/prose_diff { Paragraph, Row, Span }
import ../editing
import ../rules/choices { Names }
import ../rules/clauses { Clause }
import ../rules/terms { Firm }
import ../words/firms { name_of, runs_leftward }
import ../words/sheet { Sheet }

pub view PinButton() {
  live is_pinned = editing.pinned is not none

  <button on.click={if @is_pinned { editing.unpin() } else { editing.pin() }}>
    if @is_pinned {
      <Icon name={icons.pin_off}/>"Stop comparing"
    } else {
      <Icon name={icons.pin}/>"Pin to compare"
    }
  </button>
}

pub view Redline() {
  if editing.pinned is some(pinned) and editing.pinned_preview is some(preview) {
    before = paragraphs(preview.clauses, pinned.names)
    after = paragraphs(editing.preview.clauses, editing.choices.names)
    if before == after {
      <p class="empty">"These are the pinned terms. Change one to see the wording marked up."</p>
    } else {
      rows = compare(before, after, [pinned.names, editing.choices.names])
      <diff_view.ProseRows class="redline" rows={rows}/>
    }
  } else {
    <div class="empty">
      <p>"Pin a set of terms, and each later change is marked up here."</p>
      <button on.click={editing.pin()}>"Pin these terms"</button>
    </div>
  }
}

fn compare(before: [Paragraph], after: [Paragraph], names: [Names]) -> List<Row> {
  var rows = prose_diff.compare(before, after)

  // The view would label a changed heading by its level, so that gets a kind with a plainer name.
  // The others stay headings, which it keeps in sight above a change.
  for edit row in rows {
    if row.kind is :heading(_) and row.change != :unchanged { row.kind = :other("Section heading") }
  }

  for name in names.flat_map(pair => Firm.all.map(firm => name_of(firm, pair))) {
    word = stand_in(name)
    for edit row in rows {
      for edit piece in row.pieces { piece.text = piece.text.replace(word, name) }
    }
  }

  rows
}

// A mark within a right-to-left name would put its words out of order. So such a name is compared
// as a single word, and is then put back.
fn stand_in(name: Str) -> Text {
  if runs_leftward(name) { "name{codec.hex(name)}end" } else { name }
}

// The clauses' numbers are left out, or adding one would mark all those after it as changed.
fn paragraphs(clauses: [Clause], names: Names) -> List<Paragraph> {
  (ours, theirs) = (stand_in(name_of(:ours, names)), stand_in(name_of(:theirs, names)))
  draft = Sheet(clauses, Names { ours, theirs })
  var all: List<Paragraph> = [Paragraph { spans: [Span { text: draft.parties }] }]
  for section in draft.sections {
    all.push(Paragraph { kind: :heading(3), spans: [Span { text: section.topic.title }] })
    for line in section.lines {
      all.push(Paragraph { kind: :other("Clause"), spans: [Span { text: line.text }] })
    }
  }

  all
}
