// Pinning a set of terms, and marking up how the wording has changed since.
import icons { Icon }
import extra/diff_view
import extra/prose_diff { Paragraph, Row, Span }
import ../editing
import ../words/sheet { Sheet }

pub view PinButton() {
  live is_pinned = editing.pinned is not none

  <button on.click={if @is_pinned { editing.unpin() } else { editing.pin() }}>
    if @is_pinned {
      <Icon name={icons.pin_off}/>"Stop comparing"
    } else {
      <Icon name={icons.pin}/>"Pin to compare"
    }
  </button>
}

pub view Redline() {
  if editing.pinned is some(pinned) and editing.pinned_preview is some(preview) {
    before = Sheet(preview.clauses, pinned.names)
    if before == editing.sheet {
      <p class="empty">"These are the pinned terms. Change one to see the wording marked up."</p>
    } else {
      <diff_view.ProseRows class="redline" rows={compare(before, editing.sheet)}/>
    }
  } else {
    <div class="empty">
      <p>"Pin a set of terms, and each later change is marked up here."</p>
      <button on.click={editing.pin()}>"Pin these terms"</button>
    </div>
  }
}

// The view would label a changed heading by its level, so that gets a kind with a plainer name. The
// others stay headings, which it keeps in sight above a change.
fn compare(before: Sheet, after: Sheet) -> List<Row> {
  var rows = prose_diff.compare(paragraphs(before), paragraphs(after))
  for edit row in rows {
    if row.kind is :heading(_) and row.change != :unchanged { row.kind = :other("Section heading") }
  }

  rows
}

// The clauses' numbers are left out, or adding one would mark all those after it as changed.
fn paragraphs(draft: Sheet) -> List<Paragraph> {
  var all: List<Paragraph> = [Paragraph { spans: [Span { text: draft.parties }] }]
  for section in draft.sections {
    all.push(Paragraph { kind: :heading(3), spans: [Span { text: section.part.title }] })
    for line in section.lines {
      all.push(Paragraph { kind: :other("Clause"), spans: [Span { text: line.text }] })
    }
  }

  all
}
