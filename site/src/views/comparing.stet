// Pinning a set of terms, and marking up how the wording has changed since.
import icons { Icon }
import extra/diff_view
import extra/prose_diff { Paragraph, Span }
import ../editing
import ../words/sheet { Sheet }

pub view PinButton() {
  live is_pinned = editing.pinned is not none

  <button on.click={if @is_pinned { editing.unpin() } else { editing.pin() }}>
    if @is_pinned {
      <Icon name={icons.pin_off}/>"Stop comparing"
    } else {
      <Icon name={icons.pin}/>"Pin to compare"
    }
  </button>
}

pub view Redline() {
  if editing.pinned is some(pinned) and editing.pinned_preview is some(preview) {
    before = Sheet(preview.clauses, pinned.names)
    if before == editing.sheet {
      <p class="empty">"These are the pinned terms. Change one to see the wording marked up."</p>
    } else {
      <diff_view.Prose
        class="redline"
        before={paragraphs(before)}
        after={paragraphs(editing.sheet)}
      />
    }
  } else {
    <div class="empty">
      <p>"Pin a set of terms, and each later change is marked up here."</p>
      <button on.click={editing.pin()}>"Pin these terms"</button>
    </div>
  }
}

// The clauses' numbers are left out, or adding one would mark all those after it as changed.
fn paragraphs(draft: Sheet) -> List<Paragraph> {
  var all: List<Paragraph> = [Paragraph { spans: [Span { text: draft.parties }] }]
  for section in draft.sections {
    all.push(Paragraph { kind: :heading(3), spans: [Span { text: section.part.title }] })
    for line in section.lines { all.push(Paragraph { spans: [Span { text: line.text }] }) }
  }

  all
}
