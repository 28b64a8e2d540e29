// The term sheet.
import ../editing
import ../words/sheet { caution, title }
import ./prose { Prose }

pub view Draft() {
  <section class="panel" aria-label="The term sheet">
    <Paper/>
  </section>
}

view Paper() {
  <article class="paper">
    <span class="stamp">"Draft"</span>
    <h2>{title}</h2>
    <p class="parties">{editing.sheet.parties}</p>
    for section in editing.sheet.sections key section.part {
      <h3>"{section.number}. {section.part.title}"</h3>
      <ol>
        // A clause whose words change becomes a new element, which the style sheet lights up.
        for line in section.lines key line.text {
          <li><span class="line-number">{line.number}</span><p><Prose text={line.text}/></p></li>
        }
      </ol>
    }
    <p class="caution">{caution}</p>
  </article>
}
