// The term sheet.
import browser
import icons { Icon }
import widgets/tabs
import ../chosen_day
import ../editing
import ../sharing
import ../words/sheet { caution, title }
import ./comparing { Redline }
import ./prose { Prose }

table Tab | label: Str {
  sheet   | "Term sheet"
  changes | "Changes"
}

pub view Draft() {
  var shown = Tab.sheet

  <section class="panel" aria-label="The term sheet">
    <TakeAway/>
    <tabs.Tabs
      id="draft"
      aria-label="Wording"
      items={Tab.all}
      selected={@shown}
      on.select={@shown = value}
    >
      view label(tab) { {tab.label} }
    </tabs.Tabs>
    <tabs.Panel id="draft">
      // The sheet is printed whichever tab is showing.
      <div class.print-only={@shown != :sheet}><Paper/></div>
      if @shown == :changes { <div class="screen-only"><Redline/></div> }
    </tabs.Panel>
  </section>
}

fn whole_text() -> Text {
  "{editing.sheet.plain_text()}\n{chosen_day.worked.plain_text()}"
}

view TakeAway() {
  <div class="tools">
    <button
      class="ghost icon"
      aria-label="Copy the text"
      data-tip="Copy the text"
      on.click={sharing.copy_text(whole_text(), "Copied the term sheet and the worked example.")}
    >
      <Icon name={icons.clipboard_copy}/>
    </button>
    <button
      class="ghost icon"
      aria-label="Download the text"
      data-tip="Download the text"
      on.click={Files.download(File([whole_text()], "collateral-term-sheet.txt"))}
    >
      <Icon name={icons.download}/>
    </button>
    <button class="ghost icon" aria-label="Print" data-tip="Print" on.click={Window.print()}>
      <Icon name={icons.printer}/>
    </button>
  </div>
}

view Paper() {
  <article class="paper">
    <span class="stamp">"Draft"</span>
    <h2>{title}</h2>
    <p class="parties">{editing.sheet.parties}</p>
    for section in editing.sheet.sections key section.topic {
      <h3>"{section.number}. {section.topic.title}"</h3>
      <ol>
        // A clause whose words change becomes a new element, which the style sheet lights up.
        for line in section.lines key line.text {
          <li><span class="line-number">{line.number}</span><p><Prose text={line.text}/></p></li>
        }
      </ol>
    }
    <p class="caution">{caution}</p>
  </article>
}
