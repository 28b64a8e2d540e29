import ../chosen_day
import ../words/example { Step }
import ../words/figures { exact }
import ./prose { Prose }

pub view WorkedExample() {
  <article class="example" id="example" tabindex="-1">
    <h2>{chosen_day.worked.date}</h2>
    <p class="muted screen-only">"Click or drag on the chart to work through another day."</p>
    for working in chosen_day.worked.workings {
      <p class="outcome"><Prose text={working.outcome}/></p>
      <ol>
        for at, step in working.steps key at { <StepLine step={step}/> }
      </ol>
    }
    for aside in chosen_day.worked.asides { <p class="aside">{aside}</p> }
  </article>
}

view StepLine(step: Step) {
  <li data-role={step.role}>
    <div>{step.label}</div>
    <div>{exact(step.cents)}</div>
    for note in step.notes { <small>{note}</small> }
  </li>
}
