import ../chosen_day
import ../words/columns { Columns }
import ../words/figures { exact }
import ../words/step { Step }
import ./prose { Prose }

pub view WorkedExample() {
  <article class="example" id="example" tabindex="-1">
    <h2>{chosen_day.worked.date}</h2>
    <p class="muted screen-only">"Click or drag on the chart to work through another day."</p>
    for working in chosen_day.worked.workings {
      <p class="outcome"><Prose text={working.outcome}/></p>
      <ol>
        for at, step in working.steps key at { <StepLine step={step}/> }
      </ol>
    }
    for aside in chosen_day.worked.asides { <p class="aside">{aside}</p> }
  </article>
}

view StepLine(step: Step) {
  <li data-role={step.role}>
    <div>{step.label}</div>
    <div>{exact(step.cents)}</div>
    if step.columns is some(columns) { <AssetLines label={step.label} columns={columns}/> }
    for note in step.notes { <small>{note}</small> }
  </li>
}

const longest_usual_sum = "$99,999,999.99".size

view AssetLines(label: Str, columns: Columns) {
  <table aria-label={label} class.large={columns.longest_cell() > longest_usual_sum}>
    <thead>
      <tr>
        <td></td>
        for heading in columns.headings { <th scope="col">{heading}</th> }
      </tr>
    </thead>
    <tbody>
      for at, line in columns.lines key at {
        <tr class.held={line.is_detail}>
          <th scope="row">
            {line.label}
            if not line.note.is_empty() { " " <span>{line.note}</span> }
          </th>
          for column, cell in line.cells key column { <td>{cell}</td> }
        </tr>
      }
    </tbody>
  </table>
}
