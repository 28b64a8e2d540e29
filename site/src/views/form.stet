// The form in which the terms are chosen.
import ../editing
import ../rules/calendar { Schedule, Weekday }
import ../rules/calls { Direction }
import ../rules/terms { Firm }
import ../words/firms { name_of }
import ../words/wording { when }
import ./fields { FigureField, SwitchedFigure, Toggle }

const schedules =
  [Schedule.daily] + Weekday.all.map(day => Schedule.weekly(day)) + [Schedule.monthly]

pub view Form() {
  <section class="panel form" aria-label="The terms">
    <h2>"Choose the terms"</h2>
    <Thresholds/>
    <Transfers/>
  </section>
}

view Group(title: Str, hint: Str, children: view()) {
  <div class="group" role="group" aria-label={title}>
    <h3>{title}</h3>
    <small class="muted">{hint}</small>
    children()
  </div>
}

view Thresholds() {
  <Group title="How much" hint="A firm can owe up to its threshold without giving anything.">
    <Toggle switch={:two_way} label="Both firms give collateral"/>
    <Toggle switch={:thresholds} label="Allow a threshold"/>
    for firm in Firm.all if editing.preview.terms.threshold_of(firm) is not none {
      name = name_of(firm, editing.choices.names)
      <FigureField dial={:threshold(firm)} label="Threshold for {name}">"For {name}"</FigureField>
    }
  </Group>
}

view Transfers() {
  live schedule_at: Int =
    schedules.find(editing.choices.schedule) else panic("every schedule is listed")

  <Group
    title="When it moves"
    hint="Fewer, larger transfers are less work, and lag behind the debt."
  >
    <label class="inline">
      "Valued"
      <select value={@schedule_at} on.change={editing.change(it => it.schedule = schedules[value])}>
        for at, schedule in schedules key at { <option value="{at}">{when(schedule)}</option> }
      </select>
    </label>
    <SwitchedFigure
      switch={:minimum}
      switch_label="Minimum transfer"
      dial={:minimum}
      label="Minimum amount"
    />
    <SwitchedFigure
      switch={:rounding}
      switch_label="Round transfers"
      dial={:step}
      label="Rounding step"
    />
    if editing.choices.is_on(:rounding) {
      <select
        aria-label="Way of rounding"
        value={editing.choices.rounding.direction}
        on.change={editing.change(it => it.rounding.direction = value)}
      >
        for direction in Direction.all {
          <option value={direction.name}>{direction.label}</option>
        }
      </select>
    }
  </Group>
}
