// The form in which the terms are chosen.
import ../editing
import ../rules/assets { Asset }
import ../rules/calendar { Schedule, Weekday }
import ../rules/calls { Direction }
import ../rules/choices { Measure }
import ../rules/presets { Preset }
import ../rules/terms { Firm }
import ../words/firms { name_of, sample_name }
import ../words/wording { when }
import ./chart { Thumbnail }
import ./fields { FigureField, SwitchedFigure, TextField, Toggle }
import ./set_aside_list { SetAsideList }

const schedules =
  [Schedule.daily] + Weekday.all.map(day => Schedule.weekly(day)) + [Schedule.monthly]

pub view Form() {
  <section class="panel form" aria-label="The terms">
    <h2>"Choose the terms"</h2>
    <Thumbnail/>
    <SetAsideList/>
    <Presets/>
    <Thresholds/>
    <Transfers/>
    <Assets/>
    <Settling/>
    <Downgrade/>
    <Firms/>
  </section>
}

view Presets() {
  <div class="segmented" role="group" aria-label="Terms to start from">
    for preset in Preset.all {
      <button
        aria-pressed={preset.choices().terms() == editing.preview.terms}
        data-tip={preset.summary}
        on.click={editing.adopt(preset.choices())}
      >
        {preset.label}
      </button>
    }
  </div>
}

view Group(title: Str, hint: Str, children: view()) {
  <div class="group" role="group" aria-label={title}>
    <h3>{title}</h3>
    <small class="muted">{hint}</small>
    children()
  </div>
}

view Thresholds() {
  <Group title="How much" hint="A firm can owe up to its threshold without giving anything.">
    <Toggle switch={:two_way} label="Both firms give collateral"/>
    <Toggle switch={:thresholds} label="Allow a threshold"/>
    for firm in Firm.all if editing.preview.terms.threshold_of(firm) is not none {
      name = name_of(firm, editing.choices.names)
      <FigureField dial={:threshold(firm)} label="Threshold for {name}">"For {name}"</FigureField>
    }
  </Group>
}

view Transfers() {
  live schedule_at: Int =
    schedules.find(editing.choices.schedule) else panic("every schedule is listed")

  <Group
    title="When it moves"
    hint="Fewer, larger transfers are less work, and lag behind the debt."
  >
    <label class="inline">
      "Valued"
      <select value={@schedule_at} on.change={editing.change(it => it.schedule = schedules[value])}>
        for at, schedule in schedules key at {
          <option value="{at}">
            if schedule == :monthly { "at each month's end" } else { {when(schedule)} }
          </option>
        }
      </select>
    </label>
    <SwitchedFigure
      switch={:minimum}
      switch_label="Minimum transfer"
      dial={:minimum}
      label="Minimum amount"
    />
    <SwitchedFigure
      switch={:rounding}
      switch_label="Round transfers"
      dial={:rounding_step}
      label="Rounding step"
    />
    if editing.choices.is_on(:rounding) {
      <select
        aria-label="Way of rounding"
        value={editing.choices.rounding.direction}
        on.change={editing.change(it => it.rounding.direction = value)}
      >
        for direction in Direction.all {
          <option value={direction.name}>{direction.label}</option>
        }
      </select>
    }
    <SwitchedFigure switch={:cap} switch_label="Cap each delivery" dial={:cap} label="Cap amount"/>
    if editing.preview.clauses.has(:no_multiple_fits) {
      <small class="note">
        "The cap is less than the rounding step, so nothing can be delivered."
      </small>
    } else if editing.preview.clauses.has(:cut_under_minimum) {
      <small class="note">
        "Nothing within the cap reaches the minimum, so nothing is delivered while that applies."
      </small>
    }
  </Group>
}

view Assets() {
  <Group
    title="What can be given"
    hint="Each asset has a discount, or haircut, as a cushion in case its price falls."
  >
    for asset in Asset.all {
      <SwitchedFigure
        switch={:accept(asset)}
        switch_label={asset.label}
        dial={:discount(asset)}
        label="Discount on {asset.noun}"
      />
      if editing.choices.is_locked(:accept(asset)) {
        <small class="note">"At least one asset has to be acceptable."</small>
      }
    }
  </Group>
}

view Settling() {
  <Group
    title="Time to settle"
    hint="Collateral can take some business days to arrive, or to go back."
  >
    <Toggle switch={:settling} label="Allow time to settle"/>
    if editing.choices.is_on(:settling) {
      for asset in Asset.all if editing.choices.is_on(:accept(asset)) {
        <FigureField dial={:time(asset)} label="Time for {asset.noun}">
          "For {asset.noun}"
        </FigureField>
      }
    }
  </Group>
}

view Downgrade() {
  live name = name_of(:theirs, editing.choices.names)

  <Group title="After a downgrade" hint="{@name} loses its investment grade during the year.">
    <Toggle switch={:downgrade} label="Tighten its terms"/>
    if editing.choices.is_on(:downgrade) {
      <div class="measures">
        for measure in Measure.all { <MeasureField measure={measure}/> }
      </div>
    }
  </Group>
}

view MeasureField(measure: Measure) {
  if measure == :lower_threshold {
    <SwitchedFigure
      switch={:tighten(measure)}
      switch_label={label_of(measure)}
      dial={:lower_threshold}
      label="Threshold after a downgrade"
    />
  } else {
    <Toggle switch={:tighten(measure)} label={label_of(measure)}/>
  }
  if editing.choices.is_on(:tighten(measure)) and not editing.choices.allows(measure) {
    <small class="note">"Left out, since {why_left_out(measure)}."</small>
  }
}

table label_of(measure: Measure) -> Str {
  :lower_threshold => "Lower threshold"
  :no_minimum      => "No minimum transfer"
  :daily_valuation => "Value every day"
  :cash_only       => "Deliver only cash"
}

table why_left_out(measure: Measure) -> Str {
  :lower_threshold => "there's no higher threshold to fall from"
  :no_minimum      => "there's no minimum to drop"
  :daily_valuation => "every day is a valuation day already"
  :cash_only       => "it needs both cash and another asset to be acceptable"
}

view Firms() {
  <Group title="The firms" hint="The term sheet uses these names.">
    <label class="inline">
      "Your firm"
      <TextField
        class="name"
        placeholder={sample_name(:ours)}
        text={editing.choices.names.ours}
        on.enter={editing.change(it => it.names.ours = copy value)}
      />
    </label>
    <label class="inline">
      "Counterparty"
      <TextField
        class="name"
        placeholder={sample_name(:theirs)}
        text={editing.choices.names.theirs}
        on.enter={editing.change(it => it.names.theirs = copy value)}
      />
    </label>
  </Group>
}
