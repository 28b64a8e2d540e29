// Terms that a link has taken the place of. They're saved in the browser until they're discarded,
// since Undo can't reach them after a reload, or from another tab.
import json { Json }
import storage
import widgets/toasts
import ./editing
import ./rules/choices { Choices }

pub data Kept { choices: Choices, since: Moment }
pub Kept is Json

live saved = storage.slot("set-aside", List<Kept>())

// The oldest is first.
pub live all = @saved.value

// Replaces the present terms, names and all. Returns true if those had to be set aside.
pub fn switch_to(other: Choices) -> Bool {
  is_at_risk = editing.choices != other and editing.choices != editing.first_choices()
  if is_at_risk { keep(Kept { choices: editing.choices, since: Clock.now() }) }
  editing.change(choices => choices = copy other)
  is_at_risk
}

fn keep(kept: Kept) {
  @saved.change(list => if list.all(it => it.choices != kept.choices) { list.push(kept) })
}

pub action discard(kept: Kept) {
  overlap if running

  @saved.change(list => list.retain(it => it.choices != kept.choices))
  if await toasts.show_with_button("Discarded those terms.", "Keep them") { keep(kept) }
}
