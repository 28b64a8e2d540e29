// The person's choices, and all that follows from them.
import ./rules/choices { Choices }
import ./rules/market { Story }
import ./rules/presets { Preset }
import ./rules/preview { Preview }
import ./words/sheet { Sheet }

pub var choices = Preset.balanced.choices()
pub var story = Story.storm

// The choices that the present ones are being compared with.
pub var pinned: Choices? = none

pub live market = @story.market()
pub live preview = Preview(@choices, @market)
pub live sheet = Sheet(@preview.clauses, @choices.names)
pub live pinned_preview = @pinned.map(earlier => Preview(earlier, @market))

pub fn change(make_change: fn(edit Choices)) {
  var changed = @choices
  make_change(edit changed)
  @choices = changed
}

// Takes on other terms, for the same two firms.
pub fn adopt(other: Choices) { change(it => it = Choices { ..other, names: it.names }) }

pub fn choose_story(chosen: Story) { @story = chosen }

pub fn pin() { @pinned = @choices }
pub fn unpin() { @pinned = none }
