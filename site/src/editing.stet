// The person's choices, which are saved in the browser, and all that follows from them.
import storage
import extra/undo { History }
import ./rules/choices { Choices }
import ./rules/market { Story }
import ./rules/presets { Preset }
import ./rules/preview { Preview }
import ./words/sheet { Sheet }

const saved_key = "choices"

var history = History<Choices>.new()

// The choices before a slider's first move, until it's let go. One Undo takes back the whole drag.
var before_slide: Choices? = none

// Once another tab has changed the terms, Undo would erase its work.
live saved = storage.slot(saved_key, first_choices(), on.outside_change: forget_history())

pub var story = Story.storm

// The choices that the present ones are being compared with.
pub var pinned: Choices? = none

pub live choices = @saved.value
pub live market = @story.market()
pub live preview = Preview(@choices, @market)
pub live sheet = Sheet(@preview.clauses, @choices.names)
pub live pinned_preview = @pinned.map(earlier => Preview(earlier, @market))
pub live can_undo = @history.can_undo()
pub live can_redo = @history.can_redo()

// Whether Balanced is standing in for saved terms. A tab that has terms of its own keeps showing
// them.
pub live is_unreadable = @saved.is_unreadable and @saved.found is none

pub fn first_choices() -> Choices { Preset.balanced.choices() }

// Moves the text that can't be read to where a save would, since a save that changes nothing is
// skipped.
pub fn dismiss_unreadable() {
  @saved.read_again()
  if not @is_unreadable { return }

  _ = Storage.set(:local, "{saved_key}.unread", Storage.get(:local, saved_key))
  _ = Storage.set(:local, saved_key, none)
}

pub fn change(make_change: fn(edit Choices), is_slide: Bool = false) {
  var changed = copy @choices
  make_change(edit changed)
  if changed == @choices { return }

  if not is_slide {
    end_slide()
    @history.record(@choices)
  } else if @before_slide is none {
    @before_slide = @choices
  }

  @saved.set(changed)
}

pub fn end_slide() {
  if @before_slide.take() is some(before) and before != @choices { @history.record(before) }
}

// Takes on other terms, for the same two firms.
pub fn adopt(other: Choices) { change(it => it = Choices { ..other, names: it.names }) }

pub type Move = undo | redo

pub fn travel(move: Move) {
  end_slide()
  var restored = copy @choices
  has_moved = match move {
    :undo => @history.undo(edit restored)
    :redo => @history.redo(edit restored)
  }

  if has_moved { @saved.set(restored) }
}

fn forget_history() {
  @history.clear()
  @before_slide = none
}

pub fn choose_story(chosen: Story) { @story = chosen }

pub fn pin() { @pinned = @choices }
pub fn unpin() { @pinned = none }
