// The terms that have been set aside, if there are any.
import icons { Icon }
import json
import widgets/relative_time { RelativeTime }
import ../editing
import ../set_aside { Kept }
import ../words/firms { name_of }

const double_click_time = 500ms

// The next row moves up under the pointer. Stet drops a second click on it only if the browser
// counts the two as a double click, which depends on the device's settings.
action discard_once(kept: Kept) {
  skip if running

  set_aside.discard(kept)
  await sleep(double_click_time)
}

pub view SetAsideList() {
  if not set_aside.all.is_empty() {
    <div class="set-aside" role="group" aria-label="Terms set aside">
      <b>"Terms set aside"</b>
      <ol tabindex="-1">
        // A button stays with its own terms when the rows move, as another tab can make them.
        for at, kept in set_aside.all key json.encode(kept.choices) {
          <li aria-current={kept.choices == editing.choices}>
            <div>
              "{name_of(:ours, kept.choices.names)} and {name_of(:theirs, kept.choices.names)}"
              <small class="muted"><RelativeTime at={kept.since} is_past={true}/></small>
            </div>
            <button
              class="small bring-back"
              aria-label="Bring back terms {at + 1}"
              on.click={_ = set_aside.switch_to(kept.choices)}
            >
              "Bring back"
            </button>
            <button
              class="small ghost icon"
              aria-label="Discard terms {at + 1}"
              data-tip="Discard"
              on.click={discard_once(kept)}
            >
              <Icon name={icons.trash_2}/>
            </button>
          </li>
        }
      </ol>
    </div>
  }
}
