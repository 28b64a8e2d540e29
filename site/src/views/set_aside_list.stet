// The terms that have been set aside, if there are any.
import icons { Icon }
import widgets/relative_time { RelativeTime }
import ../editing
import ../set_aside
import ../words/firms { name_of }

pub view SetAsideList() {
  if not set_aside.all.is_empty() {
    <div class="set-aside" role="group" aria-label="Terms set aside">
      <b>"Terms set aside"</b>
      <ol tabindex="-1">
        for at, kept in set_aside.all key at {
          <li aria-current={kept.choices == editing.choices}>
            <div>
              "{name_of(:ours, kept.choices.names)} and {name_of(:theirs, kept.choices.names)}"
              <small class="muted"><RelativeTime at={kept.since} is_past={true}/></small>
            </div>
            <button
              class="small bring-back"
              aria-label="Bring back terms {at + 1}"
              on.click={_ = set_aside.switch_to(kept.choices)}
            >
              "Bring back"
            </button>
            <button
              class="small ghost icon"
              aria-label="Discard terms {at + 1}"
              data-tip="Discard"
              on.click={set_aside.discard(kept)}
            >
              <Icon name={icons.trash_2}/>
            </button>
          </li>
        }
      </ol>
    </div>
  }
}
