import ../editing

pub view UnreadableNotice() {
  if editing.is_unreadable {
    <div class="alert warning screen-only">
      <p role="alert">"Your saved terms couldn't be read, so Balanced is showing."</p>
      <button class="small" aria-label="Dismiss the notice" on.click={editing.dismiss_unreadable()}>
        "Dismiss"
      </button>
    </div>
  }
}
