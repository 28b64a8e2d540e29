// Passing terms to someone else. A link holds them after its #, which browsers send to no server.
import browser
import codec
import json
import router
import widgets/toasts
import ./editing
import ./rules/choices { Choices }
import ./set_aside

const marker = "terms="

pub fn copy_link() {
  packed = codec.base64_url(json.encode(editing.choices))
  copy_text("{window.origin}/#{marker}{packed}", "Copied a link to these terms.")
}

fn unpack(packed: Str) -> Choices? {
  bytes = try codec.from_base64(packed)
  json.try_decode<Choices>(try bytes.utf8())
}

task open_link {
  restart on router.fragment()

  fragment = router.fragment()
  packed = fragment.strip_prefix(marker) else return
  if unpack(packed) is some(sent) {
    if set_aside.switch_to(sent) {
      toasts.show("Opened the link's terms. Your own are set aside, at the top of the form.")
    } else {
      toasts.show("Opened the link's terms.")
    }
  } else if editing.is_unreadable {
    toasts.show("That link is damaged, so it wasn't opened.", kind: :error)
  } else {
    toasts.show("That link is damaged, so your own terms are showing.", kind: :error)
  }

  // Otherwise a reload would open the link again, over any later changes.
  router.replace("/")
}

pub action copy_text(text: Text, success: Text) {
  restart if running

  if await Clipboard.write(text) {
    toasts.show(success, kind: :success)
  } else {
    toasts.show("This browser wouldn't copy it.", kind: :error)
  }
}
