import widgets/shortcuts
import widgets/toasts
import widgets/tooltips
import ./clicking
import ./editing { Move }
import ./views/call_list { CallsPanel }
import ./views/draft { Draft }
import ./views/form { Form }
import ./views/masthead { Masthead }
import ./views/notice { UnreadableNotice }
import ./views/year { Year }

const commands = [
  shortcuts.Command { id: Move.undo, label: "Undo", keys: "mod+z" },
  shortcuts.Command { id: Move.redo, label: "Redo", keys: "mod+shift+z" },
]

view Page() {
  var listener = shortcuts.Listener()

  <div
    class="page"
    on.mousedown={clicking.begin(event)}
    on.keydown={if @listener.press(event, commands) is some(move) { editing.travel(move) }}
  >
    <Masthead/>
    <main class="desk">
      // Beside the form, the notice can go without moving it.
      <div><UnreadableNotice/><Year/></div>
      <Form/>
      <div class="papers">
        <Draft/>
        <CallsPanel/>
      </div>
    </main>
    <toasts.ToastList/>
    <tooltips.Tooltips/>
  </div>
}
