import widgets/dialog
import widgets/shortcuts
import widgets/toasts
import widgets/tooltips
import ./editor
import ./views/figures { Figures }
import ./views/floor_plan { FloorPlan }
import ./views/inspector { Inspector }
import ./views/plates { PlaybackBar }
import ./views/report { Report }
import ./views/settings { BeltSettings, RoomSettings }
import ./views/toolbar { Toolbar }
import ./views/verdict { Verdict }

type Command = undo | redo | remove | let_go

const commands: List<shortcuts.Command<Command>> = [
  shortcuts.Command { id: :undo, label: "Undo", keys: "mod+z" },
  shortcuts.Command { id: :redo, label: "Redo", keys: "mod+shift+z" },
  shortcuts.Command { id: :remove, label: "Remove", keys: "delete" },
  shortcuts.Command { id: :remove, label: "Remove", keys: "backspace" },
  shortcuts.Command { id: :let_go, label: "Cancel a drag", keys: "escape" },
]

fn run(command: Command) {
  match command {
    :undo => editor.undo_step()
    :redo => editor.redo_step()
    :remove => editor.remove_chosen()
    :let_go => if editor.is_dragging { editor.cancel_drag() } else { editor.choose(none) }
  }
}

view Page() {
  var listener = shortcuts.Listener()

  <div
    class="app"
    on.keydown={if @listener.press(event, commands) is some(command) { run(command) }}
  >
    <header class="masthead">
      <img src="/icon.svg" alt="" width="28" height="28"/>
      <h1>"Sushi Belt Loop"</h1>
      <p>"Drag a conveyor round the room, and see who eats when."</p>
      <Toolbar/>
    </header>
    <main class="desk">
      <section class="stage" aria-label="The dining room">
        <Figures/>
        <FloorPlan/>
        <Verdict/>
        <PlaybackBar/>
      </section>
      <aside class="sidebar">
        <Inspector/>
        <BeltSettings/>
        <RoomSettings/>
      </aside>
      <Report/>
    </main>
    <dialog.ConfirmDialog/>
    <toasts.ToastList/>
    <tooltips.Tooltips/>
  </div>
}
