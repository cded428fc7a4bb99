import icons { Icon }
import widgets/dialog
import widgets/shortcuts { Command }
import widgets/toasts
import widgets/tooltips
import ./draft
import ./files
import ./views/notices { Notices }
import ./views/toolbar { Toolbar }
import ./views/workspace { Workspace }

type Shortcut = undo | redo | save

const commands = [
  Command { id: Shortcut.undo, label: "Undo", keys: "mod+z" },
  Command { id: Shortcut.redo, label: "Redo", keys: "mod+shift+z" },
  Command { id: Shortcut.redo, label: "Redo", keys: "mod+y" },
  Command { id: Shortcut.save, label: "Save to a file", keys: "mod+s" },
]

view Page() {
  var listener = shortcuts.Listener()

  // The fields hold the deed, so its history takes the place of theirs.
  fn press(key: KeyEvent) {
    shortcut = @listener.press(KeyEvent { ..key, in_text_field: false }, commands) else return
    match shortcut {
      :undo => draft.undo()
      :redo => draft.redo()
      :save => files.save_file()
    }
  }

  <div class="app" on.keydown={press(event)}>
    <header class="bar">
      <h1><Icon name={icons.columns_2}/>"Two Language Deed Editor"</h1>
      <Toolbar/>
    </header>
    <Notices/>
    <main><Workspace/></main>
    <dialog.ConfirmDialog/>
    <toasts.ToastList/>
    <tooltips.Tooltips/>
  </div>
}
