// Opening the board's text in the user's editor.
import io
import terminal
import user
import ./workspace { Workspace }

pub fn open(edit state: Workspace, screen: terminal.Screen) {
  text = state.app.text_to_edit()
  edited = screen.release_while(() => user.any_editor(text, io.temp_folder(), ".board")) catch e {
    state.app.notice = :warning("Can't open the editor: {e}")
    return
  }

  match edited {
    :saved(written) => state.app.accept_edit(written)
    :no_editor => state.app.notice = :warning("Set VISUAL or EDITOR to your editor's command.")
    :failed(_) => state.app.notice = :warning("The editor failed, so nothing was changed.")
    :draft_left(left_in, _) => {
      message = "The editor failed. Your text is in {left_in.display()}"
      state.app.notice = :warning(message)
      state.reminders.push(message)
    }
  }
}
