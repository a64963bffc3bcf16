// stripboard [--cast] FILE
//
// Shows the board that's in FILE until the user quits, and saves each change there.
import cli
import io
import screen_io { ScreenIo }
import terminal
import user
import extra/term_ui as ui
import ./app { App }
import ./board_file { BoardFile }
import ./editor
import ./grid_csv
import ./history { History }
import ./keys
import ./rescue
import ./view
import ./workspace { Workspace }

// Plans a film shoot on the stripboard in FILE, which is saved as it changes.
data Options {
  cast: Bool,  // print the Day Out of Days as CSV, and change nothing
  file: cli.File,
}

Options is cli.Cli { file as "FILE" }

// How long the program has to finish after a signal such as SIGTERM.
const time_to_stop = 5s

const save_interval = 250ms

// This runs several times for each key, so it changes the state only when a key or the timer says
// so.
fn show(edit state: Workspace, path: Path) {
  if keys.listen(edit state.app) is :load_file { state.reload(path) }
  view.show(state.app)
  if state.has_unsaved_changes() and ui.every("save", save_interval) { state.save_changes(path) }
}

// Takes over the terminal, runs the view until it ends, and then puts the terminal back.
fn run_on_screen(edit state: Workspace, path: Path) -> ui.Ending {
  // Without `uses_alt: false`, a letter that's typed just after Esc would be lost.
  options = ui.Options { uses_mouse: false, uses_alt: false }
  (ending, received) = terminal.full_screen(time_to_stop, screen => with ScreenIo = screen.io() {
    ui.run_with_hand_over(
      edit state,
      options,
      (edit draft, edit provider) => with ui.View = edit provider { show(edit draft, path) },
      on_hand_over: (edit current) => {
        // The editor may stay open for hours, and no timer runs until it's closed.
        current.save_changes(path)
        editor.open(edit current, screen)
      },
    )
  })

  // If a signal stopped the program, it exits by that signal once main has returned.
  if received is some(signal) { Signals.exit_with_signal(signal) }
  ending
}

fn main() -> u8 {
  // The only way to write the board's file is the one that looks for someone else's save.
  claim never uses files except [
    files.read,
    BoardFile.save,
    io.save_new_private,  // It never replaces a file.
    user.any_editor,
    terminal.Screen.release_while,
  ]

  // The only way to load a board is the one that looks after unsaved work.
  claim never uses App.load except [Workspace.reload]

  // The only way to put an edit on the board is the one that checks its text.
  claim never uses History.rewrite except [App.accept_edit]

  options = cli.read<Options>("stripboard") catch e { return cli.report(e) }
  path = options.file.path()
  if options.cast { return grid_csv.print(path) }

  var state = Workspace.open(path) catch e {
    return io.report(1, "stripboard: can't read the board: {e}")
  }

  exit_code: u8 = match run_on_screen(edit state, path) {
    :quit => 0
    :interrupted => 130  // as a shell reports Ctrl-C
  } catch e {
    io.report(1, "stripboard: can't use the terminal: {e}")
  }

  // The user's work is kept however the screen ended.
  unsaved = state.finish(path)
  rescue.copy_and_print(unsaved)
  for message in state.reminders { io.print_error("stripboard: {message}") }
  if unsaved.is_empty() { exit_code } else { 1 }
}
