// stripboard [--cast] FILE
//
// Shows the board that's in FILE until the user quits, and saves each change there.
import cli
import io
import screen_io { ScreenIo }
import terminal
import user
import uuid
import extra/term_ui as ui
import ./app { App }
import ./board_file { BoardFile }
import ./board_text
import ./grid_csv
import ./history { History }
import ./view

// Plans a film shoot on the stripboard in FILE, which is saved as it changes.
data Options {
  cast: Bool,  // print the Day Out of Days as CSV, and change nothing
  file: cli.File,
}

Options is cli.Cli { file as "FILE" }

// How long the program has to finish after a signal such as SIGTERM.
const time_to_stop = 5s

const save_interval = 250ms

type State {
  app: App,
  file: BoardFile,
  // The revision of the board that the file holds.
  saved_revision: Int = 0,
  // Where failed editors and loads have left the user's text. It's said again at the end, since the
  // next key clears a message, and a signal that stops the editor also stops the screen.
  reminders: List<Text> = [],
}

fn State.has_unsaved_changes(self) -> Bool { @app.history.revision != @saved_revision }

// After a failure, the user is told and can go on working, and the save is tried again.
fn State.save_changes(edit self, path: Path) {
  claim @saved_revision == @app.history.revision or @app.save_problem is not none
  claim if @saved_revision != old @saved_revision {
    BoardFile.save(board: old @app.history.board) returned _
  }

  if not @has_unsaved_changes() { return }
  @file.save(path, @app.board()) catch e {
    @app.save_problem = match e {
      io.Error { reason: :busy, .. } =>
        "Not saved: someone else is saving the file, or its disk is busy"
      else => "Not saved: {e}"
    }

    return
  }

  @mark_saved()
}

fn State.reload(edit self, path: Path) {
  // The user's board only gives way to one that was really read.
  claim before App.load(_, _) { io.read_text returned _ }

  // And only once it's in a file: the board's own, or a copy.
  claim before App.load(app, _) {
    app.history.revision == old @saved_revision
      or BoardFile.save(board: app.history.board) returned _
      or any io.save_new_private(_, bytes, _) returned _ {
        bytes == board_text.write(app.history.board).bytes
      }
  }

  @save_changes(path)
  (file, board) = board_file.open(path) catch e {
    @app.notice = :warning("Can't load the file: {e}")
    return
  }

  var copy_path: Path? = none
  if @has_unsaved_changes() {
    copy_path = keep_copy(board_text.write(@app.board())) catch e {
      why = "{e.reason} ({io.temp_folder().display()})"
      @app.notice = :warning("No copy could be kept, so nothing was loaded: {why}")
      return
    }
  }

  @file = file
  @app.load(board)
  @mark_saved()
  if copy_path is some(kept) {
    message = "Your unsaved board was copied"
    @app.notice = :warning("{message}. {@app.notice.text()} The copy is {kept.display()}")
    @reminders.push("{message} to {kept.display()}")
  }
}

fn State.mark_saved(edit self) {
  @saved_revision = @app.history.revision
  @app.save_problem = none
}

fn show(edit state: State, path: Path) {
  view.show(edit state.app)
  if ui.is_pressed(:char('r'), mods: :ctrl) { state.reload(path) }
  if state.has_unsaved_changes() and ui.every("save", save_interval) { state.save_changes(path) }
}

fn State.open_editor(edit self, screen: terminal.Screen) {
  text = @app.text_to_edit()
  edited = screen.release_while(() => user.any_editor(text, io.temp_folder(), ".board")) catch e {
    @app.notice = :warning("Can't open the editor: {e}")
    return
  }

  match edited {
    :saved(written) => @app.accept_edit(written)
    :no_editor => @app.notice = :warning("Set VISUAL or EDITOR to your editor's command.")
    :failed(_) => @app.notice = :warning("The editor failed, so nothing was changed.")
    :draft_left(left_in, _) => {
      message = "The editor failed. Your text is in {left_in.display()}"
      @app.notice = :warning(message)
      @reminders.push(message)
    }
  }
}

// Takes over the terminal, runs the view until it ends, and then puts the terminal back.
fn run_on_screen(edit state: State, path: Path) -> ui.Ending {
  // Without `uses_alt: false`, a letter that's typed just after Esc would be lost.
  options = ui.Options { uses_mouse: false, uses_alt: false }
  (ending, received) = terminal.full_screen(time_to_stop, screen => with ScreenIo = screen.io() {
    ui.run_with_hand_over(
      edit state,
      options,
      (edit draft, edit provider) => with ui.View = edit provider { show(edit draft, path) },
      on_hand_over: (edit current) => {
        // The editor may stay open for hours, and no timer runs until it's closed.
        current.save_changes(path)
        current.open_editor(screen)
      },
    )
  })

  // If a signal stopped the program, it exits by that signal once main has returned.
  if received is some(signal) { Signals.exit_with_signal(signal) }
  ending
}

// Text that the board's file doesn't have, and why not.
data Unsaved { text: Text, reason: Text }

fn unsaved_work(app: App) -> List<Unsaved> {
  var work = List<Unsaved>()
  if app.save_problem is some(problem) {
    work.push(Unsaved { text: board_text.write(app.board()), reason: problem })
  }

  if app.mode is :mending(draft) {
    work.push(Unsaved { text: draft.text, reason: "your last edit wasn't accepted" })
  }

  work
}

// Saves the text in a new file, and returns its path.
fn keep_copy(text: Str) -> Path {
  path: Path = "{io.temp_folder()}/stripboard-{uuid.v4(Random.bytes(16))}.board"
  io.save_new_private(path, text)
  path
}

// Returns true if there was any.
fn rescue_unsaved_work(app: App) -> Bool {
  work = unsaved_work(app)

  // The terminal may have been closed, so nothing is printed until all the copies are made.
  copies = work.map(unsaved => {
    path = keep_copy(unsaved.text) catch e { return "No copy could be kept: {e}" }
    "A copy is in {path.display()}"
  })

  for at, unsaved in work {
    Console.print(unsaved.text)
    io.print_error("stripboard: {unsaved.reason}. The text is printed above. {copies[at]}")
  }

  not work.is_empty()
}

fn print_cast(path: Path) -> u8 {
  claim never uses files except [files.read]

  (_, board) = board_file.open(path) catch e {
    return io.report(1, "stripboard: can't read the board: {e}")
  }

  io.with_stdout(add => grid_csv.write(board, add)) catch e {
    return io.report(1, "stripboard: can't print the grid: {e}")
  }

  0
}

fn main() -> u8 {
  // The only way to write the board's file is the one that looks for someone else's save.
  claim never uses files except [
    files.read,
    BoardFile.save,
    io.save_new_private,  // It never replaces a file.
    user.any_editor,
    terminal.Screen.release_while,
  ]

  // The only way to load a board is the one that looks after unsaved work.
  claim never uses App.load except [State.reload]

  // The only way to put an edit on the board is the one that checks its text.
  claim never uses History.rewrite except [App.accept_edit]

  options = cli.read<Options>("stripboard") catch e { return cli.report(e) }
  path = options.file.path()
  if options.cast { return print_cast(path) }

  (file, board) = board_file.open_or_start(path) catch e {
    return io.report(1, "stripboard: can't read the board: {e}")
  }

  var state = State { app: App.new(board), file }
  exit_code: u8 = match run_on_screen(edit state, path) {
    :quit => 0
    :interrupted => 130  // as a shell reports Ctrl-C
  } catch e {
    io.report(1, "stripboard: can't use the terminal: {e}")
  }

  // The user's work is kept however the screen ended.
  state.save_changes(path)
  had_unsaved_work = rescue_unsaved_work(state.app)
  for message in state.reminders { io.print_error("stripboard: {message}") }
  if had_unsaved_work { 1 } else { exit_code }
}
