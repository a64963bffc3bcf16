// These tests run the real main on a fake terminal. Time is simulated, so waiting takes no time.
import exec { FakeExec, FakeStreams, Script, Scripts }
import io
import sockets { FakeSignals }
import system { FakeEnv, FakeLog, FakeStdin, FakeStdout }
import tasks
import unix { FakeProcess, FakeStderr, FakeTerminal }
import extra/tui
import ./keyboard {
  delete, enter, interrupt, lock, open_editor, quit, redo, reload, right, undo, up,
}
import ./samples { disk_with_board, saved_outline }

with Env = FakeEnv { vars: Map(), arguments: ["week.board"] },
  Fs, Disk, FileInfo, FileControl = disk_with_board("Mon: 1 2; Tue: 3"),
  Log = FakeLog.new(),
  Signals = FakeSignals.new(),
  Stderr = FakeStderr {},
  Stdin = FakeStdin { input: [], stays_open: true },
  Stdout, Console = FakeStdout.new(),
  Terminal = FakeTerminal.new()

const move_first_strip = enter + right
const after_move = "Mon: 2; Tue: 3 1; Shelf:"

test "Ctrl-Q quits, and the terminal is put back" {
  // If the key were lost, the program would rightly keep running.
  run_as_written()
  Stdin.after(2s, quit)
  expect main() == 0 and Terminal.mode is :normal
  expect Stdout.out.contains("INT. HALL")

  // Nothing was changed, so the file wasn't even tidied.
  expect Fs.files["week.board"] == samples.text_of("Mon: 1 2; Tue: 3")
}

test "Ctrl-C isn't a success, but the last move is saved" {
  run_as_written()
  Stdin.after(1s, move_first_strip + interrupt)
  expect main() == 130 and saved_outline() == after_move
}

test "after SIGTERM, the terminal is put back and the last move is saved" {
  run_as_written()  // If the signal were lost, the program would rightly keep running.
  Stdin.after(990ms, move_first_strip)
  Signals.after(1s, :term)
  _ = main()
  expect Terminal.mode is :normal and Signals.exit_signal == :term
  expect saved_outline() == after_move
}

test "it says so if there's no terminal" {
  Terminal.attached = false
  expect main() == 1 and Log.lines.any(line => line.contains("can't use the terminal"))
}

test "a file that isn't a board is refused, and left alone" {
  run_as_written()
  Fs.files["week.board"] = copy "day Mon\nshopping list".bytes
  expect main() == 1 and Log.lines.any(line => line.contains("line 2: expected cast, day"))
  expect Fs.files["week.board"] == "day Mon\nshopping list"
}

test "a file that doesn't exist starts as an empty board" {
  run_as_written()
  io.remove("week.board")
  Stdin.after(2s, quit)
  (exited_with, shown) = tasks.all(
    () => main(),
    () => {
      _ = tasks.sleep(1s)
      screen_text()
    },
  )
  expect exited_with == 0 and shown.contains("Press ^E to write in days and scenes.")
}

test "a board that can't be saved is printed at the end" {
  run_as_written()
  Fs.free_bytes = 0
  Stdin.after(1s, move_first_strip)
  Stdin.after(2s, quit)
  expect main() == 1 and Stdout.out.contains("Not saved")
  expect Stdout.out.contains(board_text.write(samples.board_of(after_move)))
  expect Stderr.bytes.contains("No copy could be kept")
}

test "it says so if there's no editor"
    with Exec, Scripts = FakeExec.new(), Net = FakeStreams.new(), Process = FakeProcess.new() {
  run_as_written()
  Stdin.after(1s, open_editor)
  Stdin.after(2s, quit)
  expect main() == 0 and Stdout.out.contains("Set VISUAL or EDITOR")
}

test "an edit that's still waiting to be mended is printed at the end" {
  var app = App.new(samples.board_of("Mon: 1"))
  app.accept_edit("an hour of notes")
  expect rescue_unsaved_work(app) and Stdout.out.contains("an hour of notes")
  expect Stderr.bytes.contains("A copy is in /tmp/stripboard-")
}

test "someone else's save is kept, and can be loaded and then undone" {
  run_as_written()
  theirs = "Mon: 3; Tue: 2 1; Shelf:"
  (last_keys, exit_code, expected) =
    each(("", 1, theirs), (reload, 0, theirs), (reload + undo + "y", 0, after_move))
  Stdin.after(2s, move_first_strip)
  Stdin.after(3s, last_keys + quit)
  (exited_with, _) = tasks.all(
    () => main(),
    () => {
      _ = tasks.sleep(1s)
      io.save("week.board", samples.text_of(theirs))
    },
  )
  expect exited_with == exit_code and saved_outline() == expected
  expect Stdout.out.contains("Not saved: someone else has changed the file")
}

// Only the cells that change are drawn, so a message may not be in the output in one piece.
fn screen_text() -> Text {
  var pane = tui.Pane.new(80, 24, 0)
  _ = pane.push(Stdout.out)
  pane.frame(0).text()
}

test "Ctrl-R keeps the board if the file is no longer one, and leaves that file alone" {
  run_as_written()
  Stdin.after(2s, move_first_strip)
  Stdin.after(3s, reload)
  Stdin.after(5s, quit)
  (exited_with, shown) = tasks.all(
    () => main(),
    () => {
      _ = tasks.sleep(1s)
      io.save("week.board", "shopping list")
      _ = tasks.sleep(3s)
      screen_text()
    },
  )
  expect exited_with == 1 and Fs.files["week.board"] == "shopping list"
  expect shown.contains("Can't load the file: line 1")
  expect Stdout.out.contains(board_text.write(samples.board_of(after_move)))
}

test "Ctrl-R keeps the board if the file has gone" {
  run_as_written()
  Stdin.after(2s, reload)
  Stdin.after(4s, quit)
  (_, shown) = tasks.all(
    () => main(),
    () => {
      _ = tasks.sleep(1s)
      io.remove("week.board")
      _ = tasks.sleep(2s)
      screen_text()
    },
  )
  expect shown.contains("Mon: 2 strips") and shown.contains("Can't load the file")
}

test "a save that failed is tried again without another key" {
  run_as_written()
  room = Fs.free_bytes
  Fs.free_bytes = 0
  Stdin.after(1s, move_first_strip)
  Stdin.after(9s, quit)
  (exited_with, saved_meanwhile) = tasks.all(
    () => main(),
    () => {
      _ = tasks.sleep(3s)
      Fs.free_bytes = room
      _ = tasks.sleep(3s)
      saved_outline()
    },
  )
  expect Stdout.out.contains("Not saved") and saved_meanwhile == after_move and exited_with == 0
}

test "every kind of change is saved, with its undo and its redo" {
  run_as_written()
  (keys, expected) = each(
    (lock, "Mon!: 1 2; Tue: 3; Shelf:"),
    (delete, "Mon: 2; Tue: 3; Shelf: 1"),
    (enter + "tue" + enter, after_move),
    (up + enter + "tue" + enter, "Mon: 3; Tue: 1 2; Shelf:"),
  )
  Stdin.after(1s, keys)
  Stdin.after(3s, undo)
  Stdin.after(5s, redo)
  Stdin.after(7s, quit)
  (_, saved) = tasks.all(
    () => main(),
    () => List.filled_by(3, _ => {
      _ = tasks.sleep(2s)
      saved_outline()
    }),
  )
  expect saved == [expected, "Mon: 1 2; Tue: 3; Shelf:", expected]
}

fn is_on_disk(text: Str) -> Bool { Fs.files.any((_, contents) => contents.contains(text)) }

test "a board that can't be saved outlives a terminal that's closed" {
  run_as_written()
  Stdin.after(2s, move_first_strip)
  Signals.after(3s, :hup)
  _ = tasks.all(
    () => main(),
    () => {
      _ = tasks.sleep(1s)
      io.save("week.board", samples.text_of("Mon: 3; Tue: 2 1"))
    },
  )
  expect is_on_disk(board_text.write(samples.board_of(after_move)))
}

type Exit = key(Text) | signal(unix.SignalKind) | end_of_input

fn end_after(time: Duration, exit: Exit) {
  match exit {
    :key(key) => Stdin.after(time, key)
    :signal(signal) => Signals.after(time, signal)
    :end_of_input => {
      Stdin.stays_open = false
      Stdin.after(time, " ")
    }
  }
}

// The fake editor only waits, so this types for its user.
fn save_in_editor(text: Str) {
  draft = Fs.files.keys().first_where(name => name.ends_with("draft.board"))
  Fs.files[draft else panic("the editor isn't open")] = copy text.bytes
}

type Obstacle = nothing | another_save | read_only_file

test "however the program ends, every move and every edit is left in a file"
    with Exec, Scripts = FakeExec.new(), Net = FakeStreams.new(), Process = FakeProcess.new() {
  run_as_written()
  obstacle = each(Obstacle.all)
  edit_text = each("day Mon\n# Check the tide\n", "day Mon\nCheck the tide\n")
  exit = each(
    Exit.key(quit),
    :key(interrupt),
    :signal(:hup),
    :signal(:term),
    :signal(:int),
    :signal(:quit),
    :end_of_input,
  )
  Env.vars["VISUAL"] = "editor"
  Exec.register("sh", Script { steps: [:sleep(2s)] })
  Stdin.after(2s, move_first_strip)
  Stdin.after(3s, open_editor)
  end_after(7s, exit)
  _ = tasks.all(
    () => main(),
    () => {
      _ = tasks.sleep(1s)
      match obstacle {
        :nothing => {}
        :another_save => io.save("week.board", samples.text_of("Mon: 3; Tue: 2 1"))
        :read_only_file => Fs.denied.push("week.board")
      }

      _ = tasks.sleep(3s)
      save_in_editor(edit_text)
    },
  )

  // An edit that was accepted has taken the place of the move.
  expect is_on_disk(edit_text)
  expect edit_text.contains("#") or is_on_disk(board_text.write(samples.board_of(after_move)))
}
