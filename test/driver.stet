// Runs the built program, PROGRAM, on a terminal of its own, for the scripts beside this file.
import exec
import io
import settings
import tasks
import extra/tui

pub type Driver { child: exec.Child, screen: tui.Pane }

// `editor` is a shell script, which gets the file to edit as $1.
pub fn start(board: Str, editor: Str) -> Driver {
  io.save("week.board", board)
  io.save("editor.sh", editor)
  program = settings.program("PROGRAM") else panic("PROGRAM isn't set")
  options = exec.Start {
    input: :terminal,
    output: :terminal,
    error: :terminal,
    rows: 24,
    columns: 80,
    input_permit: exec.any_input(),
    settings: [
      exec.EnvVar { name: "VISUAL", value: "sh editor.sh" },
      exec.EnvVar { name: "TMPDIR", value: "." },
    ],
  }

  :started(child) = exec.start("{program} week.board", options) else panic("it didn't start")
  Driver { child, screen: tui.Pane.new(80, 24, 0) }
}

// Types the keys, and plays the program's output on a terminal emulator until that shows `text`.
pub fn Driver.press(edit self, keys: Str, text: Str) {
  terminal = Exec.stream(@child, :input) else panic("it has no terminal")
  terminal.add(keys.bytes)
  while not @screen.frame(0).text().contains(text) {
    output = tasks.limit_waits(30s, () => terminal.next()) catch _ { none }
    _ = @screen.push(output else panic("it didn't show {text}, but {@screen.frame(0).text()}"))
  }
}

// Returns what's left on the terminal.
pub fn Driver.quit(edit self) -> Text {
  terminal = Exec.stream(@child, :input) else panic("it has no terminal")
  terminal.add("\x11".bytes)

  // Read to the end, since it can't end while the terminal's buffer is full.
  while tasks.limit_waits(30s, () => terminal.next()) is some(output) { _ = @screen.push(output) }
  if not exec.wait_for_end(@child) is :exited(0) { panic("it didn't end cleanly") }
  @screen.frame(0).text()
}

pub fn wait_for_save(text: Str) {
  for _ in 0..300 {
    if io.read_text("week.board").contains(text) { return }
    _ = tasks.sleep(100ms)
  }

  panic("it didn't save {text}")
}
