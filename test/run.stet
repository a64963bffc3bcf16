// Types into the built program, PROGRAM, on a terminal of its own, and checks what it draws.
//
// Keep this to starting, a key or two and quitting. Test whole screens with a ui.Session.
import exec
import io
import net
import settings
import tasks
import extra/tui

// Plays the program's output on `screen`, which is a terminal emulator, until that shows `text`.
fn wait_for(terminal: net.Conn, edit screen: tui.Pane, text: Str) {
  while not screen.frame(0).text().contains(text) {
    output = tasks.limit_waits(10s, () => terminal.next()) catch _ { none }
    _ = screen.push(output else panic("it didn't show {text}, but {screen.frame(0).text()}"))
  }
}

fn wait_for_save(text: Str) {
  for _ in 0..100 {
    if io.read_text("week.board").contains(text) { return }
    _ = tasks.sleep(100ms)
  }

  panic("it didn't save {text}")
}

fn main() {
  program = settings.program("PROGRAM") else panic("PROGRAM isn't set")
  options = exec.Start {
    input: :terminal,
    output: :terminal,
    rows: 24,
    columns: 80,
    input_permit: exec.any_input(),
    settings: [exec.EnvVar { name: "VISUAL", value: "sh editor.sh" }],
  }

  io.save("week.board", "day Mon\n1 | INT. HALL | | 2 3/8\n2 | EXT. PIER | | 7/8\nday Tue\n")
  io.save("editor.sh", `printf 'Your note? '; read note; echo "# $note" >> "$1"`)
  :started(child) = exec.start("{program} week.board", options) else panic("it didn't start")
  terminal = Exec.stream(child, :input) else panic("it has no terminal")
  var screen = tui.Pane.new(80, 24, 0)
  wait_for(terminal, edit screen, "Mon: 2 strips, 3 2/8 pg")
  terminal.add("\x1b[B".bytes)
  wait_for(terminal, edit screen, "Scene 2")

  // A move is saved while the program is still running.
  terminal.add("hall\rtu\r".bytes)
  wait_for(terminal, edit screen, "Scene 1 is now on Tue.")
  wait_for_save("day Tue\n1 ")

  // The editor gets the terminal, and then the board comes back with the note.
  terminal.add("\x05".bytes)
  wait_for(terminal, edit screen, "Your note?")
  terminal.add("Ask about the boat\r".bytes)
  wait_for(terminal, edit screen, "The board is updated.")
  wait_for_save("shelf\n# Ask about the boat\n")
  terminal.add("\x11".bytes)

  // Read to the end, since it can't end while the terminal's buffer is full.
  while tasks.limit_waits(10s, () => terminal.next()) is not none {}
  if not exec.wait_for_end(child) is :exited(0) { panic("it didn't end cleanly") }
}
