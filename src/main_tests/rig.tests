// The tests in this folder run the real main on a simulated machine, where waiting takes no time.
// A test belongs here if it needs the board's file, the editor, a signal, an exit code or what's
// printed. If keys and the screen are enough, it belongs in screen_tests.
import tasks
import extra/tui
import server/scenarios { HostProcess, main_host, read_file, start_command, write_file }
import ../board_text
import ../keyboard { enter, open_editor, quit, right }
import ../main
import ../samples

// Runs a test on a machine that has an empty $TMPDIR and, unless `visual` is empty, an editor.
pub fn run_scene(
  visual: Str = "editor",
  editor: concurrent fn(Str) -> u8 = brief_editor,
  scene: fn(),
) {
  settings = ["VISUAL={visual}", "TMPDIR={temp_folder}"]
  scenarios.run(main.main, autostart: false, settings: settings, other_programs: editor, () => {
    main_host().edit_disk(disk => disk.folders[temp_folder] = true)
    scene()
  })
}

pub const temp_folder = "/tmp/mine"

// It only stays open for a second, and `edit_text` types for its user.
pub fn brief_editor(_program: Str) -> u8 {
  _ = tasks.sleep(1s)
  0
}

pub fn start_on(text: Str) -> HostProcess {
  write_file("week.board", text)
  start()
}

// Starts the program on week.board, whether or not there is one.
pub fn start() -> HostProcess {
  program = start_command("week.board", has_terminal: true)
  _ = tasks.sleep(1s)
  program
}

// Returns the screen once any save has been made.
pub fn press(program: HostProcess, keys: Str) -> Text {
  program.type_text(keys)
  _ = tasks.sleep(1s)

  // Only the cells that change are drawn, so a message may not be in the output in one piece.
  var pane = tui.Pane.new(80, 24, 0)
  _ = pane.push(program.terminal_output().bytes)
  pane.frame(0).text()
}

// Returns while the editor is still open.
pub fn save_in_editor(program: HostProcess, change: fn(Str) -> List<u8>) {
  program.type_text(open_editor)
  _ = tasks.sleep(500ms)
  [draft] = files_named("draft.board") else panic("the editor isn't open")
  write_file(draft, change(text_in(draft)))
}

// Returns once the board takes keys again, which is 100 ms after the editor has closed, and before
// any save.
pub fn edit_text(program: HostProcess, change: fn(Str) -> List<u8>) {
  save_in_editor(program, change)
  _ = tasks.sleep(650ms)
}

pub fn quit_from(program: HostProcess) -> Int? {
  program.type_text(quit)
  program.wait_for_exit(5s)
}

// Everything that the program has drawn or printed.
pub fn output_of(program: HostProcess) -> Text { program.terminal_output().replace("\r", "") }

pub fn text_in(file: Str) -> Text { read_file(file) else panic("there's no such file") }

pub fn file_text() -> Text { text_in("week.board") }

pub fn file_outline() -> Text { samples.outline_of(board_text.read(file_text())) }

pub fn files_named(part: Str) -> List<Text> {
  main_host().edit_disk(disk => disk.files.keys().filter(name => name.contains(part)))
}

pub fn temp_files() -> List<Text> { files_named("{temp_folder}/") }

pub fn copies() -> List<Text> { files_named("/stripboard-") }

pub fn someone_adds_note(note: Str) { write_file("week.board", file_text() + "# {note}\n") }

// Puts the note at the end of Tuesday, which in `samples.cafe_week` is below scene 2.
pub fn with_note(text: Str, note: Str) -> Text {
  text.replace("\n\nlocked day Thu", "\n       # {note}\n\nlocked day Thu")
}

// Returns the screen a second after the editor has closed.
pub fn add_note(program: HostProcess, note: Str) -> Text {
  edit_text(program, text => with_note(text, note).into_bytes())
  press(program, "")
}

// The text of `samples.cafe_week` after `add_note(program, "Mine")`.
pub fn my_board() -> Text {
  with_note(board_text.write(board_text.read(samples.cafe_week)), "Mine")
}

// For tests that only need some board and some change to it.
pub const small_board: Text = samples.text_of("Mon: 1 2; Tue: 3")
pub const move_first_strip = enter + right
pub const after_move = "Mon: 2; Tue: 3 1; Shelf:"

pub fn is_on_disk(text: Str) -> Bool {
  main_host().edit_disk(disk => disk.files.any((_, contents) => contents.contains(text)))
}
