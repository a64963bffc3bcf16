// These tests work in the real main, a key at a time, while someone else changes its file.
import sim
import tasks
import unix
import extra/tui
import server/scenarios { HostProcess, main_host, read_file, start_command, write_file }
import ./board_text
import ./keyboard {
  cast_key, delete, discard, down, enter, escape, interrupt, lock, open_editor, quit, redo, reload,
  right, undo, up,
}
import ./main
import ./samples

const with_scene_9 = "Mon: 1 2; Tue!: 3; Wed: 4; New Year’s Eve:; Shelf: 9"

fn start_on_second_draft() -> HostProcess { start_on(samples.second_draft) }

fn start_on(text: Str) -> HostProcess {
  write_file("week.board", text)
  program = start_command("week.board", has_terminal: true)
  _ = tasks.sleep(1s)
  program
}

// Returns the screen once any save has been made.
fn press(program: HostProcess, keys: Str) -> Text {
  program.type_text(keys)
  _ = tasks.sleep(1s)
  var pane = tui.Pane.new(80, 24, 0)
  _ = pane.push(program.terminal_output().bytes)
  pane.frame(0).text()
}

fn shelve(program: HostProcess, number: Str) {
  _ = press(program, number + escape)
  _ = press(program, delete)
}

fn text_in(file: Str) -> Text { read_file(file) else panic("there's no such file") }

fn file_text() -> Text { text_in("week.board") }

fn file_outline() -> Text { samples.outline_of(board_text.read(file_text())) }

fn someone_adds_scene_9() {
  write_file("week.board", file_text() + "9 | EXT. BOAT - DAY | 1 | 1\n")
}

test "Ctrl-Z that's pressed too often stops at a load, and n leaves redo as it was" with scenarios {
  scenarios.run(main.main, autostart: false, () => {
    program = start_on_second_draft()
    someone_adds_scene_9()
    _ = press(program, reload)
    shelve(program, "4")
    shown = press(program, undo.repeat(5))
    expect file_outline() == with_scene_9
    expect shown.contains(samples.undo_question)
      and shown.contains("Wed: 1 strip, 3/8 pg · Scene 4")

    expect press(program, "n" + redo).contains("Redone. Scene 4 is on Shelf.")
    program.type_text(quit)
    expect program.wait_for_exit(1s) == 0
    expect file_outline() == "Mon: 1 2; Tue!: 3; Wed:; New Year’s Eve:; Shelf: 9 4"
  })
}

test "y undoes a load, which asks again after a redo" with scenarios {
  mine = "Mon: 1; Tue!: 3; Wed: 4; New Year’s Eve:; Shelf: 2"
  scenarios.run(main.main, autostart: false, () => {
    program = start_on_second_draft()
    shelve(program, "2")
    someone_adds_scene_9()
    expect press(program, reload + undo).contains(samples.undo_question)
    expect not press(program, "y").contains("BOAT") and file_outline() == mine

    shown = press(program, redo)
    expect shown.contains("BOAT")
      and not shown.contains(samples.undo_question)
      and file_outline() == "{mine} 9"
    expect press(program, undo).contains(samples.undo_question)
    expect press(program, "y" + undo).contains("Undone. Scene 2 is on Mon.")
    expect file_outline() == "Mon: 1 2; Tue!: 3; Wed: 4; New Year’s Eve:; Shelf:"
  })
}

test "other keys don't answer the question, and quitting keeps the loaded board" with scenarios {
  (last_key, exit_code) = each((quit, 0), (interrupt, 130))
  scenarios.run(main.main, autostart: false, () => {
    program = start_on_second_draft()
    someone_adds_scene_9()
    asked = press(program, reload + undo)
    expect asked.contains(samples.undo_question) and asked.contains("BOAT")
    for key in [enter, delete, "4", lock, open_editor, reload, redo, undo] {
      expect press(program, key) == asked
    }

    program.type_text(last_key)
    expect program.wait_for_exit(1s) == exit_code and file_outline() == with_scene_9
  })
}

test "an away day from the grid is saved, and so is its undo" with scenarios {
  (last_key, exit_code) = each((quit, 0), (interrupt, 130))
  scenarios.run(main.main, autostart: false, () => {
    program = start_on(samples.cast_week)
    expect press(program, cast_key + right.repeat(4) + " ").contains("WF!")
    expect file_text().contains("locked day Fri\naway 1\n4 ")
    expect not press(program, undo).contains("!") and not file_text().contains("away 1")

    program.type_text(redo + last_key)
    expect program.wait_for_exit(1s) == exit_code and file_text().contains("away 1")
  })
}

test "someone else's away day is loaded into the grid, and a yes undoes that" with scenarios {
  older = samples.second_help + "\n" + samples.cast_week.replace("away 2\n", "")
  scenarios.run(main.main, autostart: false, () => {
    program = start_on(older)
    _ = press(program, cast_key)
    write_file("week.board", older.replace("day Mon\n", "day Mon\naway 1\n"))
    expect press(program, reload).contains("Mara   SW!")

    asked = press(program, undo)
    expect asked.contains(samples.undo_question)
      and asked.contains("SW!")
      and press(program, " ") == asked
    expect press(program, "y").contains("Mara   SW ")
    expect not file_text().contains("\naway")
    expect file_text().lines().all(line => not line.trim().starts_with("#"))
  })
}

test "a swap is saved with each note below its owner, and --cast follows it" with scenarios {
  scenarios.run(main.main, autostart: false, () => {
    program = start_on(samples.rainy_week)
    expect press(program, up + enter + "wed" + enter).contains("Swapped Mon and Wed.")
    saved = file_text()
    expect saved.contains("day Mon\n# Crew call 07:00\n4 ")
      and saved.contains("day Wed\naway 2\n2 ")
    expect saved.contains("2 3/8\n       # Needs high tide\n1 ")

    _ = press(program, undo + right.repeat(3) + enter + "tue" + enter + quit)
    expect scenarios.run_command("--cast week.board").stdout.lines()[1..]
      == ["1,Mara,SW,,WF,,,2,0,1", "2,Elias,SW,,X,WF,,2,0,0"]
  })
}

const was_copied = "Your unsaved board was copied"

// It only stays open for a second, and `edit_text` types for its user.
fn editor(_program: Str) -> u8 {
  _ = tasks.sleep(1s)
  0
}

// Runs a scene that has that editor, and an empty $TMPDIR.
fn with_editor(scene: fn()) {
  settings = ["VISUAL=editor", "TMPDIR=/tmp/mine"]
  scenarios.run(main.main, autostart: false, settings: settings, other_programs: editor, () => {
    main_host().edit_disk(disk => disk.folders["/tmp/mine"] = true)
    scene()
  })
}

fn files_named(part: Str) -> List<Text> {
  main_host().edit_disk(disk => disk.files.keys().filter(name => name.contains(part)))
}

// Returns just after the editor has closed, before any save.
fn edit_text(program: HostProcess, change: fn(Str) -> List<u8>) {
  program.type_text(open_editor)
  _ = tasks.sleep(500ms)
  [draft] = files_named("draft.board") else panic("the editor isn't open")
  write_file(draft, change(text_in(draft)))
  _ = tasks.sleep(550ms)
}

// Puts the note at the end of Tuesday, which at first is below scene 2.
fn with_note(text: Str, note: Str) -> Text {
  text.replace("\n\nlocked day Thu", "\n       # {note}\n\nlocked day Thu")
}

// Returns the screen a second after the editor has closed.
fn add_note(program: HostProcess, note: Str) -> Text {
  edit_text(program, text => with_note(text, note).into_bytes())
  press(program, "")
}

fn my_board() -> Text {
  with_note(board_text.write(board_text.read(samples.cafe_week)), "Mine")
}

fn someone_adds_note(note: Str) { write_file("week.board", file_text() + "# {note}\n") }

fn copies() -> List<Text> { files_named("/stripboard-") }

fn quit_from(program: HostProcess) -> Int? {
  program.type_text(quit)
  program.wait_for_exit(5s)
}

test "Ctrl-R copies a board that couldn't be saved, and says so then and at the end"
    with scenarios {
  with_editor(() => {
    program = start_on(samples.cafe_week)
    someone_adds_note("Theirs")
    expect add_note(program, "Mine").contains("Not saved:")

    shown = press(program, reload)
    expect shown.contains(was_copied) and not shown.contains("Not saved:")
    expect copies().map(name => text_in(name)) == [my_board()]
    expect press(program, undo).contains(samples.undo_question)

    expect quit_from(program) == 0 and file_text() == samples.cafe_week + "# Theirs\n"
    expect copies().size == 1 and program.terminal_output().contains("copied to {copies()[0]}")
  })
}

test "Ctrl-R loads nothing if no copy can be kept" with scenarios {
  with_editor(() => {
    program = start_on(samples.cafe_week)
    someone_adds_note("Theirs")
    _ = add_note(program, "Mine")
    main_host().edit_disk(disk => _ = disk.folders.swap_remove("/tmp/mine"))

    shown = press(program, reload)
    expect shown.contains("No copy could be kept") and shown.contains("no such file or folder")
    expect shown.contains("PIER - DAY *") and shown.contains("Not saved:")

    expect quit_from(program) == 1 and file_text() == samples.cafe_week + "# Theirs\n"
    expect program.terminal_output().replace("\r", "").contains(my_board())
  })
}

test "Ctrl-R saves a move that's waiting, and with nothing unsaved makes no copy" with scenarios {
  with_editor(() => {
    program = start_on(samples.cafe_week)
    expect press(program, enter + "tue" + enter + reload).contains("Tue: 2 strips, 2 pg · Scene 1")
    expect file_outline() == "Mon:; Tue: 2 1; Thu!: 3; Fri: 4; Shelf:"
    expect press(program, undo).contains("Undone. Scene 1 is on Mon.")

    someone_adds_note("Theirs")
    shown = press(program, reload)
    expect shown.contains("The file is loaded.") and not shown.contains(was_copied)
    expect quit_from(program) == 0 and copies().is_empty()
  })
}

// A note that's followed at once by Ctrl-R is still waiting to be saved.
type Happening = my_note | my_note_and_reload | my_reload | their_note | denied(Bool)
type Happenings = List<Happening> where it.size <= 8

test "whatever is loaded, each note ends up in the file, or in a copy that's named" (
  happenings: Happenings,
) with scenarios {
  with_editor(() => {
    program = start_on(samples.cafe_week)
    var mine = List<Text>(), theirs = List<Text>()
    for at, happening in happenings {
      (note, copy_count) = ("Note {at}.", copies().size)
      if happening is :my_note | :my_note_and_reload {
        mine.push(note)
        edit_text(program, text => with_note(text, note).into_bytes())
      }

      match happening {
        :my_note => _ = press(program, "")
        :my_reload | :my_note_and_reload => {
          expect press(program, reload).contains(was_copied) == (copies().size > copy_count)
        }
        :their_note => {
          theirs.push(note)
          someone_adds_note(note)
        }
        :denied(is_denied) =>
          main_host().edit_disk(disk => disk.denied = if is_denied { ["week.board"] } else { [] })
      }
    }

    expect quit_from(program) is not none
    named = copies().filter(name => program.terminal_output().contains(name))
    expect named == copies() and theirs.all(note => file_text().contains(note))
    for note in mine {
      expect file_text().contains(note) or named.any(name => text_in(name).contains(note))
    }
  })
}

// Two programs have the board open. The colleague's locks Monday, and is stopped before that file
// operation of its save. The scene gets my program, and then theirs.
fn while_stalled(operation: Int, scene: concurrent fn(HostProcess, HostProcess)) {
  with_editor(() => {
    (mine, theirs) = (start_on(samples.cafe_week), start_on(samples.cafe_week))
    (_, was_stalled) = sim.pause_at_file_operation(
      operation,
      1m,
      () => {
        theirs.type_text(lock)
        _ = tasks.sleep(30s)
      },
      _ => {
        mine.signal(:cont)  // The pause stops every program.
        scene(mine, theirs)
        true
      },
    )
    expect was_stalled == true
  })
}

// Their new text is in the hidden file, and hasn't yet replaced the board's.
const mid_save = 9

test "a colleague's stalled save is reported, and my work gets its copy" with scenarios {
  signal = each(none, some(unix.SignalKind.term), some(unix.SignalKind.hup))
  while_stalled(mid_save, (mine, _) => {
    expect files_named(".saving~").size == 1
    expect add_note(mine, "Mine").contains("Not saved: someone else is saving")
    expect press(mine, down).contains("› ━━ Tue")

    if signal is some(kind) { mine.signal(kind) } else { mine.type_text(quit) }
    expect mine.wait_for_exit(2s) == Int(signal?.exit_code() else 1)
    expect copies().map(name => text_in(name)) == [my_board()] and file_text() == samples.cafe_week
  })
}

test "my work is saved, with no key pressed, once the stalled program is killed" with scenarios {
  while_stalled(mid_save, (mine, theirs) => {
    expect add_note(mine, "Mine").contains("Not saved:")
    theirs.signal(:kill)
    expect not press(mine, "").contains("Not saved:") and file_text() == my_board()
  })
}

type StallEnd = key(Text) | signal(unix.SignalKind) | they_get(unix.SignalKind)

test "wherever a colleague's save stops, my keys are answered and nobody's work is lost"
    with scenarios {
  run_as_written()  // The shorter tests above are rerun with damaged inputs.
  last_operation = 17
  operation = each(1..=last_operation)
  ending = each(
    StallEnd.key(interrupt),
    :key(reload),
    :signal(:term),
    :signal(:hup),
    :they_get(:kill),
    :they_get(:cont),
  )
  while_stalled(operation, (mine, theirs) => {
    was_theirs_saved = file_text().contains("locked day Mon")
    expect was_theirs_saved or operation < last_operation

    // The second edit opens the editor while a save is due.
    for note in ["First", "Second"] {
      expect add_note(mine, note).contains("Not saved:") != file_text().contains(note)
    }

    expect press(mine, down.repeat(50)).contains("› ━━ Shelf")
    match ending {
      :key(key) => mine.type_text(key)
      :signal(kind) => mine.signal(kind)
      :they_get(kind) => theirs.signal(kind)
    }

    _ = tasks.sleep(1s)
    expect quit_from(mine) is not none
    expect (copies() + ["week.board"]).any(name => text_in(name).contains("Second"))
    if was_theirs_saved or ending is :they_get(:cont) and quit_from(theirs) == 0 {
      expect file_text().contains("locked day Mon")
    }
  })
}

fn in_latin_1(text: Str) -> List<u8> { text.char_list().map(char => u8(Int(char))) }

test "an edit that's saved as Latin-1 is refused, and can be discarded" with scenarios {
  with_editor(() => {
    program = start_on(samples.cafe_week)
    edit_text(program, in_latin_1)
    shown = press(program, "")
    expect shown.contains("Line 6: ") and shown.contains("UTF-8") and shown.contains("cast 2 Zo�")

    discarded = press(program, discard + undo)
    expect discarded.contains("Mara, Zoë") and discarded.contains("nothing to undo")
    expect press(program, up).contains("café")
    expect quit_from(program) == 0 and file_text() == samples.cafe_week
  })
}

test "a file that has a � opens and saves, but an edit has to take it out" with scenarios {
  with_editor(() => {
    program = start_on(samples.cafe_week.replace("Zoë", "Zo�"))
    _ = press(program, enter + "tue" + enter)
    expect file_outline() == "Mon:; Tue: 2 1; Thu!: 3; Fri: 4; Shelf:"
    edit_text(program, text => copy text.bytes)
    expect press(program, "").contains("Nothing was changed.")

    expect add_note(program, "Mine").contains("Line 6: ") and not file_text().contains("Mine")
    edit_text(program, text => text.replace("Zo�", "Zoë").into_bytes())
    expect press(program, "").contains("The board is updated.")
    expect file_text().contains("cast 2 Zoë\n") and file_text().contains("# Mine\n")
  })
}
