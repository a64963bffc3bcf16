// Ctrl-R, when someone else has changed the file, and undoing that.
import server/scenarios { HostProcess, main_host, read_file, remove_file, write_file }
import ../board_text
import ../keyboard {
  cast_key, delete, enter, escape, interrupt, lock, open_editor, quit, redo, reload, undo,
}
import ../samples
import ./rig {
  add_note, after_move, copies, edit_text, file_outline, file_text, move_first_strip, my_board,
  output_of, press, quit_from, run_scene, small_board, someone_adds_note, start_on, temp_files,
  temp_folder, text_in, with_note,
}

with scenarios

const with_scene_9 = "Mon: 1 2; Tue!: 3; Wed: 4; New Year’s Eve:; Shelf: 9"

fn shelve(program: HostProcess, number: Str) {
  _ = press(program, number + escape)
  _ = press(program, delete)
}

fn someone_adds_scene_9() {
  write_file("week.board", file_text() + "9 | EXT. BOAT - DAY | 1 | 1\n")
}

test "someone else's save is kept, and can be loaded and then undone" {
  theirs = "Mon: 3; Tue: 2 1; Shelf:"
  (last_keys, exit_code, expected) =
    each(("", 1, theirs), (reload, 0, theirs), (reload + undo + "y", 0, after_move))
  run_scene(() => {
    program = start_on(small_board)
    write_file("week.board", samples.text_of(theirs))
    expect press(program, move_first_strip).contains("Not saved: someone else has changed the file")

    program.type_text(last_keys + quit)
    expect program.wait_for_exit(1s) == exit_code and file_outline() == expected
  })
}

test "Ctrl-R keeps the board if the file is no longer one, and leaves that file alone" {
  run_scene(() => {
    program = start_on(small_board)
    write_file("week.board", "shopping list")
    _ = press(program, move_first_strip)
    expect press(program, reload).contains("Can't load the file: line 1")
    expect quit_from(program) == 1 and file_text() == "shopping list"
    expect output_of(program).contains(board_text.write(samples.board_of(after_move)))
  })
}

test "Ctrl-R keeps the board if the file has gone" {
  run_scene(() => {
    program = start_on(small_board)
    remove_file("week.board")
    shown = press(program, reload)
    expect shown.contains("Mon: 2 strips") and shown.contains("Can't load the file")
  })
}

test "Ctrl-R doesn't make a file that has gone, but the next change does" {
  run_scene(() => {
    program = start_on(samples.kitchen_week)
    remove_file("week.board")
    expect press(program, reload).contains("Can't load the file")
    expect read_file("week.board") is none

    _ = press(program, lock)
    expect file_text().contains("locked day Mon")
    expect file_outline() == "Mon!: 1 2; Tue: 3; Thu:; Shelf: 4"
    expect quit_from(program) == 0 and temp_files().is_empty()
  })
}

test "Ctrl-Z that's pressed too often stops at a load, and n leaves redo as it was" {
  run_scene(() => {
    program = start_on(samples.second_draft)
    someone_adds_scene_9()
    _ = press(program, reload)
    shelve(program, "4")
    shown = press(program, undo.repeat(5))
    expect file_outline() == with_scene_9
    expect shown.contains(samples.undo_question)
      and shown.contains("Wed: 1 strip, 3/8 pg · Scene 4")

    expect press(program, "n" + redo).contains("Redone. Scene 4 is on Shelf.")
    program.type_text(quit)
    expect program.wait_for_exit(1s) == 0
    expect file_outline() == "Mon: 1 2; Tue!: 3; Wed:; New Year’s Eve:; Shelf: 9 4"
  })
}

test "y undoes a load, which asks again after a redo" {
  mine = "Mon: 1; Tue!: 3; Wed: 4; New Year’s Eve:; Shelf: 2"
  run_scene(() => {
    program = start_on(samples.second_draft)
    shelve(program, "2")
    someone_adds_scene_9()
    expect press(program, reload + undo).contains(samples.undo_question)
    expect not press(program, "y").contains("BOAT") and file_outline() == mine

    shown = press(program, redo)
    expect shown.contains("BOAT")
      and not shown.contains(samples.undo_question)
      and file_outline() == "{mine} 9"
    expect press(program, undo).contains(samples.undo_question)
    expect press(program, "y" + undo).contains("Undone. Scene 2 is on Mon.")
    expect file_outline() == "Mon: 1 2; Tue!: 3; Wed: 4; New Year’s Eve:; Shelf:"
  })
}

test "other keys don't answer the question, and quitting keeps the loaded board" {
  (last_key, exit_code) = each((quit, 0), (interrupt, 130))
  run_scene(() => {
    program = start_on(samples.second_draft)
    someone_adds_scene_9()
    asked = press(program, reload + undo)
    expect asked.contains(samples.undo_question) and asked.contains("BOAT")
    for key in [enter, delete, "4", lock, open_editor, reload, redo, undo] {
      expect press(program, key) == asked
    }

    program.type_text(last_key)
    expect program.wait_for_exit(1s) == exit_code and file_outline() == with_scene_9
  })
}

test "someone else's away day is loaded into the grid, and a yes undoes that" {
  older = samples.second_help + "\n" + samples.cast_week.replace("away 2\n", "")
  run_scene(() => {
    program = start_on(older)
    _ = press(program, cast_key)
    write_file("week.board", older.replace("day Mon\n", "day Mon\naway 1\n"))
    expect press(program, reload).contains("Mara   SW!")

    asked = press(program, undo)
    expect asked.contains(samples.undo_question)
      and asked.contains("SW!")
      and press(program, " ") == asked
    expect press(program, "y").contains("Mara   SW ")
    expect not file_text().contains("\naway")
    expect file_text().lines().all(line => not line.trim().starts_with("#"))
  })
}

const was_copied = "Your unsaved board was copied"

test "Ctrl-R copies a board that couldn't be saved, and says so then and at the end" {
  run_scene(() => {
    program = start_on(samples.cafe_week)
    someone_adds_note("Theirs")
    expect add_note(program, "Mine").contains("Not saved:")

    shown = press(program, reload)
    expect shown.contains(was_copied) and not shown.contains("Not saved:")
    expect copies().map(name => text_in(name)) == [my_board()]
    expect press(program, undo).contains(samples.undo_question)

    expect quit_from(program) == 0 and file_text() == samples.cafe_week + "# Theirs\n"
    expect copies().size == 1 and output_of(program).contains("copied to {copies()[0]}")
  })
}

test "Ctrl-R loads nothing if no copy can be kept" {
  run_scene(() => {
    program = start_on(samples.cafe_week)
    someone_adds_note("Theirs")
    _ = add_note(program, "Mine")
    main_host().edit_disk(disk => _ = disk.folders.swap_remove(temp_folder))

    shown = press(program, reload)
    expect shown.contains("No copy could be kept") and shown.contains("no such file or folder")
    expect shown.contains("PIER - DAY *") and shown.contains("Not saved:")

    expect quit_from(program) == 1 and file_text() == samples.cafe_week + "# Theirs\n"
    expect output_of(program).contains(my_board())
  })
}

test "Ctrl-R saves a move that's waiting, and with nothing unsaved makes no copy" {
  run_scene(() => {
    program = start_on(samples.cafe_week)
    expect press(program, enter + "tue" + enter + reload).contains("Tue: 2 strips, 2 pg · Scene 1")
    expect file_outline() == "Mon:; Tue: 2 1; Thu!: 3; Fri: 4; Shelf:"
    expect press(program, undo).contains("Undone. Scene 1 is on Mon.")

    someone_adds_note("Theirs")
    shown = press(program, reload)
    expect shown.contains("The file is loaded.") and not shown.contains(was_copied)
    expect quit_from(program) == 0 and copies().is_empty()
  })
}

// A note that's followed at once by Ctrl-R is still waiting to be saved.
type Happening = my_note | my_note_and_reload | my_reload | their_note | denied(Bool)
type Happenings = List<Happening> where it.size <= 8

test "whatever is loaded, each note ends up in the file, or in a copy that's named" (
  happenings: Happenings,
) {
  run_scene(() => {
    program = start_on(samples.cafe_week)
    var mine = List<Text>(), theirs = List<Text>()
    for at, happening in happenings {
      (note, copy_count) = ("Note {at}.", copies().size)
      if happening is :my_note | :my_note_and_reload {
        mine.push(note)
        edit_text(program, text => with_note(text, note).into_bytes())
      }

      match happening {
        :my_note => _ = press(program, "")
        :my_reload | :my_note_and_reload => {
          shown = press(program, reload)
          expect not shown.contains("The board is updated.")
          expect shown.contains(was_copied) == (copies().size > copy_count)
        }
        :their_note => {
          theirs.push(note)
          someone_adds_note(note)
        }
        :denied(is_denied) =>
          main_host().edit_disk(disk => disk.denied = if is_denied { ["week.board"] } else { [] })
      }
    }

    expect quit_from(program) is not none
    named = copies().filter(name => output_of(program).contains(name))
    expect named == copies() and theirs.all(note => file_text().contains(note))
    for note in mine {
      expect file_text().contains(note) or named.any(name => text_in(name).contains(note))
    }
  })
}
