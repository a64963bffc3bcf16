// However the program ends, the user's work is saved, or else copied and printed.
import unix
import server/scenarios { main_host, write_file }
import ../board_text
import ../keyboard { delete, interrupt, lock, quit, reload }
import ../main
import ../samples
import ./rig {
  after_move, copies, edit_text, file_outline, is_on_disk, move_first_strip, output_of, press,
  quit_from, run_scene, small_board, someone_adds_note, start_on, temp_folder, text_in,
}

with scenarios

test "Ctrl-C isn't a success, but the last move is saved" {
  run_scene(() => {
    program = start_on(small_board)
    program.type_text(move_first_strip + interrupt)
    expect program.wait_for_exit(1s) == 130 and file_outline() == after_move
  })
}

test "a board that can't be saved is printed at the end" {
  run_scene(() => {
    program = start_on(small_board)
    main_host().edit_disk(disk => disk.free_bytes = 0)
    expect press(program, move_first_strip).contains("Not saved") and quit_from(program) == 1
    expect output_of(program).contains(board_text.write(samples.board_of(after_move)))
    expect program.stderr().contains("No copy could be kept") and not program.stderr().contains("|")
  })
}

test "an edit that's still waiting to be mended is printed at the end" {
  run_scene(() => {
    program = start_on(small_board)
    edit_text(program, _ => copy "an hour of notes".bytes)
    expect quit_from(program) == 1 and output_of(program).contains("an hour of notes\n")
    expect program.stderr().contains("A copy is in {temp_folder}/stripboard-")
    expect not program.stderr().contains("an hour of notes")
  })
}

fn copy_with(text: Str) -> Text {
  copies().first_where(name => text_in(name).contains(text)) else panic("no copy has it")
}

test "the unsaved board, a refused edit and an earlier copy are each named at the end, in order" {
  run_scene(() => {
    program = start_on(samples.kitchen_week)
    someone_adds_note("Theirs")
    _ = press(program, lock)
    expect press(program, reload).contains("Your unsaved board was copied")
    first_copy = copy_with("locked day Mon")

    someone_adds_note("More")
    _ = press(program, delete)
    edit_text(program, text => "{text}shopping list\n".into_bytes())
    expect press(program, "").contains("Your edit isn't on the board yet")
    expect quit_from(program) == 1 and copies().size == 3

    edit_copy = copy_with("shopping list")
    board_copy = copies().filter(name => name != first_copy and name != edit_copy)[0]
    mine = text_in(board_copy)
    expect samples.outline_of(board_text.read(mine)) == "Mon: 2; Tue: 3; Thu:; Shelf: 4 1"

    is_kept = "The text is printed above. A copy is in"
    printed: List<Text> = [
      mine,
      "stripboard: Not saved: someone else has changed the file (^R loads it). "
        + "{is_kept} {board_copy}",
      "{mine}shopping list\n",
      "stripboard: your last edit wasn't accepted. {is_kept} {edit_copy}",
      "stripboard: Your unsaved board was copied to {first_copy}\n",
    ]
    expect output_of(program).ends_with(printed.join("\n"))
  })
}

test "a board that can't be saved outlives a terminal that's closed" {
  run_scene(() => {
    program = start_on(small_board)
    write_file("week.board", samples.text_of("Mon: 3; Tue: 2 1"))
    _ = press(program, move_first_strip)
    program.signal(:hup)
    expect program.wait_for_exit(5s) is not none
    expect is_on_disk(board_text.write(samples.board_of(after_move)))
  })
}

type Exit = key(Text) | signal(unix.SignalKind) | end_of_input
type Obstacle = nothing | another_save | read_only_file

test "however the program ends, every move and every edit is left in a file" {
  run_as_written()  // The shorter tests are rerun with damaged inputs.
  obstacle = each(Obstacle.all)
  edited = each("day Mon\n# Check the tide\n", "day Mon\nCheck the tide\n")
  exit = each(
    Exit.key(quit),
    :key(interrupt),
    :signal(:hup),
    :signal(:term),
    :signal(:int),
    :signal(:quit),
    :end_of_input,
  )
  run_scene(() => {
    program = start_on(small_board)
    match obstacle {
      :nothing => {}
      :another_save => write_file("week.board", samples.text_of("Mon: 3; Tue: 2 1"))
      :read_only_file => main_host().edit_disk(disk => disk.denied.push("week.board"))
    }

    _ = press(program, move_first_strip)
    edit_text(program, _ => copy edited.bytes)
    _ = press(program, "")
    match exit {
      :key(key) => program.type_text(key)
      :signal(kind) => program.signal(kind)
      :end_of_input => program.close_input()
    }

    // An edit that was accepted has taken the place of the move.
    expect program.wait_for_exit(5s) is not none and is_on_disk(edited)
    expect edited.contains("#") or is_on_disk(board_text.write(samples.board_of(after_move)))
  })
}

test "without $TMPDIR, the copy is kept in /tmp" {
  scenarios.run(main.main, autostart: false, () => {
    program = start_on(small_board)
    write_file("week.board", "# Theirs")
    _ = press(program, move_first_strip)
    expect quit_from(program) == 1 and program.stderr().contains("A copy is in /tmp/stripboard-")
  })
}
