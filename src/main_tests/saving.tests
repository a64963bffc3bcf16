// Each change reaches the board's file.
import tasks
import server/scenarios { main_host }
import ../keyboard {
  cast_key, delete, end, enter, escape, home, interrupt, lock, quit, redo, right, undo, up,
}
import ../samples
import ./rig {
  after_move, file_outline, file_text, move_first_strip, press, quit_from, run_scene, small_board,
  start_on,
}

with scenarios

test "every kind of change is saved, with its undo and its redo" {
  (keys, expected) = each(
    (lock, "Mon!: 1 2; Tue: 3; Shelf:"),
    (delete, "Mon: 2; Tue: 3; Shelf: 1"),
    (enter + "tue" + enter, after_move),
    (up + enter + "tue" + enter, "Mon: 3; Tue: 1 2; Shelf:"),
  )
  run_scene(() => {
    program = start_on(small_board)
    for (typed, outline) in [
      (keys, expected),
      (undo, "Mon: 1 2; Tue: 3; Shelf:"),
      (redo, expected),
    ] {
      _ = press(program, typed)
      expect file_outline() == outline
    }
  })
}

test "an away day from the grid is saved, and so is its undo" {
  (last_key, exit_code) = each((quit, 0), (interrupt, 130))
  run_scene(() => {
    program = start_on(samples.cast_week)
    expect press(program, cast_key + right.repeat(4) + " ").contains("WF!")
    expect file_text().contains("locked day Fri\naway 1\n4 ")
    expect not press(program, undo).contains("!") and not file_text().contains("away 1")

    program.type_text(redo + last_key)
    expect program.wait_for_exit(1s) == exit_code and file_text().contains("away 1")
  })
}

test "a swap is saved with each note below its owner, and --cast follows it" {
  run_scene(() => {
    program = start_on(samples.rainy_week)
    expect press(program, up + enter + "wed" + enter).contains("Swapped Mon and Wed.")
    saved = file_text()
    expect saved.contains("day Mon\n# Crew call 07:00\n4 ")
      and saved.contains("day Wed\naway 2\n2 ")
    expect saved.contains("2 3/8\n       # Needs high tide\n1 ")

    _ = press(program, undo + right.repeat(3) + enter + "tue" + enter + quit)
    expect scenarios.run_command("--cast week.board").stdout.lines()[1..]
      == ["1,Mara,SW,,WF,,,2,0,1", "2,Elias,SW,,X,WF,,2,0,0"]
  })
}

test "a key that can't do its job says why, and the file isn't touched" {
  run_scene(() => {
    program = start_on(samples.kitchen_week)
    expect press(program, enter + up).contains("The strip can't go any further that way.")
    expect press(program, escape + home + delete).contains("Select a strip to shelve.")
    expect press(program, end + up + enter).contains("Select a strip to pick up.")
    expect press(program, lock).contains("The shelf can't be locked.")
    expect press(program, redo).contains("There's nothing to redo.")
    expect press(program, undo).contains("There's nothing to undo.")
    expect quit_from(program) == 0 and file_text() == samples.kitchen_week
  })
}

test "a save that failed is tried again without another key" {
  run_scene(() => {
    program = start_on(small_board)
    room = main_host().edit_disk(disk => replace(edit disk.free_bytes, 0))
    expect press(program, move_first_strip).contains("Not saved")

    main_host().edit_disk(disk => disk.free_bytes = room)
    _ = tasks.sleep(3s)
    expect file_outline() == after_move and quit_from(program) == 0
  })
}
