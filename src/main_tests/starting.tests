// What the program needs in order to start.
import server/scenarios { run_command, write_file }
import ./rig { file_text, press, quit_from, run_scene, small_board, start }

with scenarios

test "it says so if there's no terminal" {
  run_scene(() => {
    write_file("week.board", small_board)
    ended = run_command("week.board")
    expect ended.exit_code == 1 and ended.stderr.contains("can't use the terminal")
  })
}

test "a file that isn't a board is refused, and left alone" {
  run_scene(() => {
    write_file("week.board", "day Mon\nshopping list")
    ended = run_command("week.board")
    expect ended.exit_code == 1 and ended.stderr.contains("line 2: expected cast, day")
    expect file_text() == "day Mon\nshopping list"
  })
}

test "a file that doesn't exist starts as an empty board" {
  run_scene(() => {
    program = start()
    expect press(program, "").contains("Press ^E to write in days and scenes.")
    expect quit_from(program) == 0
  })
}
