// Each change reaches the board's file.
import server/scenarios
import ../keyboard { cast_key, enter, interrupt, quit, redo, right, undo, up }
import ../samples
import ./rig { file_text, press, run_scene, start_on }

with scenarios

test "an away day from the grid is saved, and so is its undo" {
  (last_key, exit_code) = each((quit, 0), (interrupt, 130))
  run_scene(() => {
    program = start_on(samples.cast_week)
    expect press(program, cast_key + right.repeat(4) + " ").contains("WF!")
    expect file_text().contains("locked day Fri\naway 1\n4 ")
    expect not press(program, undo).contains("!") and not file_text().contains("away 1")

    program.type_text(redo + last_key)
    expect program.wait_for_exit(1s) == exit_code and file_text().contains("away 1")
  })
}

test "a swap is saved with each note below its owner, and --cast follows it" {
  run_scene(() => {
    program = start_on(samples.rainy_week)
    expect press(program, up + enter + "wed" + enter).contains("Swapped Mon and Wed.")
    saved = file_text()
    expect saved.contains("day Mon\n# Crew call 07:00\n4 ")
      and saved.contains("day Wed\naway 2\n2 ")
    expect saved.contains("2 3/8\n       # Needs high tide\n1 ")

    _ = press(program, undo + right.repeat(3) + enter + "tue" + enter + quit)
    expect scenarios.run_command("--cast week.board").stdout.lines()[1..]
      == ["1,Mara,SW,,WF,,,2,0,1", "2,Elias,SW,,X,WF,,2,0,0"]
  })
}
