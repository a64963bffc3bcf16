// --cast, which needs no terminal.
import server/scenarios { CommandResult, read_file, run_command, write_file }
import ../samples
import ./rig { run_scene }

with scenarios

test "--cast prints the grid as CSV, and leaves the file as it was" {
  run_scene(() => {
    write_file("week.board", samples.cast_week)
    expect run_command("--cast week.board") == CommandResult {
      stdout: """
        No,Name,Mon,Tue,"Wed, late",Thu,Fri,Work,Hold,Shelf
        1,Mara,SW,W,H,,WF,3,1,0
        2,Elias,SW,X,H,,WF,2,1,1
        3,Zoë,,,,,,0,0,1
        7,cast 7,,,SWF,,,1,0,0

        """,
    }

    expect read_file("week.board") == samples.cast_week
  })
}

test "--cast quotes only a field with a comma or a quote, and needs no days or cast" {
  (text, stdout) = each(
    ("", "No,Name,Work,Hold,Shelf\n"),
    ("cast 1 Mara", "No,Name,Work,Hold,Shelf\n1,Mara,0,0,0\n"),
    (
      "cast 1 Jo \"Red\" Lee\ncast 2 Lee, Jr.\nday 1; O'Hara's\naway 1\n1 | Hall | 1 | 1",
      "No,Name,1; O'Hara's,Work,Hold,Shelf\n1,\"Jo \"\"Red\"\" Lee\",SWF!,1,0,0\n"
        + "2,\"Lee, Jr.\",,0,0,0\n",
    ),
  )
  run_scene(() => {
    write_file("week.board", text)
    expect run_command("--cast week.board") == CommandResult { stdout }
  })
}

test "--cast says only that a board is missing or bad" {
  (name, reason) = each(("none.board", "no such file"), ("bad.board", "line 2: those who are away"))
  run_scene(() => {
    write_file("bad.board", "day Mon\naway Mara")
    ended = run_command("--cast {name}")
    expect ended.exit_code == 1 and ended.stdout == "" and ended.stderr.contains(reason)
    expect read_file("none.board") is none
  })
}
