// Away days, the clashes that they cause, and the hold days that a move announces.
import ../board_text
import ../grid_model
import ../keyboard { delete, down, enter, escape, left, open_editor, right, undo, up }
import ../samples
import ./actions { Gesture, SceneNumber }
import ./rig { Columns, Screen, SetLetters, cast_screen, column_of, notes_line }

test "an edit with a bad away line is refused, with that line's number" {
  (from, to) = each(
    ("day Mon\n", "day Mon\naway\n"),
    ("day Mon\n", "day Mon\naway Mara\n"),
    ("\nshelf\n", "\nshelf\naway 1\n"),
    ("day Mon\n", "away 1\nday Mon\n"),
  )
  var screen = cast_screen()
  shown = screen.edit_text(open_editor, from, to)
  lines = screen.app.text_to_edit().lines()
  at = lines.find_where(line => line.starts_with("away") and line != "away 2")
    else panic("it's kept")
  expect shown.contains("Line {at + 1}: ") and screen.app.history.revision == 0
}

test "an edit may say who's away on a locked day, even someone who works then" {
  var screen = cast_screen()
  expect screen.edit_text(open_editor, "day Fri\n", "day Fri\naway 1\n").contains("is updated.")
  expect screen.app.text_to_edit().contains("locked day Fri\naway 1\n4 ")
}

test "an away line and its note may be written below a strip" {
  var screen = cast_screen()
  _ = screen.edit_text(open_editor, "day Tue\n", "day Tues\n")
  shown = screen.edit_text(open_editor, "2/8\n", "2/8\naway 3, 2\n# At a wedding\n")
  expect screen.app.text_to_edit().contains("day Tues\naway 2, 3\n# At a wedding\n2 ")
  expect not shown.contains("*") and not shown.contains("!")
  expect notes_line(screen.press(right)) == "Away: Elias, Zoë. At a wedding"
}

test "sending a strip to a day when its cast is away warns, and marks the strip and the day" {
  var screen = cast_screen()
  expect not screen.press("").contains("!")
  expect screen.press("5" + enter + "tue").contains("Send to: tue_  1 of 1  → Tue  Away: Elias.")

  shown = screen.press(enter)
  expect screen.outline() == "Mon: 1; Tue: 2 5; Wed, late: 3; Thu:; Fri!: 4; Shelf:"
  expect shown.contains("EXT. BOAT - DAY !") and shown.contains("━━ Tue ! ━━")
  expect column_of(shown, 1).has("Tue ! 1 2/8") and shown.count("!") == 3
  expect notes_line(shown) == "Away: Elias." and notes_line(screen.press(up)) == ""
  expect not screen.press(undo).contains("!")
}

test "the prompt warns only of a clash on the day that it shows" {
  (number, typed) = each(("5", "mon"), ("5", "sh"), ("5", "zzz"), ("3", "tue"), ("5", "t" + down))
  var screen = cast_screen()
  expect not screen.press(number + enter + typed).contains("Away")
}

test "a strip names its own cast who are away, in number order, before its notes" {
  text =
    "cast 1 Mara\ncast 2 Elias\nday Mon\naway 1, 2, 3, 10\n1 | Hall | 10, 2, 4, 1, 2 | 1\n# Rain"
  var screen = Screen.new(board_text.read(text))
  shown = screen.press("")
  expect shown.contains("Hall ! *") and notes_line(shown) == "Away: Mara, Elias, cast 10. Rain"
  expect notes_line(screen.press(up)) == "Away: Mara, Elias, cast 3, cast 10."
}

test "a clash is marked, however long the names are" (columns: Columns, letters: SetLetters) {
  long = each("x", "東").repeat(letters)
  board = board_text.read("locked day Mon {long}\naway 1\n7 | {long} | 1 | 12 3/8\n# Needs rain")
  var screen = Screen.new(board, (columns, 24))
  rows = screen.press("").lines()
  expect rows[0].count("!") == (if columns >= 72 { 2 } else { 1 }) and rows[1].contains("! *")
}

test "everyone who's away is named, even if that takes more than a line" {
  cast = List.filled_by(20, at => "{at + 1}").join(", ")
  day = "Day 16 Mon 12 Apr, second unit at the harbor"
  var screen = Screen.new(board_text.read("day {day}\naway {cast}\nshelf\n1 | Hall | {cast} | 1"))
  warned = screen.press(enter + "day")
  expect warned.contains("→ {day}") and warned.contains("Away: cast 1,") and warned.contains("20.")
  expect screen.press(escape + escape + up + up).contains("cast 20.")
}

test "a move says how it changed the hold days, if it did" {
  var screen = cast_screen()
  expect not screen.press("5" + enter + "tue" + enter).contains("Hold")
  shown = screen.press(undo + "5" + enter + "thu" + enter)
  expect shown.contains("Scene 5 is now on Thu. Hold days: 2 → 3.")
  expect screen.press(undo + "3" + escape + delete).contains("on Shelf. Hold days: 2 → 0.")
}

test "an arrow says how it changed the hold days, and a move that's refused doesn't" {
  var screen = cast_screen()
  expect screen.press("3" + enter + left).contains("\nHold days: 2 → 0.")
  expect screen.press(up).contains("Type a day's name")
  expect screen.press(right).contains("\nHold days: 0 → 2.")
  expect not screen.press(right + right).contains("Hold")
}

test "a day's long name doesn't hide the change in hold days" {
  day = "Thu 25 Mar, second unit at the harbor and then the cliff"
  var screen = Screen.new(board_text.read(samples.cast_week.replace("Thu", day)))
  shown = screen.press("5" + enter + "thu" + enter)
  expect shown.words().list().join(" ").contains("Hold days: 2 → 3.")
}

test "whatever is moved, the hold days that are announced are a plain model's" (
  moves: List<(SceneNumber, Gesture)>,
) {
  var screen = cast_screen()
  for (number, gesture) in moves.first_items(20) {
    before = grid_model.hold_days_of(screen.app.board())
    shown = screen.press("{escape}{escape}{number}{gesture.keys}")
    after = grid_model.hold_days_of(screen.app.board())
    expect shown.contains("Hold days") == (before != after)
    expect before == after or shown.contains("Hold days: {before} → {after}.")
  }
}
