// The Day Out of Days on the screen.
import ../board { Board }
import ../board_text
import ../grid_model
import ../keyboard {
  cast_key, delete, discard, down, enter, escape, left, lock, open_editor, pasted, redo, right, tab,
  undo, up,
}
import ../samples { board_of }
import ./actions { Changes, perform, settle }
import ./rig { Screen, SetLetters, cast_screen, column_of, notes_line }

fn is_grid(shown: Str) -> Bool { shown.contains("Work  Hold Shelf") }

// Reads each row off the screen, as its number, cells and totals. A cell is found below the first
// word of its heading, so it has to be in the right column.
fn rows_on(shown: Str) -> List<List<Text>> {
  lines = shown.lines().map(line => line.char_list())
  top = lines[0]
  starts = List
    .filled_by(top.size, at => at)
    .filter(at => at > 0 and top[at] != ' ' and top[at - 1] == ' ')
  days = starts[..starts.size - 3]
  var rows = List<List<Text>>()
  for line in lines[1..] {
    if line.first() == '─' { break }
    if line.first_items(4).all(char => not char.is_digit()) { continue }
    words = words_in(line[2..])
    cells = days.map(at => words_in(line[at..at + 4]).join(""))
    rows.push([words[0]] + cells + words.last_items(3))
  }

  rows
}

fn words_in(chars: [Char]) -> List<Text> {
  chars.map(char => "{char}").join("").words().map(word => "{word}")
}

fn row_on(shown: Str, at: Size) -> Text { rows_on(shown)[at].join(",") }

test "Ctrl-O shows the Day Out of Days, and it or Esc goes back to the same board" {
  var screen = cast_screen()
  before = screen.press("")
  expect before.contains("^O cast") and before.contains("^Q quit")

  lines = screen.press(cast_key + down + right.repeat(4)).lines()
  expect lines[..6] == [
    "            Mon  Tue  Wed, Thu  Fri    Work  Hold Shelf",
    "                      late",
    "   1 Mara   SW   W    H         WF        3     1     0",
    "›  2 Elias  SW   X    H         WF        2     1     1",
    "   3 Zoë                                  0     0     1",
    "   7 cast 7           SWF                 1     0     0",
  ]
  expect lines[19..22] == ["Fri", "Elias: scene 4", "2 hold days in all"]
  expect screen.press(left + left).contains("\nWed, late\nElias: no scenes\n")
  expect screen.press(each(cast_key, escape)) == before
}

test "the grid follows a move, and its undo" {
  (keys, at, row) = each(
    ("5" + enter + "tue" + enter, 1, "2,SW,W!,H,,WF,3,1,0"),
    ("5" + enter + "tue" + enter, 2, "3,,SWF,,,,1,0,0"),
    ("5" + enter + "thu" + enter, 0, "1,SW,W,H,H,WF,3,2,0"),
    ("3" + escape + delete, 3, "7,,,,,,0,0,1"),
  )
  var screen = cast_screen()
  expect row_on(screen.press(keys + cast_key), at) == row
  expect rows_on(screen.press(undo)) == rows_on(cast_screen_in_grid())
  expect row_on(screen.press(redo), at) == row
}

fn cast_screen_in_grid() -> Text {
  var screen = cast_screen()
  screen.press(cast_key)
}

test "the grid opens at the cursor's day, and lists the character's scenes on it" {
  var screen = cast_screen()
  shown = screen.press("1" + enter + right + cast_key)
  expect shown.contains("\nTue\nMara: scenes 2, 1\n")
}

test "Ctrl-O puts down a strip and ends a search" {
  var screen = cast_screen()
  expect is_grid(screen.press(each("pier", enter, enter + "tue") + cast_key))
  expect screen.press(escape).contains("Type to find") and screen.app.history.revision == 0
}

test "Ctrl-O does nothing while a question or a refused edit waits, which the grid stays behind" {
  (starts_in_grid, is_question) = (each(false, true), each(false, true))
  var screen = cast_screen()
  if starts_in_grid { _ = screen.press(cast_key) }
  waiting = if is_question {
    screen.app.load(board_of("Mon: 1"))
    screen.press(undo)
  } else {
    screen.edit_text(open_editor, "away 2", "away Elias")
  }

  expect screen.press(cast_key) == waiting
  shown = screen.press(if is_question { escape } else { discard })
  expect screen.app.mode is :browsing and is_grid(shown) == starts_in_grid
}

test "an edit from the grid keeps the same character and day selected" {
  (from, to, selected) = each(
    ("day Mon", "cast 0 Dog\nday Sun\nday Mon", "\nTue\nElias: no scenes"),
    ("day Tue", "day Tues", "\nTues\nElias: no scenes"),
  )
  var screen = cast_screen()
  _ = screen.press(cast_key + down + right)
  expect screen.edit_text(open_editor, from, to).contains(selected)
}

// 40 characters and 30 days, named as on a call sheet.
fn season() -> Text {
  var text = ""
  for number in 1..=40 {
    text.add("cast {number} Villager with the lantern {number}\n")
  }

  for day in 0..30 {
    weekday = ["Mon", "Tue", "Wed", "Thu", "Fri", "Sat", "Sun"][day % 7]
    date = if day < 10 { "{day + 22} Mar" } else { "{day - 9} Apr" }
    text.add("day Day {day + 1} {weekday} {date}\n{day + 1} | Hall | {day + 1}, {day + 11} | 1\n")
  }

  text
}

test "a long grid scrolls, with its headings, names and totals in view" {
  var screen = Screen.new(board_text.read(season()))
  first = screen.press(cast_key + up + left).lines()
  expect first[1].words().list() == ["1", "2", "3", "4", "5", "6", "7"]
  expect first.has("Day 1 Mon 22 Mar") and first.has("Villager with the lantern 1: scene 1")

  shown = screen.press(down.repeat(39) + right.repeat(29))
  expect screen.press(down + right) == shown
  lines = shown.lines()
  expect is_grid(shown) and lines[1].words().list() == ["24", "25", "26", "27", "28", "29", "30"]
  expect lines.has("Day 30 Tue 20 Apr") and lines.has("Villager with the lantern 40: scene 30")
  expect lines[16]
    == "› 40 Villager with the l…                               SWF       1     0     0"
  expect lines[17] == "  ↑ 28 above  ↓ 0 below  ← 23 earlier  → 0 later"
}

test "seven days show at 80 columns, however long the names are" (letters: SetLetters) {
  long = each("x", "東", " y").repeat(letters)
  days = List.filled_by(9, at => "day D{at}{long}\n{at} | Hall | 1 | 1\n").join("")
  var screen = Screen.new(board_text.read("cast 1 Mara{long}\n{days}"))
  lines = screen.press(cast_key).lines()
  expect lines[0].count("D") >= 7 and is_grid(lines[0])
  expect lines.any(line => line.starts_with("›  1 Mara") and line.ends_with("9     0     0"))
}

test "the grid can be drawn at any size, even with no days or no cast" {
  size = (each(0, 1, 9, 40, 80), each(0, 1, 4, 7, 50))
  text = each("", "cast 1 Mara", "day Mon\nday Tue", samples.cast_week)
  var screen = Screen.new(board_text.read(text), size)
  expect screen.press(cast_key + down + right + up + left).lines().size <= size.1
}

test "Space makes a character away on a locked day, which stays locked" {
  var screen = cast_screen()
  var shown = screen.press(cast_key + right.repeat(4) + " ")
  expect row_on(shown, 0) == "1,SW,W,H,,WF!,3,1,0" and shown.contains("Mara is away on Fri.")

  shown = screen.press(escape + "4" + escape)
  expect shown.contains("EXT. CLIFF - DAY !") and notes_line(shown) == "Away: Mara."
  expect screen.press(delete).contains("Fri is locked")
  shown = screen.press(cast_key + down + left + undo)
  expect row_on(shown, 0) == "1,SW,W,H,,WF,3,1,0" and shown.contains("\nFri\nMara: scene 4")
  expect shown.contains("Undone. Mara is free on Fri.")

  shown = screen.press(escape + redo)
  expect shown.contains("› ━━ Fri ! ━━") and shown.contains("Redone. Mara is away on Fri.")
}

test "Space frees a character, and the board's keys do nothing in the grid" {
  var screen = cast_screen()
  before = screen.press(cast_key + down + right)
  for key in [delete, lock, "4", enter, discard, tab, pasted(" ")] {
    expect screen.press(key) == before and screen.app.history.revision == 0
  }

  shown = screen.press(" ")
  expect row_on(shown, 1) == "2,SW,H,H,,WF,2,2,1" and shown.contains("3 hold days in all")
  expect not screen.app.text_to_edit().contains("\naway")
}

test "Space changes nothing in a grid with no cells" {
  var screen = Screen.new(board_text.read(each("", "cast 1 Mara", "day Mon")))
  expect screen.press(cast_key + " ").contains("Press ^E") and screen.app.history.revision == 0
}

test "a number that's only away loses its row when it's freed, until that's undone" {
  var screen = Screen.new(board_text.read("cast 1 Mara\nday Mon\naway 9"))
  shown = screen.press(cast_key + down + " ")
  expect rows_on(shown).size == 1 and shown.contains("cast 9 is free on Mon.")
  expect screen.press(undo).contains("›  9 cast 9 X")
}

// The rows of the board's screen and of its list of days that have a !, by their first words.
fn marked_on(shown: Str) -> (List<Text>, List<Text>) {
  marked = [0, 1].map(
    column => column_of(shown, column)
      .filter(line => line.contains("!"))
      .map(line => "{line.trim_prefix("━━ ").cut(' ').0}")
  )
  (marked[0], marked[1])
}

// Works out the same from the board itself.
fn marked_in(board: Board) -> (List<Text>, List<Text>) {
  var rows = List<Text>(), days = List<Text>()
  for id in board.days.by_id.ids() {
    day = board.days.at(id)
    strips = board.order.filter(strip => board.place_of(strip) == :day(id))
    clashing = strips
      .map(strip => board.scenes.at(strip))
      .filter(scene => scene.cast.any(number => day.away.numbers.has(number)))
    if clashing.is_empty() { continue }
    days.push(day.name.cut(' ').0)
    rows.push(day.name.cut(' ').0)
    rows.append(clashing.map(scene => scene.number))
  }

  (rows, days)
}

test "the grid, its totals and every ! follow each change, undo, redo and load" (changes: Changes) {
  boards = List.filled_by(4, at => samples.cast_week.replace("day Thu\n", "away {at}, 7\n"))
  var screen = cast_screen()
  first = screen.app.text_to_edit()
  _ = screen.press(cast_key)
  for change in changes {
    outline = screen.outline()
    _ = perform(edit screen, change, boards)
    shown = settle(edit screen)
    if change is :toggle_away(_, _) | :amend(_) { expect screen.outline() == outline }

    saved = board_text.read(screen.app.text_to_edit())
    expect rows_on(shown) == grid_model.rows_of(saved)
    expect shown.contains("\n{grid_model.hold_days_of(saved)} hold day")
    expect marked_on(screen.press(cast_key)) == marked_in(saved)
    _ = screen.press(cast_key)
  }

  for _ in changes {
    _ = screen.press(undo)
    _ = settle(edit screen)
  }

  expect screen.app.text_to_edit() == first
}
