// Boards for tests, in a short form such as "Mon: 1 2; Tue!: 3; Shelf: 4", where ! is a lock.
import idmap { Id }
import system { FakeDisk }
import ./board { Board, Day, Place, Scene }
import ./board_file
import ./board_text

// Each scene is as many eighths long as its number says.
pub fn text_of(outline: Str) -> Text {
  var text = ""
  for section in outline.split(';') {
    (name, numbers) = section.trim().cut(':')
    text.add(match name.strip_suffix("!") {
      some(locked) => "locked day {locked}\n"
      none => if name == "Shelf" { "shelf\n" } else { "day {name}\n" }
    })

    for number in (numbers else "").words() {
      eighths = number.to_int() else panic("a sample's scenes are numbers")
      text.add("{number} | INT. HALL | | {eighths / 8} {eighths % 8}/8\n")
    }
  }

  text
}

pub fn board_of(outline: Str) -> Board { board_text.read(text_of(outline)) }

// These days, whose names needn't fit in an outline, with scene 1 on the shelf.
pub fn board_with_days(names: [Text]) -> Board {
  board_text.read(names.map(name => "day {name}\n").join("") + text_of("Shelf: 1"))
}

pub fn outline_of(board: Board) -> Text {
  sections = board.sections().map(section => {
    lock = if section.place is :day(day) and board.days.at(day).is_locked { "!" } else { "" }
    numbers = section.strips.map(strip => " {board.scenes.at(strip).number}")
    "{board.name_of(section.place)}{lock}:{numbers.join("")}"
  })

  sections.join("; ")
}

pub fn strip_named(board: Board, number: Str) -> Id<Scene> {
  board.find_scene(number) else panic("there's no such scene")
}

pub fn day_named(board: Board, name: Str) -> Id<Day> {
  board.find_day(name) else panic("there's no such day")
}

pub fn place_named(board: Board, name: Str) -> Place {
  if name == "Shelf" { :shelf } else { :day(day_named(board, name)) }
}

// A disk with that board in week.board.
pub fn disk_with_board(outline: Str) -> FakeDisk {
  var disk = FakeDisk.new()
  disk.files["week.board"] = copy text_of(outline).bytes
  disk
}

pub fn saved_outline() -> Text { outline_of(board_file.open("week.board").1) }

// A board with cast, a note and names that were pasted from a script.
pub const second_draft = """
  # Second draft
  cast 1 Mara
  cast 2 O’Brien
  day Mon
  1 | INT. MARA’S KITCHEN - DAY | 1 | 1
  2 | EXT. PIER - DAY | 2 | 2/8
  locked day Tue
  3 | INT. BAR - NIGHT | 1 | 2
  day Wed
  4 | EXT. CLIFF - DAY | 1 | 3/8
  day New Year’s Eve
  shelf

  """

// Elias is away on Tuesday, Thursday is a day off, and cast 7 has no name.
pub const cast_week = """
  cast 1 Mara
  cast 2 Elias
  cast 3 Zoë
  day Mon
  1 | INT. KITCHEN - DAY | 1, 2 | 1
  day Tue
  away 2
  2 | EXT. PIER - DAY | 1 | 2/8
  day Wed, late
  3 | INT. BAR - NIGHT | 7 | 2
  day Thu
  locked day Fri
  4 | EXT. CLIFF - DAY | 1, 2 | 3/8
  shelf
  5 | EXT. BOAT - DAY | 2, 3 | 1

  """

// Elias is away on Wednesday, and there's one hold day.
pub const rainy_week = """
  cast 1 Mara
  cast 2 Elias
  day Mon
  # Crew call 07:00
  2 | EXT. PIER - DAY | 1, 2 | 2 3/8
  # Needs high tide
  1 | EXT. CLIFF - DAY | 1 | 7/8
  day Tue
  3 | INT. BAR - NIGHT | 2 | 1
  day Wed
  away 2
  4 | INT. KITCHEN - DAY | 1 | 4/8
  5 | INT. HALL - DAY | 1 | 1 1/8
  day Thu
  day Fri
  shelf
  6 | EXT. BOAT - DAY | 1 | 1

  """

// Thursday is locked, Zoë is away on Friday, and two lines aren't ASCII.
pub const cafe_week = """
  cast 1 Mara
  cast 2 Zoë
  day Mon
  # Crew call 07:00 at the café
  1 | INT. KITCHEN - DAY | 1, 2 | 1
  day Tue
  2 | EXT. PIER - DAY | 1 | 1
  locked day Thu
  3 | INT. BAR - NIGHT | 2 | 1
  day Fri
  away 2
  4 | EXT. CLIFF - DAY | 1 | 1

  """

// Files that were saved before characters had notes begin with this.
pub const first_help = """
  ;; Lines are:  cast NUMBER NAME,  day NAME,  locked day NAME,  shelf,
  ;;             SCENE | SET | CAST NUMBERS | PAGES    for a strip, and
  ;;             # NOTE    for a note on the day or strip above it.
  """

// Files that were saved before there were away days begin with this.
pub const second_help = """
  ;; Lines are:  cast NUMBER NAME,  day NAME,  locked day NAME,  shelf,
  ;;             SCENE | SET | CAST NUMBERS | PAGES    for a strip, and
  ;;             # NOTE    for a note on the character, day or strip above it.
  """

// What the program asks before it undoes a load.
pub const undo_question =
  "Undoing this saves your old board over the one that was loaded. Go on? (y/n)"

// Wednesday is locked, and Thursday is empty.
pub const week = """
  cast 1 Mara
  cast 2 Elias
  day Mon
  # Crew call 07:00
  1 | INT. KITCHEN - DAY | 1 | 2 3/8
  # Needs steam
  12 | EXT. PIER - NIGHT | 1, 2 | 7/8
  day Tue
  2 | INT. LAMP ROOM - NIGHT | 2 | 1
  locked day Wed
  3 | EXT. CLIFF - DAY | | 4/8
  day Thu
  shelf
  21 | INT. KITCHEN - NIGHT | 2, 9 | 1/8
  """

pub const week_outline = "Mon: 1 12; Tue: 2; Wed!: 3; Thu:; Shelf: 21"

// Two scenes are in the kitchen, and two days begin with T.
pub const kitchen_week = """
  cast 1 Mara
  cast 2 Elias
  day Mon
  1 | INT. KITCHEN - DAY | 1 | 1
  2 | EXT. PIER - DAY | 2 | 2/8
  day Tue
  3 | INT. KITCHEN - NIGHT | 1 | 3/8
  day Thu
  shelf
  4 | EXT. BOAT - DAY | 2 | 1

  """

// Days that are named as on a call sheet.
pub const call_sheet: List<Text> = [
  "Day 1 Mon 22 Mar",
  "Day 2 Tue 23 Mar",
  "Day 9 Thu 1 Apr",
  "Day 12 Tue 6 Apr",
  "Day 15 Fri 9 Apr",
  "Day 16 Mon 12 Apr",
  "Day 22 Tue 20 Apr",
]
