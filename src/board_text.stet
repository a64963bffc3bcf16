// A board as text, which is how it's saved and how it's shown in the user's editor.
import idmap { Id }
import system
import unicode
import ./board { Board, Character, Day, Place, Scene }
import ./pages { Eighths }

const blank = ascii_set(" \t")

// These lines are skipped, and written anew. Any other line with their mark is the user's note.
const help = """
  ;; Lines are:  cast NUMBER NAME,  day NAME,  locked day NAME,  shelf,
  ;;             away CAST NUMBERS    for those who cannot work on that day,
  ;;             SCENE | SET | CAST NUMBERS | PAGES    for a strip, and
  ;;             # NOTE    for a note on the character, day or strip above it.
  """

// Saved files still have these, so a line that's changed in `help` has to be added here.
const retired_help = ";;             # NOTE    for a note on the day or strip above it."

const help_words: List<List<Text>> =
  "{help}\n{retired_help}".lines().map(line => split_at_spaces(line))

pub table Problem      | message: Str {
  unknown_line         | "expected cast, day, locked day, away, shelf, a strip or a # note"
  bad_strip            | "a strip is written as SCENE | SET | CAST NUMBERS | PAGES"
  no_scene_number      | "the strip has no scene number"
  bad_cast_numbers     | "cast numbers are written as 1, 2, 5"
  bad_length           | "a length is written as 2, 3/8 or 2 3/8"
  too_many_pages       | "the board has more pages than can be counted"
  bad_character        | "a character is written as cast NUMBER NAME"
  bad_away             | "those who are away are written as away 1, 2, 5"
  away_outside_day     | "an away line belongs among a day's lines"
  day_named_shelf      | "a day can't be named Shelf"
  repeated_scene       | "that scene is already on the board"
  repeated_day         | "another day has that name"
  repeated_cast_number | "another character has that cast number"
  unreadable           | "a character couldn't be read, so save as UTF-8 and retype each �"
}

pub data BadLine { number: Size, problem: Problem }

pub BadLine is Shown {
  fn text(self) -> LogLine { "line {@number}: {system.unquoted_line(@problem.message)}" }
}

pub fn write(board: Board) -> Text {
  var out = "{help}\n"
  write_notes(edit out, board.notes, "")
  for number, character in board.characters {
    out.add("cast {number} {character.name}\n")
    write_notes(edit out, character.notes, "")
  }

  for section in board.sections() {
    match section.place {
      :day(id) => {
        day = board.days.at(id)
        out.add(if day.is_locked { "\nlocked day {day.name}\n" } else { "\nday {day.name}\n" })
        write_away(edit out, day.away.numbers)
        write_notes(edit out, day.notes, "")
      }
      :shelf => {
        out.add("\nshelf\n")
        write_notes(edit out, board.shelf_notes, "")
      }
    }

    for strip in section.strips { write_strip(edit out, board.scenes.at(strip)) }
  }

  out
}

fn write_away(edit out: Text, numbers: [Int]) {
  if not numbers.is_empty() {
    out.add("away {numbers.map(number => "{number}").join(", ")}\n")
  }
}

// The columns have fixed widths, so that one long set doesn't change every line of the file.
fn write_strip(edit out: Text, scene: Scene) {
  cast = scene.cast_text(", ")
  out.add("{scene.number.pad_end(4)} | {scene.set.pad_end(36)} | {cast.pad_end(10)}")
  out.add(" | {pages.text(scene.length)}\n")
  write_notes(edit out, scene.notes, "       ")
}

fn write_notes(edit out: Text, notes: [Text], indent: Str) {
  for note in notes {
    out.add(if note.is_empty() { "{indent}#\n" } else { "{indent}# {note}\n" })
  }
}

// What a note on the next line would be about.
type Subject = whole_board | character(Int) | place(Place) | strip(Id<Scene>)

type Reader {
  board: Board = Board.new(),
  // Strips that come before any heading go on the shelf.
  place: Place = :shelf,
  subject: Subject = :whole_board,
  total: Eighths = 0,
}

// What an editor didn't save as UTF-8 comes back as U+FFFD. `read` allows that character, since a
// file may already have one.
pub fn first_unreadable_line(text: Str) -> BadLine? {
  claim (result is not none) == text.contains("\u{fffd}")

  at = try text.find_bytes("\u{fffd}")
  BadLine { number: text[..at].count("\n") + 1, problem: :unreadable }
}

// Fails with the first BadLine.
pub fn read(text: Str) -> Board {
  var reader = Reader {}
  for index, line in text.trim_prefix("\u{feff}").lines() {
    reader.read_line(unicode.trim(line)) catch problem {
      fail BadLine { number: index + 1, problem }
    }
  }

  take reader.board
}

fn Reader.read_line(edit self, line: Str) {
  if line.is_empty() or is_help(line) { return }
  if (line.strip_prefix("#") else line.strip_prefix(";;")) is some(note) {
    return @add_note(note.trim_prefix(" "))
  }

  if line.has('|') { return @add_strip(read_scene(line)) }

  (keyword, rest) = first_word(line)
  match keyword.lower_ascii() {
    "cast" => @add_character(rest)
    "day" => @add_day(rest, is_locked: false)
    "locked" => {
      (second, name) = first_word(rest)
      if second.lower_ascii() != "day" { fail Problem.unknown_line }
      @add_day(name, is_locked: true)
    }
    "away" => @add_away(rest)
    "shelf" if rest.is_empty() => @enter(:shelf)
    else => fail Problem.unknown_line
  }
}

// Compares words, since an editor may have changed the spacing.
fn is_help(line: Str) -> Bool {
  line.starts_with(";;") and help_words.has(split_at_spaces(line))
}

fn split_at_spaces(line: Str) -> List<Text> { line.words().map(word => "{word}") }

fn Reader.enter(edit self, place: Place) {
  @place = place
  @subject = :place(place)
}

fn Reader.add_day(edit self, name: Str, is_locked: Bool) {
  if name.is_empty() { fail Problem.unknown_line }
  if unicode.name_key(name) == "shelf" { fail Problem.day_named_shelf }
  day = @board.add_day(Day { name, is_locked }) else fail Problem.repeated_day
  @enter(:day(day))
}

fn Reader.add_away(edit self, written: Str) {
  :day(day) = @place else fail Problem.away_outside_day
  numbers = read_cast_numbers(written) else fail Problem.bad_away
  if numbers.is_empty() { fail Problem.bad_away }
  for number in numbers { @board.add_away(day, number) }
  @subject = :place(@place)
}

fn Reader.add_strip(edit self, take scene: Scene) {
  // If the whole board's total fits, so does that of any day, wherever the strips are moved.
  @total = @total.checked_add(scene.length) else fail Problem.too_many_pages
  strip = @board.add_scene(scene, @place) else fail Problem.repeated_scene
  @subject = :strip(strip)
}

fn Reader.add_character(edit self, written: Str) {
  (digits, name) = first_word(written)
  number = digits.parse_digits(10) else fail Problem.bad_character
  if name.is_empty() { fail Problem.bad_character }
  if @board.characters.has(number) { fail Problem.repeated_cast_number }
  @board.characters[number] = Character { name }
  @subject = :character(number)
}

fn Reader.add_note(edit self, note: Str) {
  match @subject {
    :whole_board => @board.notes.push(note)
    :character(number) => {
      edit character = @board.characters.get(number) else panic("its cast line was just read")
      character.notes.push(note)
    }
    :place(:shelf) => @board.shelf_notes.push(note)
    :place(:day(day)) => @board.add_day_note(day, note)
    :strip(strip) => @board.add_scene_note(strip, note)
  }
}

fn read_scene(line: Str) -> Scene {
  fields = line.split('|').map(field => unicode.trim(field))
  [number, set, cast_numbers, written_length] = fields else fail Problem.bad_strip
  if number.is_empty() { fail Problem.no_scene_number }

  cast = read_cast_numbers(cast_numbers) else fail Problem.bad_cast_numbers
  length = pages.parse(written_length.words().list().join(" ")) else fail Problem.bad_length
  Scene { number, set, cast, length }
}

fn read_cast_numbers(written: Str) -> List<Int>? {
  var numbers = List<Int>()
  for digits in written.replace(",", " ").words() { numbers.push(try digits.parse_digits(10)) }
  numbers
}

// Splits a trimmed line into its first word and the rest.
fn first_word(line: Str) -> (Str, Str) {
  end = line.find_in(blank) else line.size
  (line[..end], unicode.trim(line[end..]))
}
