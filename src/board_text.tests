import ./samples { first_help, second_help }

const tidy = """
  # The Lighthouse
  cast 1 Mara
  cast 2 Old Elias

  day Mon 8 Mar
  # Crew call 07:00
  #
  #   bring boots
  12A  | INT. KITCHEN - DAY                   | 1, 2       | 2 3/8
         # Needs steam | and a kettle
  3    | EXT. PIER - NIGHT                    |            | 1/8

  locked day Tue
  away 2, 9
  # Rain

  shelf
  # Second unit?
  40   | EXT. CAFÉ - DAY                      | 9          | 1

  """

test "a board is written just as it was read" { expect write(read(tidy)) == "{help}\n{tidy}" }

test "each note belongs to the line above it" {
  board = read(tidy)
  expect board.notes == ["The Lighthouse"] and board.shelf_notes == ["Second unit?"]
  expect board.days.by_id.values[0].notes == ["Crew call 07:00", "", "  bring boots"]
  expect board.scenes.by_id.values[0] == Scene {
    number: "12A",
    set: "INT. KITCHEN - DAY",
    cast: [1, 2],
    length: 19,
    notes: ["Needs steam | and a kettle"],
  }
}

test "spacing, capitals and Windows line ends don't matter" {
  loose = "\u{feff}9|Yard||1\r\n LOCKED\tDay  Wed \r\n7|Hall|2 1,3|2   3/8\r\n"
  plain = "locked day Wed\n7 | Hall | 2, 1, 3 | 2 3/8\nshelf\n9 | Yard | | 1"
  expect write(read(loose)) == write(read(plain))
}

test "a bad line is named" {
  (line, problem) = each(
    ("remember the boat", Problem.unknown_line),
    ("day", :unknown_line),
    ("locked Tue", :unknown_line),
    ("shelf two", :unknown_line),
    ("2 | Hall | 1", :bad_strip),
    ("day Tue | Wed", :bad_strip),
    (" | Hall | | 1", :no_scene_number),
    ("2 | Hall | Mara | 1", :bad_cast_numbers),
    ("2 | Hall | | 1/2", :bad_length),
    ("2 | Hall | | 1152921504606846975 7/8", :too_many_pages),
    ("cast Mara", :bad_character),
    ("cast 2", :bad_character),
    ("away", :bad_away),
    ("away ,", :bad_away),
    ("away Mara", :bad_away),
    ("away 1, Mara", :bad_away),
    ("away -1", :bad_away),
    ("away 1 # wedding", :bad_away),
    ("away 99999999999999999999", :bad_away),
    ("day SHELF", :day_named_shelf),
    ("1a | Yard | | 1", :repeated_scene),
    ("locked day mon", :repeated_day),
    ("cast 1 Elias", :repeated_cast_number),
  )
  expect read("cast 1 Mara\nday Mon\n1A | Hall | 1 | 1\n{line}") fails BadLine {
    number: 4,
    problem,
  }
}

test "an away line has to be in a day" {
  (text, number) = each(("away 1\nday Mon", 1), ("day Mon\nshelf\naway 1", 3))
  expect read(text) fails BadLine { number, problem: :away_outside_day }
}

test "a day's away lines are saved as one below its heading, and their notes are the day's" {
  loose = "day Mon\n# First\nAWAY 10 2\n1|Hall||1\naway 3,2, 03\n# Second\n2|Yard||1\nday Tue"
  plain = "day Mon\naway 2, 3, 10\n# First\n# Second\n1    | Hall"
  expect write(read(loose)).contains(plain) and write(read(loose)).count("\naway") == 1
  expect read(loose).sections()[0].strips.size == 2
}

test "a scene may still be called away" {
  expect read("day Mon\naway 1 | Hall | | 1").find_scene("away 1") is not none
}

type Line =
  | cast(u8, Text)
  | day(Bool, Text)
  | away(List<u8>)
  | shelf
  | strip(Text, Text, List<u8>, u16)
  | note(Text)

fn Line.written(self) -> Text {
  match self {
    :cast(number, name) => "cast {number} {name}"
    :day(is_locked, name) => if is_locked { "locked day {name}" } else { "day {name}" }
    :away(cast) => "away {cast.map(one => "{one}").join(",")}"
    :shelf => "shelf"
    :strip(number, set, cast, length) =>
      "{number}|{set}|{cast.map(one => "{one}").join(",")}|{length / 8} {length % 8}/8"
    :note(note) => "#{note}"
  }
}

// Everything on a board, without its ids.
fn contents(
  board: Board,
) -> (List<Day>, List<List<Scene>>, Map<Int, Character>, List<Text>, List<Text>) {
  strips = board.sections().map(section => section.strips.map(strip => board.scenes.at(strip)))
  (board.days.by_id.values, strips, board.characters, board.notes, board.shelf_notes)
}

test "any board that can be read survives being written" (lines: List<Line>) {
  var text = ""
  for line in lines {
    longer = "{text}{line.written()}\n"
    _ = read(longer) catch _ { continue }
    text = longer
  }

  board = read(text)
  expect contents(read(write(board))) == contents(board)
}

type Spot = Int where 0 <= it < 3
type HelpLine = Int where 0 <= it < 4
type Subjects = List<(Heading, List<Remark>)> where it.size <= 8
type Heading = cast(Spot) | day(Spot) | shelf | strip(Spot)
type Remark = note(Mark, Wording) | gap | help(HelpLine) | first_help(Spot)

table Mark   | text: Str {
  hash       | "# "
  semicolons | ";; "
  tabbed     | "\t;; "
}

table Wording  | text: Str {
  plain        | "Needs a wig"
  like_a_cast  | "cast 7 Zoë"
  like_a_day   | "day Fri"
  like_away    | "away 1"
  like_a_strip | "7 | Hall | | 1"
  indented     | "  and boots"
  like_help    | "Lines are: to be learned by Friday"
  longer_help  | "Lines are:  cast NUMBER NAME,  day NAME,  locked day NAME,  shelf, and so on"
}

fn Heading.written(self) -> Text {
  match self {
    :cast(number) => "cast {number} Mara"
    :day(number) => "day D{number}"
    :shelf => "shelf"
    :strip(number) => "{number} | Hall | | 1"
  }
}

// The notes below each line of a saved board, found without the reader. Those at the top are at "".
fn notes_by_line(saved: Str) -> Map<Text, List<Text>> {
  var found = Map<Text, List<Text>>(), above = ""
  for line in saved.lines() {
    if line.trim().strip_prefix("# ") is some(note) {
      found.get_or_insert(above, []).push(note)
    } else if not line.is_blank() and not line.starts_with(";;") {
      above = line.words().list().join(" ")
    }
  }

  found
}

test "every note is saved in its order, below the line that it was written under" (
  top: List<Remark>,
  subjects: Subjects,
) {
  var text = "", expected = Map<Text, List<Text>>(), used = Set<Text>()
  var sections = subjects.map(((heading, remarks)) => (heading.written(), remarks))
  sections.insert(0, ("", top))
  for (line, remarks) in sections {
    // Only the shelf's heading may come twice.
    if not used.add(line) and line != "shelf" { continue }
    text.add("{line}\n")
    for remark in remarks {
      match remark {
        :note(mark, wording) => {
          text.add("{mark.text}{wording.text}\n")
          expected.get_or_insert(line, []).push(wording.text)
        }
        :gap => text.add("\n")
        :help(at) => text.add("{help.lines()[at]}\n")
        :first_help(at) => text.add("{first_help.lines()[at]}\n")
      }
    }
  }

  saved = write(read(text))
  expect notes_by_line(saved) == expected and write(read(saved)) == saved
}

test "the help never becomes a note, even if an editor has changed its spacing" {
  (from, to) = each((" ", " "), ("\n", " \r\n"), ("    ", "\t"), (";;", "  ;;"))
  saved = "\u{feff}{each(help, first_help, second_help).replace(from, to)}\n{tidy}"
  expect write(read(saved)) == "{help}\n{tidy}"
}

test "a ;; line is read just as it would be with # in place of the mark" (rest: Text) {
  note = rest.replace("\n", " ")
  expect write(read("day Mon\n;;{note}")) == write(read("day Mon\n#{note}"))
}
