import zone
import ./board_text
import ./samples

const film = """
  cast 1 Mara
  cast 2 Zoë
  day Mon
  120 | INT. KITCHEN - DAY | 1 | 1
  12A | EXT. PIER - NIGHT | 1, 2 | 1
  7 | EXT. KING'S STREET - DAY | | 1
  day Tue
  12 | INT. LAMP ROOM - NIGHT | 2 | 1
  shelf
  21 | INT. KITCHEN - NIGHT | 2, 9 | 1
  """

fn found(typed: Str) -> List<Text> {
  board = board_text.read(film)
  for_strips(board, typed).matches.map(strip => board.scenes.at(strip).number)
}

test "a scene's exact number comes first" {
  expect found("12") == ["12", "120", "12A"] and found("12a") == ["12A"]
}

test "a set is found in any case, with the closest first" {
  expect found(each("kit", "Kit", "KIT")) == ["120", "21", "7"]
  expect found("lmp") == ["12"]
}

test "a character is found, with or without accents" {
  expect found("mara") == ["120", "12A"] and found("zoe") == ["12A", "12", "21"]
}

test "every word has to match, and each within one field" {
  expect found("kit zoe") == ["21"] and found("kit xyz").is_empty()
  expect found("marazoe").is_empty() and found("21kit").is_empty()
}

test "the matches are cycled in both directions" {
  var search = for_strips(board_text.read(film), "12")
  search.cycle(-1)
  expect search.chosen() == search.matches[2]
  search.cycle(1)
  expect search.chosen() == search.matches[0]
}

test "a day or the shelf is found by its name" {
  board = samples.board_of("Day 11:; Day 1:; Day 2:; 1 Day:")
  (typed, name) = each(("day 1", "Day 1"), ("1 day", "1 Day"), ("D2", "Day 2"), ("sh", "Shelf"))
  expect for_places(board, typed).chosen() == samples.place_named(board, name)
  expect for_places(board, "sunday").chosen() is none
}

fn offered(board: Board, typed: Str) -> List<Text> {
  for_places(board, typed).matches.map(place => board.name_of(place))
}

test "a whole name comes first without its accents, unless another day is spelled that way" {
  board = samples.board_with_days(["Día 1 pickups", "Día 1", "Diá 1"])
  expect offered(board, each("dia 1", " DIA 1 ")) == ["Día 1", "Diá 1", "Día 1 pickups"]
  expect offered(board, "diá 1") == ["Diá 1", "Día 1", "Día 1 pickups"]
}

test "words and numbers are whole in any script" {
  expect offered(samples.board_with_days(["दिन २२", "दिन २ सोम"]), "दिन २")[0] == "दिन २ सोम"
  expect offered(samples.board_with_days(["दिन 1", "कल नई"]), "न")[0] == "कल नई"
}

test "punctuation that's typed has to be in the name, but isn't a word" {
  board = samples.board_with_days(["Day 1: Mon 22 Mar", "Day 2: Tue", "Day 2"])
  expect offered(board, "day 2:") == ["Day 2: Tue"]
  expect offered(board, ":") == ["Day 2: Tue", "Day 1: Mon 22 Mar"]
}

type DayOfYear = Int where 0 <= it < 365
type ShootLength = Int where 1 <= it <= 120

test "every day of any shoot is chosen by its number, and by its date" (
  start: DayOfYear,
  length: ShootLength,
) {
  dates = List.filled_by(length, day => Moment.epoch() + 24h * (start + day))
  names = List.filled_by(length, day => "Day {day + 1} {zone.format("%a %-d %b", dates[day])}")
  board = samples.board_with_days(names)
  for day, name in names {
    for typed in ["day {day + 1}", "{day + 1}", zone.format("%-d %b", dates[day])] {
      expect offered(board, typed).first() == name
    }
  }
}

// The model's names are made from these words, so it never has to split or fold any text. They're
// few, and parts of one another, so that most of what's typed fits several days.
table Word | plain: Str | capitalized: Str | accented: Str {
  day      | "day"      | "Day"            | "DÀY"
  da       | "da"       | "DA"             | "da\u{301}"
  sh       | "sh"       | "Sh"             | "šh"
  shelf    | "shelf"    | "Shelf"          | "shélf"
  one      | "1"        | "1"              | "1"
  two      | "2"        | "2"              | "2"
  twelve   | "12"       | "12"             | "12"
  two_a    | "2a"       | "2A"             | "2å"
}

table Gap | text: Str {
  space   | " "
  colon   | ": "
  dash    | "–"
}

type Spelling = plain | capitalized | accented
data Written { word: Word, spelling: Spelling = :plain }
type Words = List<Written> where 1 <= it.size <= 4
data Name { words: Words, gap: Gap = :space }
type Names = List<Name> where it.size <= 8

fn Name.plain(self) -> Text { @words.map(written => written.word.plain).join(@gap.text) }

fn Name.text(self) -> Text {
  spellings = @words.map(written => match written.spelling {
    :plain => written.word.plain
    :capitalized => written.word.capitalized
    :accented => written.word.accented
  })

  spellings.join(@gap.text)
}

fn Name.has_words_from(self, start: Size, typed: Name) -> Bool {
  for at, written in typed.words {
    word = @words.get(start + at)?.word else return false
    may_be_unfinished = at == typed.words.size - 1 and written.word is not :one | :two | :twelve
    is_start = may_be_unfinished and word.plain.starts_with(written.word.plain)
    if word != written.word and not is_start { return false }
  }

  true
}

// `names` has the days in calendar order, and then the shelf.
fn model_offers(names: [Name], typed: Name) -> List<Text> {
  query = fuzzy.query(unicode.lower(typed.text()))
  matches = query.best_match_indexes(names.map(name => name.text()), names.size)
  by_calendar = matches.sorted().map(index => names[index])

  var order = by_calendar.filter(name => unicode.lower(name.text()) == unicode.lower(typed.text()))
  order.append(by_calendar.filter(name => name.plain() == typed.plain()))
  for start in 0..4 {
    order.append(by_calendar.filter(name => name.has_words_from(start, typed)))
  }

  order.append(matches.map(index => names[index]))
  Set.of(order.map(name => name.text())).keys()
}

test "places are offered in the order that a plain model gives" (drawn: Names, other: Name) {
  var names = List<Name>()
  for name in drawn {
    taken = names.map(earlier => unicode.lower(earlier.text())) + ["shelf"]
    if not taken.has(unicode.lower(name.text())) { names.push(name) }
  }

  board = samples.board_with_days(names.map(name => name.text()))
  names.push(Name { words: [Written { word: :shelf, spelling: :capitalized }] })

  var queries = names + [other]
  for first in Word.all {
    queries.push(Name { words: [Written { word: first }] })
    for second in Word.all {
      queries.push(Name { words: [Written { word: first }, Written { word: second }] })
    }
  }

  for typed in queries {
    text = typed.text()
    expect (text, offered(board, text)) == (text, model_offers(names, typed))
  }
}

table Apostrophe | text: Str {
  straight       | "'"
  opening        | "‘"
  closing        | "’"
}

type Piece = o | b | space | apostrophe(Apostrophe)
type Pieces = List<Piece> where it.size <= 4
type Spellings = List<Pieces> where it.size <= 4

fn spelled(pieces: [Piece], is_straight: Bool) -> Text {
  letters = pieces.map(piece => match piece {
    :o => "O"
    :b => "B"
    :space => " "
    :apostrophe(kind) => if is_straight { "'" } else { kind.text }
  })

  letters.join("")
}

// Each spelling is in a character's name, a day's name, a set and a scene's number, on its own.
// Returns the positions of the strips and the places that are found.
fn positions_found(names: [Pieces], typed: [Piece], is_straight: Bool) -> (List<Int>, List<Int>) {
  var text = ""
  for at, pieces in names {
    name = "{spelled(pieces, is_straight)}{at}"
    text.add(
      "cast {at} {name}\nday {name}\n1{at} | | {at} | 1\n2{at} | {name} | | 1\n{name} | | | 1\n"
    )
  }

  board = board_text.read(text)
  query = spelled(typed, is_straight)
  (
    for_strips(board, query).matches.map(strip => board.scenes.by_id.position_of(strip)),
    for_places(board, query).matches.map(place => board.position_of(place)),
  )
}

test "the kind of apostrophe changes neither what's found nor its order" (
  names: Spellings,
  other: Pieces,
) {
  for typed in names + [other] + Apostrophe.all.map(kind => [Piece.apostrophe(kind)]) {
    expect positions_found(names, typed, false) == positions_found(names, typed, true)
  }
}

test "a whole name comes first with any apostrophe, unless another day is spelled that way" {
  board = samples.board_with_days(["Jo’s day 2", "Jo’s day", "Jo's day"])
  expect offered(board, "jo‘s day") == ["Jo’s day", "Jo's day", "Jo’s day 2"]
  expect offered(board, "jo's day") == ["Jo's day", "Jo’s day", "Jo’s day 2"]
}

test "other spellings of a letter don't match" {
  (a, b) = each(("straße", "STRASSE"), ("cœur", "coeur"))
  (typed, name) = each((a, b), (b, a))
  board = board_text.read("day {name}\n1 | {name} | | 1")
  expect for_strips(board, typed).matches.is_empty() and offered(board, typed).is_empty()
}
