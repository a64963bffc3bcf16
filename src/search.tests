import ./board_text
import ./samples

const film = """
  cast 1 Mara
  cast 2 Zoë
  day Mon
  120 | INT. KITCHEN - DAY | 1 | 1
  12A | EXT. PIER - NIGHT | 1, 2 | 1
  7 | EXT. KING'S STREET - DAY | | 1
  day Tue
  12 | INT. LAMP ROOM - NIGHT | 2 | 1
  shelf
  21 | INT. KITCHEN - NIGHT | 2, 9 | 1
  """

fn found(typed: Str) -> List<Text> {
  board = board_text.read(film)
  for_strips(board, typed).matches.map(strip => board.scenes.at(strip).number)
}

test "a scene's exact number comes first" {
  expect found("12") == ["12", "120", "12A"] and found("12a") == ["12A"]
}

test "a set is found in any case, with the closest first" {
  expect found(each("kit", "Kit", "KIT")) == ["120", "21", "7"]
  expect found("lmp") == ["12"]
}

test "a character is found, with or without accents" {
  expect found("mara") == ["120", "12A"] and found("zoe") == ["12A", "12", "21"]
}

test "every word has to match, and each within one field" {
  expect found("kit zoe") == ["21"] and found("kit xyz").is_empty()
  expect found("marazoe").is_empty() and found("21kit").is_empty()
}

test "the matches are cycled in both directions" {
  var search = for_strips(board_text.read(film), "12")
  search.cycle(-1)
  expect search.chosen() == search.matches[2]
  search.cycle(1)
  expect search.chosen() == search.matches[0]
}

test "a day or the shelf is found by its name" {
  board = samples.board_of("Day 11:; Day 1:; Day 2:; 1 Day:")
  (typed, name) = each(("day 1", "Day 1"), ("1 day", "1 Day"), ("D2", "Day 2"), ("sh", "Shelf"))
  expect for_places(board, typed).chosen() == samples.place_named(board, name)
  expect for_places(board, "sunday").chosen() is none
}
