import ./samples { board_of, day_named, outline_of, place_named, strip_named }

fn scene(number: Str, length: Eighths) -> Scene { Scene { number, set: "INT. HALL", length } }

test "each place lists its strips in order, with their exact total" {
  var board = Board.new()
  monday = board.add_day(Day { name: "Mon" }) else panic("the name is free")
  _ = board.add_day(Day { name: "Tue" })
  _ = board.add_scene(scene("7", 19), :day(monday))
  _ = board.add_scene(scene("3", 1), :shelf)
  _ = board.add_scene(scene("5", 7), :day(monday))

  sections = board.sections()
  expect sections.map(section => "{board.name_of(section.place)} {pages.text(section.total)}")
    == ["Mon 3 2/8", "Tue 0", "Shelf 1/8"]
  expect sections[0].strips.map(strip => board.scenes.at(strip).number) == ["7", "5"]
}

test "a day's name and a scene's number are used once, whatever their case" {
  var board = Board.new()
  expect board.add_day(Day { name: "Mon" }) is not none
  expect board.add_day(Day { name: "MON" }) is none
  expect board.add_scene(scene("12A", 1), :shelf) is not none
  expect board.add_scene(scene("12a", 2), :shelf) is none
  expect board.order.size == 1 and board.find_scene("12a") == board.order[0]
  expect board.find_day("mon") is not none and board.find_day("Tue") is none
}

const week = "Mon: 1 2; Tue:; Wed: 3; Thu!: 4 5; Fri: 6; Shelf: 7 8"

// Returns the board after the move, or the name of the day that's in its way.
fn outcome(take board: Board, move: Move) -> Text {
  _ = board.move(move) catch locked { return "{board.days.at(locked.day).name} is locked" }
  outline_of(board)
}

test "an arrow passes one strip, one banner or one day" {
  (number, direction, expected) = each(
    ("1", Direction.down, "Mon: 2 1; Tue:; Wed: 3; Thu!: 4 5; Fri: 6; Shelf: 7 8"),
    ("2", :up, "Mon: 2 1; Tue:; Wed: 3; Thu!: 4 5; Fri: 6; Shelf: 7 8"),
    ("2", :down, "Mon: 1; Tue: 2; Wed: 3; Thu!: 4 5; Fri: 6; Shelf: 7 8"),
    ("3", :up, "Mon: 1 2; Tue: 3; Wed:; Thu!: 4 5; Fri: 6; Shelf: 7 8"),
    ("1", :day_after, "Mon: 2; Tue: 1; Wed: 3; Thu!: 4 5; Fri: 6; Shelf: 7 8"),
    ("3", :day_before, "Mon: 1 2; Tue: 3; Wed:; Thu!: 4 5; Fri: 6; Shelf: 7 8"),
    ("4", :down, "Mon: 1 2; Tue:; Wed: 3; Thu!: 5 4; Fri: 6; Shelf: 7 8"),
    ("8", :up, "Mon: 1 2; Tue:; Wed: 3; Thu!: 4 5; Fri: 6; Shelf: 8 7"),
    ("3", :down, "Thu is locked"),
    ("4", :up, "Thu is locked"),
    ("4", :day_after, "Thu is locked"),
    ("6", :up, "Thu is locked"),
  )
  board = board_of(week)
  move = board.step(strip_named(board, number), direction) else panic("there's room to move")
  expect outcome(board, move) == expected
}

test "an arrow doesn't leave the calendar or the shelf" {
  (number, direction) = each(
    ("1", Direction.up),
    ("2", :day_before),
    ("6", :down),
    ("6", :day_after),
    ("7", :up),
    ("7", :day_before),
    ("8", :down),
    ("8", :day_after),
  )
  board = board_of(week)
  expect board.step(strip_named(board, number), direction) is none
}

test "a strip is sent anywhere but into, out of or across a locked day" {
  (number, place, expected) = each(
    ("1", "Wed", "Mon: 2; Tue:; Wed: 3 1; Thu!: 4 5; Fri: 6; Shelf: 7 8"),
    ("1", "Shelf", "Mon: 2; Tue:; Wed: 3; Thu!: 4 5; Fri: 6; Shelf: 7 8 1"),
    ("7", "Mon", "Mon: 1 2 7; Tue:; Wed: 3; Thu!: 4 5; Fri: 6; Shelf: 8"),
    ("1", "Thu", "Thu is locked"),
    ("1", "Fri", "Thu is locked"),
    ("6", "Tue", "Thu is locked"),
    ("4", "Shelf", "Thu is locked"),
    ("7", "Thu", "Thu is locked"),
  )
  board = board_of(week)
  move = board.move_to_end(strip_named(board, number), place_named(board, place))
  expect outcome(board, move) == expected
}

test "two days swap their strips, unless either is locked, or a day between them" {
  (first, second, expected) = each(
    ("Mon", "Wed", "Mon: 3; Tue:; Wed: 1 2; Thu!: 4 5; Fri: 6; Shelf: 7 8"),
    ("Mon", "Tue", "Mon:; Tue: 1 2; Wed: 3; Thu!: 4 5; Fri: 6; Shelf: 7 8"),
    ("Wed", "Thu", "Thu is locked"),
    ("Thu", "Fri", "Thu is locked"),
    ("Mon", "Fri", "Thu is locked"),
    ("Tue", "Fri", "Thu is locked"),
  )
  var board = board_of(week)
  (a, b) = (day_named(board, first), day_named(board, second))
  board.swap(each(Swap { first: a, second: b }, Swap { first: b, second: a })) catch locked {
    expect "{board.days.at(locked.day).name} is locked" == expected and outline_of(board) == week
    return
  }

  expect outline_of(board) == expected
}
