import ./samples { board_of }

const week = "Mon: 1 2; Tue!: 3 4; Wed: 5; Shelf: 6"

test "a rewrite may do anything that leaves the locked days' strips and sides alone" {
  after = each(
    week,
    "Mon: 1 2; Tue: 3 4; Wed: 5; Shelf: 6",
    "Mon: 2 1; TUE!: 4 3; Wed: 5 6",
    "Sun: 1; Monday: 7; Tue!: 3 4; Thu!: 5; Shelf: 2",
  )
  expect check_locks(board_of(week), board_of(after)) succeeds
}

test "a rewrite can't take a strip into, out of or across a locked day" {
  (after, scene) = each(
    ("Mon: 1; Tue!: 3 4 2; Wed: 5; Shelf: 6", "2"),
    ("Mon: 1 2; Tue!: 3 4 6; Wed: 5", "6"),
    ("Mon: 1 2; Tue!: 3 4 7; Wed: 5; Shelf: 6", "7"),
    ("Mon: 1 2; Tue!: 3; Wed: 5; Shelf: 4 6", "4"),
    ("Mon: 1 2; Tue!: 4; Wed: 5; Shelf: 6", "3"),
    ("Mon: 2; Tue!: 3 4; Wed: 1 5; Shelf: 6", "1"),
    ("Mon: 1 2; Wed: 5; Tue!: 3 4; Shelf: 6", "5"),
    ("Mon: 1 2 3; Tue: 4; Wed: 5; Shelf: 6", "3"),
  )
  expect check_locks(board_of(week), board_of(after)) fails Breach.strip_moved("Tue", scene)
}

test "a locked day can't be renamed to get round its lock" {
  after = board_of("Mon: 1 2 3; Tuesday!: 4; Wed: 5; Shelf: 6")
  expect check_locks(board_of(week), after) fails Breach.day_gone("Tue")
}

test "a rewrite that moves one strip is refused just when that move would be" {
  locks = each(0..16)
  days = List.filled_by(4, day => "D{day}{if (locks >> day) % 2 == 1 { "!" } else { "" }}:")
  (from, to) = (each(0..5), each(0..5))
  var names = days + ["Shelf:"]
  names[from].add(" 1")
  before = board_of(names.join("; "))

  var unlocked = board_of(names.join("; ").replace("!", "")), moved = copy before
  _ = unlocked.move(unlocked.move_to_end(unlocked.order[0], unlocked.place_at(to)))
  var is_move_refused = false, is_rewrite_refused = false
  _ = moved.move(moved.move_to_end(moved.order[0], moved.place_at(to))) catch _ {
    is_move_refused = true
  }

  check_locks(before, unlocked) catch _ { is_rewrite_refused = true }
  expect is_rewrite_refused == is_move_refused
}
