// Sending a held strip to a day whose name is typed.
import ../keyboard { down, enter, escape }
import ../samples
import ./rig { Screen, week_screen }

test "a strip is sent to a day whose name is typed" {
  var screen = week_screen()
  expect screen.press("21" + enter + "t").contains("Send to: t_  1 of 2  → Tue")
  expect screen.press(down).contains("2 of 2  → Thu")
  expect screen.press(enter).contains("Scene 21 is now on Thu.")
  expect screen.outline() == "Mon: 1 12; Tue: 2; Wed!: 3; Thu: 21; Shelf:"
  expect screen.app.mode is :browsing
}

test "a strip stays where it is if it's sent past a lock, to its own day or nowhere" {
  (name, message) = each(
    ("thu", "Wed is locked"),
    ("wed", "Wed is locked"),
    ("mon", "Scene 1 is already on Mon."),
    ("sun", "no match"),
    ("tue" + escape, "› 1 "),
  )
  var screen = week_screen()
  expect screen.press(enter + name + enter).contains(message)
    and screen.outline() == samples.week_outline
}

// Picks up the one strip, which is on the shelf, and types. The prompt then has to show the place
// with this name, and Enter has to send the strip there.
fn expect_sent_to(days: [Text], typed: Str, name: Str) {
  var screen = Screen.new(samples.board_with_days(days))
  expect screen.press(enter + typed).lines().any(line => line.trim_end().ends_with("→ {name}"))
  _ = screen.press(enter)
  board = screen.app.board()
  expect board.name_of(board.place_of(samples.strip_named(board, "1"))) == name
}

test "a day that's named as on a call sheet is chosen by its number or its date" {
  (typed, name) = each(
    ("day 2", "Day 2 Tue 23 Mar"),
    ("day 1", "Day 1 Mon 22 Mar"),
    ("DAY 22", "Day 22 Tue 20 Apr"),
    ("9 apr", "Day 15 Fri 9 Apr"),
    ("12 apr", "Day 16 Mon 12 Apr"),
    ("12 ap", "Day 16 Mon 12 Apr"),
    ("22", "Day 22 Tue 20 Apr"),
    ("22" + down, "Day 1 Mon 22 Mar"),
    ("tue", "Day 2 Tue 23 Mar"),
    ("tue" + down, "Day 12 Tue 6 Apr"),
    ("tue" + down + down, "Day 22 Tue 20 Apr"),
    ("d15", "Day 15 Fri 9 Apr"),
    ("sh", "Shelf"),
  )
  expect_sent_to(samples.call_sheet, typed, name)
}

test "a day that isn't on the call sheet has no match" {
  var screen = Screen.new(samples.board_with_days(samples.call_sheet))
  expect screen.press(enter + "day 40").contains("no match")
}

test "punctuation ends a word in a day's name" {
  expect_sent_to(["Day 10: Fri 12 Mar", "Day 12: Tue 16 Mar"], "day 12", "Day 12: Tue 16 Mar")
}

test "a day's whole name is chosen over an earlier day's that begins with it" {
  expect_sent_to(["Day 1 pickups", "Day 1"], "day 1", "Day 1")
}

type Position = Int where 0 <= it <= 7  // The call sheet's days, and then the shelf.

test "Enter sends the strip where the prompt shows, unless a lock is in the way" (
  from: Position,
  locked: Position,
  downs: Position,
) {
  var board = samples.board_with_days(samples.call_sheet)
  strip = samples.strip_named(board, "1")
  _ = board.move(board.move_to_end(strip, board.place_at(from)))
  if board.place_at(locked) is :day(day) { board.set_lock(day, true) }

  var screen = Screen.new(board)
  shown = screen.press(enter + each("day 2", "apr", "h", "day 40") + down.repeat(downs))
  said = screen.press(enter)

  names = samples.call_sheet + ["Shelf"]
  to = names.find_where(name => shown.contains("→ {name}")) else from
  shelf = samples.call_sheet.size
  is_on_route = if from == shelf or to == shelf {
    locked == from or locked == to
  } else {
    min(from, to) <= locked <= max(from, to)
  }

  is_refused = from != to and locked != shelf and is_on_route
  expect said.contains("is locked") == is_refused
  expect screen.app.board().place_of(strip) == board.place_at(if is_refused { from } else { to })
}
