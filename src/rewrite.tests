import ./samples { board_of }

const week = "Mon: 1 2; Tue!: 3 4; Wed: 5; Shelf: 6"

test "a rewrite may do anything that leaves the locked days' strips and sides alone" {
  after = each(
    week,
    "Mon: 1 2; Tue: 3 4; Wed: 5; Shelf: 6",
    "Mon: 2 1; TUE!: 4 3; Wed: 5 6",
    "Sun: 1; Monday: 7; Tue!: 3 4; Thu!: 5; Shelf: 2",
  )
  expect check_locks(board_of(week), board_of(after)) succeeds
}

test "a rewrite can't take a strip into, out of or across a locked day" {
  (after, scene) = each(
    ("Mon: 1; Tue!: 3 4 2; Wed: 5; Shelf: 6", "2"),
    ("Mon: 1 2; Tue!: 3 4 6; Wed: 5", "6"),
    ("Mon: 1 2; Tue!: 3 4 7; Wed: 5; Shelf: 6", "7"),
    ("Mon: 1 2; Tue!: 3; Wed: 5; Shelf: 4 6", "4"),
    ("Mon: 1 2; Tue!: 4; Wed: 5; Shelf: 6", "3"),
    ("Mon: 2; Tue!: 3 4; Wed: 1 5; Shelf: 6", "1"),
    ("Mon: 1 2; Wed: 5; Tue!: 3 4; Shelf: 6", "5"),
    ("Mon: 1 2 3; Tue: 4; Wed: 5; Shelf: 6", "3"),
  )
  expect check_locks(board_of(week), board_of(after)) fails Breach.strip_moved("Tue", scene)
}

test "a locked day can't be renamed to get round its lock" {
  after = board_of("Mon: 1 2 3; Tuesday!: 4; Wed: 5; Shelf: 6")
  expect check_locks(board_of(week), after) fails Breach.day_gone("Tue")
}

test "a rewrite can't take a day's name across a locked day" {
  (before, after, day) = each(
    (week, "Wed: 1 2; Tue!: 3 4; Mon: 5; Shelf: 6", "Mon"),
    (week, "Sun: 1 2; Tue: 3 4; Wed: 5; MON:; Shelf: 6", "Mon"),
    // Each name moves up by a day, but the locked one doesn't.
    (week, "Wed: 1 2; Tue!: 3 4; Thu: 5; Shelf: 6", "Wed"),
    // It's the locked day that moves, or two of them.
    ("Mon:; Tue!: 1", "Tue!: 1; Mon:", "Mon"),
    ("Tue!:; Wed!:", "Wed!:; Tue!:", "Wed"),
  )
  expect check_locks(board_of(before), board_of(after)) fails Breach.day_moved("Tue", day)
}

test "a rewrite that moves one strip is refused just when that move would be" {
  locks = each(0..16)
  days = List.filled_by(4, day => "D{day}{if (locks >> day) % 2 == 1 { "!" } else { "" }}:")
  (from, to) = (each(0..5), each(0..5))
  var names = days + ["Shelf:"]
  names[from].add(" 1")
  before = board_of(names.join("; "))

  var unlocked = board_of(names.join("; ").replace("!", "")), moved = copy before
  _ = unlocked.move(unlocked.move_to_end(unlocked.order[0], unlocked.place_at(to)))
  var is_move_refused = false, is_rewrite_refused = false
  _ = moved.move(moved.move_to_end(moved.order[0], moved.place_at(to))) catch _ {
    is_move_refused = true
  }

  check_locks(before, unlocked) catch _ { is_rewrite_refused = true }
  expect is_rewrite_refused == is_move_refused
}

// Few days and scenes, so that two drawn boards have most of theirs in common.
type DayNumber = Int where 0 <= it < 4
type SceneNumber = Int where 1 <= it <= 5
type Position = Int where 0 <= it < 12

// A board as the lines of its text. Those above the first day are on the shelf.
type Line = day(DayNumber) | scene(SceneNumber)

// Each one first deletes the line, if it's there.
type LineEdit = put(Line, Position) | delete(Line)
type LineEdits = List<LineEdit> where it.size <= 6

fn edited(take lines: List<Line>, edits: [LineEdit]) -> List<Line> {
  for change in edits {
    match change {
      :put(line, at) => {
        lines.retain(other => other != line)
        lines.insert(at % (lines.size + 1), line)
      }
      :delete(line) => lines.retain(other => other != line)
    }
  }

  lines
}

fn board_from(lines: [Line], prefix: Str, locks: [Bool]) -> Board {
  parts = lines.map(line => match line {
    :day(day) => "; {prefix}{day}{if locks[day] { "!" } else { "" }}:"
    :scene(number) => " {number}"
  })

  board_of("Shelf:{parts.join("")}")
}

// The scenes on earlier days, on the day whose line is at `at`, and on later days.
fn scenes_around(lines: [Line], at: Size) -> (Set<Line>, Set<Line>, Set<Line>) {
  first_day = lines.find_where(line => line is :day(_)) else at
  end = at + 1 + (lines[at + 1..].find_where(line => line is :day(_)) else lines.size - at - 1)
  (scenes_in(lines[first_day..at]), scenes_in(lines[at..end]), scenes_in(lines[end..]))
}

fn scenes_in(lines: [Line]) -> Set<Line> { Set.of(lines.filter(line => line is :scene(_))) }

// The headings that were above a line and are now below it, or the other way round.
fn days_across(before: [Line], was_at: Size, after: [Line], now_at: Size) -> Set<Line> {
  down = before[..was_at].filter(line => after[now_at + 1..].has(line))
  up = before[was_at + 1..].filter(line => after[..now_at].has(line))
  Set.of((down + up).filter(line => line is :day(_)))
}

// What's wrong with the edit, as the earliest lock that it breaks sees it.
fn model_breaches(before: [Line], after: [Line], locks: [Bool]) -> List<Breach> {
  for was_at, line in before {
    :day(day) = line else continue
    if not locks[day] { continue }
    now_at = after.find(line) else return [:day_gone("Day{day}")]
    (was_earlier, was_on, was_later) = scenes_around(before, was_at)
    (is_earlier, is_on, is_later) = scenes_around(after, now_at)
    var moved = was_on.difference(is_on).union(is_on.difference(was_on))
    moved.add_all(was_earlier.intersection(is_later).union(was_later.intersection(is_earlier)))
    if moved.size == 0 { moved = days_across(before, was_at, after, now_at) }
    if moved.size == 0 { continue }
    return moved.map(other => match other {
      :scene(number) => Breach.strip_moved("Day{day}", "{number}")
      :day(number) => Breach.day_moved("Day{day}", "Day{number}")
    })
  }

  []
}

const first_lines: List<Line> = [
  :scene(5),
  :day(0),
  :scene(1),
  :day(1),
  :scene(2),
  :scene(3),
  :day(2),
  :day(3),
  :scene(4),
]

test "a rewrite of many lines at once is refused just when a plain model says so" (
  setup: LineEdits,
  edits: LineEdits,
  locks_after: [Bool; 4],
) {
  before = edited(first_lines, setup)
  after = edited(before, edits)
  for pattern in 0..16 {
    locks = List.filled_by(4, day => (pattern >> day) % 2 == 1)
    expected = model_breaches(before, after, locks)
    (was, now) = (board_from(before, "Day", locks), board_from(after, "DAY", locks_after))
    check_locks(was, now) catch breach {
      expect expected.has(breach)
      continue
    }

    expect expected.is_empty()
  }
}

test "changes that hide one another don't get round a lock" {
  (after, scene) = each(
    // The day keeps as many strips, and so does each side of it.
    ("Mon: 1 3; Tue!: 2 4; Wed: 5; Shelf: 6", "2"),
    ("Mon: 5 2; Tue!: 3 4; Wed: 1; Shelf: 6", "1"),
    // Every strip stays on its day, and the days change sides.
    ("Wed: 5; Tue!: 3 4; Mon: 1 2; Shelf: 6", "1"),
    // The strips keep their positions, and the locked day's name goes to another day.
    ("Tue!: 1 2; Mon: 3 4; Wed: 5; Shelf: 6", "1"),
    // The strip's day is at the same position in both calendars.
    ("Sat:; Sun:; Mon: 1 2 5; Tue!: 3 4; Shelf: 6", "5"),
  )
  expect check_locks(board_of(week), board_of(after)) fails Breach.strip_moved("Tue", scene)
}
