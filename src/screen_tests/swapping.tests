// Swapping two days' strips.
import ../board_text
import ../keyboard {
  backspace, cast_key, delete, down, end, enter, escape, home, lock, open_editor, redo, undo, up,
}
import ../samples { board_of }
import ../search
import ./rig { Screen, column_of, rainy_screen, swap_from }

test "two days swap their strips, from either one's banner, and every note stays with its owner" {
  (from, typed, message, banner) = each(
    (0, "wed", "Swapped Mon and Wed.", "› ━━ Mon"),
    (2, "mon", "Swapped Wed and Mon.", "› ━━ Wed"),
  )
  var screen = rainy_screen()
  expect screen.press(swap_from(from) + typed).contains("Swap with: {typed}_  1 of 1  → ")

  shown = screen.press(enter)
  expect shown.lines().has(message) and shown.contains(banner) and screen.app.mode is :browsing
  expect column_of(shown, 1)[..3] == ["Mon 1 5/8", "Tue 1", "Wed ! 3 2/8"]
  expect shown.contains("PIER - DAY ! *")
    and shown.contains("━━ Wed ! ━━")
    and shown.count("!") == 3
  expect screen.app.text_to_edit() == board_text.write(board_text.read("""
    cast 1 Mara
    cast 2 Elias
    day Mon
    # Crew call 07:00
    4 | INT. KITCHEN - DAY | 1 | 4/8
    5 | INT. HALL - DAY | 1 | 1 1/8
    day Tue
    3 | INT. BAR - NIGHT | 2 | 1
    day Wed
    away 2
    2 | EXT. PIER - DAY | 1, 2 | 2 3/8
    # Needs high tide
    1 | EXT. CLIFF - DAY | 1 | 7/8
    day Thu
    day Fri
    shelf
    6 | EXT. BOAT - DAY | 1 | 1
    """))
}

test "an empty day may be swapped with one that has strips" {
  var screen = rainy_screen()
  shown = screen.press(swap_from(3) + "tue" + enter)
  expect shown.contains("Swapped Thu and Tue. Hold days: 1 → 0.")
    and column_of(shown, 1).has("Tue 0")
  expect screen.outline() == "Mon: 2 1; Tue:; Wed: 4 5; Thu: 3; Fri:; Shelf: 6"
}

test "the same day, or two empty days, are nothing to swap, even if they're locked" {
  (from, typed) = each((0, "mon"), (3, "fri"))
  var screen =
    Screen.new(board_text.read(samples.rainy_week.replace("day ", each("day ", "locked day "))))
  expect screen.press(swap_from(from) + typed + enter).contains("Nothing to swap.")
  expect screen.app.mode is :browsing and screen.press(undo).contains("nothing to undo")
}

test "a swap is one step to undo or redo, which goes to the banner where it began" {
  var screen = rainy_screen()
  first = screen.app.text_to_edit()
  _ = screen.press(swap_from(0) + "wed" + enter)
  swapped = screen.app.text_to_edit()

  shown = screen.press(end + undo)
  expect screen.app.text_to_edit() == first and not shown.contains("!")
  expect shown.contains("› ━━ Mon") and shown.contains("Undone. Mon and Wed traded strips.")
  expect screen.press(undo).contains("nothing to undo")
  expect screen.press(redo).contains("Redone.") and screen.app.text_to_edit() == swapped
}

test "a swap says how it changed the hold days, and its undo and redo don't" {
  var screen = rainy_screen()
  expect screen.press(swap_from(0) + "tue" + enter)
    .contains("Swapped Mon and Tue. Hold days: 1 → 0.")
  expect screen.outline() == "Mon: 3; Tue: 2 1; Wed: 4 5; Thu:; Fri:; Shelf: 6"
  expect not screen.press(undo).contains("Hold") and not screen.press(redo).contains("Hold")
  expect screen.press(enter + "tue" + enter).contains("Hold days: 0 → 1.")
  expect screen.app.text_to_edit() == rainy_screen().app.text_to_edit()
}

type WeekDay = Int where 0 <= it < 5

fn five_days(names: [Text], locks: [Bool], strips: [Text]) -> Text {
  days = List.filled_by(5, at => "{names[at]}{if locks[at] { "!" } else { "" }}:{strips[at]}; ")
  days.join("") + "Shelf: 6"
}

test "Enter swaps with the day that's shown, unless a lock is in the way, which is named" (
  from: WeekDay,
  to: WeekDay,
  locks: [Bool; 5],
) {
  names: List<Text> = ["Mon", "Tue", "Wed", "Thu", "Fri"]
  var strips: List<Text> = [" 2 1", "", " 3", "", " 4 5"]
  var screen = Screen.new(board_of(five_days(names, locks, strips)))
  expect screen.press(swap_from(from) + names[to]).contains("→ {names[to]}")
  shown = screen.press(enter)

  if strips[from] == strips[to] {
    expect shown.contains("Nothing to swap.") and screen.app.history.revision == 0
  } else if locks[min(from, to)..max(from, to) + 1].find(true) is some(offset) {
    expect shown.contains("{names[min(from, to) + offset]} is locked: no strip moves")
    expect screen.app.history.revision == 0 and screen.app.mode is :swapping(_, _)
  } else {
    strips.swap(from, to)
  }

  expect screen.outline() == five_days(names, locks, strips)
  expect shown.contains("› ━━ {names[from]}")
}

test "a swap that its own day's lock refused goes ahead after Ctrl-K" {
  var screen = rainy_screen()
  expect screen.press(lock + swap_from(0) + "tue" + enter).contains("Mon is locked: no strip")
  expect screen.press(lock + enter).contains("Swapped Mon and Tue.")
}

test "only a day's banner starts a swap, and has it in the key hints" {
  var screen = rainy_screen()
  hints = screen.press(home).lines()[23]
  expect hints.starts_with("Enter swap") and hints.ends_with("^Q quit")
  expect not screen.press(cast_key).contains("swap")
  expect not screen.press(escape + end + up + enter).lower_ascii().contains("swap")
  expect screen.app.mode is :browsing and not screen.press("3" + escape).contains("swap")
  expect screen.press(enter).contains("↕ 3 ")
}

test "a swap offers days as a held strip does, without the shelf" {
  board = samples.board_with_days(samples.call_sheet + ["Shelter"])
  typed = each("day 2", "22", "apr", "d15", "sh", "e", "shelf")
  offered = search.for_places(board, typed).matches.filter(place => place is :day(_))
  var screen = Screen.new(board)
  var shown = screen.press(swap_from(0) + typed)
  expect shown.contains("no match") == offered.is_empty()
  for at, place in offered {
    expect shown.contains("{at + 1} of {offered.size}  → {board.name_of(place)}")
    expect shown.contains("│› {board.name_of(place)}")
    shown = screen.press(down)
  }
}

test "Enter does nothing while the swap's prompt shows no day, and Esc gives up" {
  var screen = rainy_screen()
  before = screen.press(home)
  for keys in [
    enter,
    enter,
    " " + enter,
    "w" + backspace + enter,
    backspace + down + delete + enter,
  ] {
    expect screen.press(keys).lines().has("Swap with: _")
  }

  expect screen.press("shelf" + enter).lines().has("Swap with: shelf_  no match")
  expect screen.press(escape) == before and screen.press(enter + "wed" + escape) == before
  expect screen.app.history.revision == 0
}

test "an undo, an edit, a load or the grid ends the swap's prompt" {
  var screen = rainy_screen()
  _ = screen.press(lock + lock + swap_from(3) + "wed")
  match each(0..4) {
    0 => _ = screen.press(undo)
    1 => _ = screen.edit_text(open_editor, "day Wed\n", "")
    2 => screen.app.load(board_of("Mon: 1"))
    else => _ = screen.press(cast_key)
  }

  expect screen.app.mode is :browsing
}

test "the swap's prompt warns of a clash on either day, and of no other" {
  (from, typed, line) = each(
    (0, "wed", "Swap with: wed_  1 of 1  → Wed  Away: Elias."),
    (2, "mon", "Swap with: mon_  1 of 1  → Mon  Away: Elias."),
    (0, "tue", "Swap with: tue_  1 of 1  → Tue"),
    (2, "fri", "Swap with: fri_  1 of 1  → Fri"),
  )
  var screen = rainy_screen()
  expect screen.press(swap_from(from) + typed).lines().has(line)
}

type CastNumber = Int where 8 <= it <= 11
type CastNumbers = List<CastNumber> where it.size <= 4

// Who's away on a day, and the cast of its two strips.
type DayPlan { away: CastNumbers, casts: [CastNumbers; 2] }

test "a swap warns of all who then clash on the two days, each once and in number order" (
  plans: [DayPlan; 3],
) {
  var text = ""
  for at, plan in plans {
    text.add("day Day {at}\n")
    for number in plan.away { text.add("away {number}\n") }
    for row, cast in plan.casts {
      text.add("{at}{row} | Hall | {cast.map(number => "{number}").join(" ")} | 1\n")
    }
  }

  (from, to) = each((0, 2), (2, 1), (1, 1))
  clashing = [8, 9, 10, 11].filter(number => [(from, to), (to, from)].any(((was, now)) => {
    plans[now].away.has(number) and plans[was].casts.any(cast => cast.has(number))
  }))

  names = clashing.map(number => "cast {number}").join(", ")
  ending = if clashing.is_empty() { "→ Day {to}" } else { "→ Day {to}  Away: {names}." }
  var screen = Screen.new(board_text.read(text))
  expect screen.press(swap_from(from) + "{to}").lines().any(line => line.ends_with(ending))
}

test "a swap names a large cast who are away, below its prompt" {
  cast = List.filled_by(50, at => "{at + 1}").join(", ")
  var screen = Screen.new(board_text.read("day Mon\n1 | Hall | {cast} | 1\nday Tue\naway {cast}"))
  shown = screen.press(swap_from(0) + "tue")
  expect shown.contains("→ Tue\nAway: cast 1,") and shown.contains("50.")
}
