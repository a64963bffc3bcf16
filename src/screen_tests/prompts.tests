// An open prompt stays in sight, whatever else is said.
import ../board_text
import ../keyboard { backspace, delete, down, enter, lock, redo, undo, up }
import ../keys
import ../samples
import ./rig { Screen, rainy_screen, swap_from }

test "a lock's message leaves the open prompt in sight" {
  var screen = Screen.new(board_text.read(samples.cafe_week))
  refused = screen.press(enter + "fri" + enter)
  expect refused.contains("Thu is locked")
  expect refused.lines().has("Send to: fri_  1 of 1  → Fri  Away: Zoë.")
  expect screen.press(backspace.repeat(3) + "tue" + enter).contains("Scene 1 is now on Tue.")

  _ = screen.press(swap_from(0) + "tue")
  for message in ["Mon is locked.", "Mon is unlocked."] {
    lines = screen.press(lock).lines()
    expect lines.has(message) and lines.has("Swap with: tue_  1 of 1  → Tue")
  }

  expect screen.press(enter).contains("Swapped Mon and Tue.")
}

// The screen's text without its spaces, so that it doesn't matter where a line was wrapped.
fn squeezed(text: Str) -> Text { text.words().list().join("") }

type PromptLetters = Int where 0 <= it <= 70
type CastSize = Int where 1 <= it <= 20
type Distraction = key(u8) | long_message | save_fails
type Distractions = List<Distraction> where it.size <= 8

test "an open prompt shows what's typed, its day and who's away, beside any other message" (
  name_letters: PromptLetters,
  typed_letters: PromptLetters,
  cast_size: CastSize,
  more_columns: PromptLetters,
  distractions: Distractions,
) {
  set_time_limit(120s)
  letter = each("x", "東")
  name = "Fri\t{letter.repeat(name_letters)}"
  cast = List.filled_by(cast_size, at => "{at + 1}")
  crowd = List.filled_by(90, at => "{at + 1}").join(" ")
  text = "day Mon\naway {crowd}\n1 | Hall | {cast.join(" ")} | 1\nlocked day Thu\n"
    + "day {name}\naway {crowd}"
  var screen = Screen.new(board_text.read(text), (80 + more_columns, 24))

  (title, opening) = each(("Send to", enter), ("Swap with", swap_from(0)))
  typed = "fri {letter.repeat(min(typed_letters, name_letters))}" + " ".repeat(typed_letters)
  away = "Away: {cast.map(number => "cast {number}").join(", ")}."
  _ = screen.press(opening + typed)
  for distraction in distractions + [:key(0)] {
    match distraction {
      :key(n) => _ = screen.press([enter, lock, redo, down, delete][n % 5])
      :long_message => screen.app.notice = :warning("Can't load the file. ".repeat(10))
      :save_fails => screen.app.save_problem = "Not saved: the disk is full"
    }

    shown = squeezed(screen.press(""))
    expect shown.contains(squeezed("{title}: {typed}_  1 of 1  → {name}  {away}"))
    expect shown.contains(squeezed(screen.app.notice.text()))
    expect shown.contains(squeezed(screen.app.save_problem else ""))
    expect shown.ends_with(squeezed(keys.help(screen.app)))
  }
}

test "a search, or a prompt with no match, also stays in sight beside a message" {
  (opening, title) = each(("", "Find"), (enter, "Send to"), (swap_from(0), "Swap with"))
  typed = "z".repeat(each(1, 100))
  var screen = rainy_screen()
  shown = squeezed(screen.press(opening + typed + undo))
  expect shown.contains("nothingtoundo") and shown.contains(squeezed("{title}: {typed}_  no match"))
}

test "with every part too long, a swap's prompt and both messages still fit in 24 rows" {
  cast = List.filled_by(200, at => "{at + 1}").join(" ")
  name = "Fri {"second unit ".repeat(50)}"
  text = "day Mon\naway {cast}\n1 | Hall | {cast} | 1\nday {name}\naway {cast}"
  var screen = Screen.new(board_text.read(text))
  _ = screen.press(swap_from(0) + name)
  screen.app.notice = :warning("Can't load the file. ".repeat(50))
  screen.app.save_problem = "Not saved: the disk is full"

  lines = screen.press("").lines()
  for start in [
    "Not saved:", "Can't load", "Swap with: Fri", "→ Fri", "Away: cast 1,", "↑↓ other",
  ] {
    expect lines.any(line => line.starts_with(start))
  }
}

test "a warning of who's away takes at most three lines for a send, and eight for a swap" {
  (opening, line_count) = each((enter, 3), (swap_from(0), 8))
  cast = List.filled_by(200, at => "{at + 1}").join(" ")
  var screen = Screen.new(board_text.read("day Mon\n1 | Hall | {cast} | 1\nday Tue\naway {cast}"))
  lines = screen.press(opening + "tue").lines()
  expect lines[23 - line_count].starts_with("Away: cast 1,") and lines[22].ends_with("…")
}

test "↑ goes round from the first day that matches to the last" {
  var screen = Screen.new(samples.board_with_days(["Sat", "Tue", "Thu"]))
  expect screen.press(each(enter, swap_from(0)) + "t" + up).contains("3 of 3  → Sat")
}
