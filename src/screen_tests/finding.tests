// Finding a strip by typing.
import ../board_text
import ../keyboard { backspace, down, enter, escape, home, tab, up }
import ../samples
import ./rig { Screen, kitchen_screen, week_screen }

test "typed letters jump to a strip, and the arrows go through the other matches" {
  var screen = week_screen()
  first = screen.press("kitch")
  expect first.contains("Find: kitch_  1 of 2")
    and first.contains("› 1 ")
    and first.contains("• 21 ")
  expect screen.press(down).contains("› 21 ")
  expect screen.press(escape + up).contains("› ━━ Shelf")
}

test "a strip that's found is picked up, but nothing is when there's no match" {
  var screen = week_screen()
  expect screen.press("lampé" + "x" + enter).contains("Find: lampéx_  no match")
  expect screen.press(backspace + backspace + enter + up).contains("↕ 2 ")
  expect screen.outline() == "Mon: 1 12 2; Tue:; Wed!: 3; Thu:; Shelf: 21"
}

test "a straight apostrophe finds curly ones, which stay as they were written" {
  var screen = Screen.new(board_text.read(samples.second_draft))
  for (typed, number) in [("o'brien", 2), ("mara's", 1)] {
    shown = screen.press(escape + typed)
    expect shown.contains("Find: {typed}_  1 of 1") and shown.contains("› {number} ")
  }

  expect screen.press(escape + "4" + enter + "new year's" + enter).contains("now on New Year’s Eve")
  expect screen.outline() == "Mon: 1 2; Tue!: 3; Wed:; New Year’s Eve: 4; Shelf:"
  saved = screen.app.text_to_edit()
  expect saved.count("’") == 3 and not saved.contains("'")
}

test "Tab goes round the matches of a search, a send and a swap, and ↑ goes back" {
  var screen = kitchen_screen()
  expect screen.press("kit").contains("› 1 ")
  shown = screen.press(tab)
  expect shown.lines().has("Find: kit_  2 of 2") and shown.contains("› 3 ")
  expect screen.press(tab).contains("› 1 ") and screen.press(up).contains("› 3 ")

  expect screen.press(enter + "t" + tab).lines().has("Send to: t_  2 of 2  → Thu")
  held = screen.press(backspace)
  expect held.contains("↕ 3 ") and held.lines().has("Type a day's name to send the strip there.")

  expect screen.press(escape + home + enter + "t" + tab).lines().has("Swap with: t_  2 of 2  → Thu")
}
