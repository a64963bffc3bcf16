// What becomes of the text that comes back from the editor.
import ../board_text
import ../keyboard { delete, discard, down, enter, escape, lock, open_editor, undo }
import ../samples { board_of }
import ./rig { Screen, kitchen_screen, week_screen }

test "a note from the editor is shown, and can be undone" {
  var screen = week_screen()
  _ = screen.press(down)
  shown = screen.edit_text(open_editor, "7/8\n", "7/8\n# Check the tide\n")
  expect shown.contains("Check the tide") and shown.contains("› 12 ")
  expect not screen.press(undo).contains("Check the tide")
}

test "an edit that changes nothing leaves nothing to undo" {
  var screen = week_screen()
  expect screen.edit_text(open_editor, "day Mon", "DAY  Mon").contains("Nothing was changed.")
  expect screen.press(undo).contains("nothing to undo")
}

test "notes below a cast line stay there, through a restart and a move" {
  var screen = Screen.new(board_text.read(samples.second_draft))
  notes = "# Not free on Tuesdays\n# Needs a wig\n"
  _ = screen.edit_text(open_editor, "cast 1 Mara\n", "cast 1 Mara\n{notes}")

  screen = Screen.new(board_text.read(screen.app.text_to_edit()))
  expect screen.press("4" + escape + delete).contains("Scene 4 is now on Shelf.")
  expect screen.app.text_to_edit().contains("# Second draft\ncast 1 Mara\n{notes}cast 2 O’Brien\n")
}

test "a ;; line of the user's own becomes a note, and the help lines don't" {
  var screen = Screen.new(board_text.read(samples.second_draft))
  before = screen.app.text_to_edit()
  _ = screen.press(down)
  shown = screen.edit_text(open_editor, "2/8\n", "2/8\n;; ring the harbour master\n")
  expect shown.contains("EXT. PIER - DAY *") and shown.contains("\nring the harbour master")
  expect screen.app.text_to_edit()
    == before.replace("2/8\n", "2/8\n       # ring the harbour master\n")
}

test "a scene that an edit removes is named" {
  var screen = week_screen()
  expect screen.edit_text(open_editor, "\n1 ", "\n;; ").contains("Removed 1 scene (^Z to undo): 1")
  expect screen.press(undo).contains("Undone.") and screen.outline() == samples.week_outline
}

test "if an edit removes the selected strip, the cursor goes to its day, or else to the first" {
  var screen = kitchen_screen()
  _ = screen.press("3" + escape)
  text = screen.app.text_to_edit()
  kept = text.lines().filter(line => not line.starts_with("2 ") and not line.starts_with("3 "))
  shown = screen.edit_text(open_editor, text, kept.join("\n"))
  expect shown.lines().has("Removed 2 scenes (^Z to undo): 2, 3") and shown.contains("› ━━ Tue")

  again = screen.edit_text(open_editor, "day Tue\n", "")
  expect again.lines().has("The board is updated.") and again.contains("› ━━ Mon")
}

test "one edit may renumber a scene and take it across a locked day, and names the one removed" {
  var screen = Screen.new(board_of("Mon: 1; Tue!:; Wed:"))
  screen.app.accept_edit(samples.text_of("Mon:; Tue!:; Wed: 2"))
  expect screen.press("").contains("Removed 1 scene (^Z to undo): 1")
  expect screen.outline() == "Mon:; Tue!:; Wed: 2; Shelf:"
}

test "an edit with a mistake is kept until it's mended" {
  var screen = week_screen()
  _ = screen.press(lock)
  shown = screen.edit_text(open_editor, "7/8\n", "7/9\n# Check the tide\n")
  expect shown.contains("Line 12: a length is written as") and shown.contains("| 7/9")

  _ = screen.press(undo + lock + delete + escape + "x")
  expect screen.outline() == "Mon!: 1 12; Tue: 2; Wed!: 3; Thu:; Shelf: 21"
  expect screen.edit_text(enter, "7/9", "6/8").contains("The board is updated.")
  expect screen.press("pier" + escape).contains("Check the tide")
}

test "a character that couldn't be read is named by its first line, whatever else is wrong" (
  first: Size,
  later: Size,
) {
  var screen = Screen.new(board_text.read(samples.cafe_week))
  var lines = screen.app.text_to_edit().lines().map(line => "{line}")
  at = first % lines.size
  for line in [at, at + later % (lines.size - at)] { lines[line].add("�") }
  lines[0] = each("", "shopping list") + lines[0]

  screen.app.accept_edit(lines.join(each("\n", "\r\n")))
  shown = screen.press("")
  expect shown.contains("Line {at + 1}: ") and shown.contains("UTF-8")
  expect screen.app.history.revision == 0
}

test "an edit can't take a strip across a locked day, and can be discarded" {
  var screen = week_screen()
  shown = screen.edit_text(open_editor, "day Tue\n", "day Tue\nlocked day Wed\nday Fri\n")
  expect shown.contains("another day has that name")
  expect screen.edit_text(enter, "locked day Wed\n3", "3").contains("Wed is locked, so scene 2")
  expect not screen.press(discard).contains("Your edit")
    and screen.outline() == samples.week_outline
}

// The text of a board, with two days' names in each other's places.
fn with_names_swapped(text: Str, a: Str, b: Str) -> Text {
  text
    .replace("day {a}\n", "day ?\n")
    .replace("day {b}\n", "day {a}\n")
    .replace("day ?\n", "day {b}\n")
}

test "an edit can't take a day's name across a locked day, even if that day is empty" {
  draft = samples.second_draft
  eve = "day New Year’s Eve\n"
  edited = each(
    with_names_swapped(draft, "Mon", "Wed"),
    draft.replace(eve, "").replace("day Mon\n", "{eve}day Mon\n"),
  )
  var screen = Screen.new(board_text.read(draft))
  screen.app.accept_edit(edited)
  expect screen.press("").contains("Tue is locked") and screen.app.text_to_edit() == edited
  expect screen.outline() == "Mon: 1 2; Tue!: 3; Wed: 4; New Year’s Eve:; Shelf:"
}

test "days may be renamed, and swap names on their own side of a locked day" {
  draft = samples.second_draft
  (edited, outline) = each(
    (
      with_names_swapped(draft, "Wed", "New Year’s Eve"),
      "Mon: 1 2; Tue!: 3; New Year’s Eve: 4; Wed:; Shelf:",
    ),
    (draft.replace("day Mon", "day Sun"), "Sun: 1 2; Tue!: 3; Wed: 4; New Year’s Eve:; Shelf:"),
  )
  var screen = Screen.new(board_text.read(draft))
  screen.app.accept_edit(edited)
  expect screen.press("").contains("The board is updated.") and screen.outline() == outline
}
