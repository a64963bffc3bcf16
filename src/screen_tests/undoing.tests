// Undo and redo, and the question that comes before a load is undone.
import ../board_text
import ../keyboard { delete, down, enter, escape, lock, redo, right, undo, up }
import ../samples { board_of }
import ./actions {
  Action, Changes, arrow_keys, command_keys, hall_screen, letter_keys, perform, settle,
}
import ./rig { week_screen }

test "undo and redo go to what they change" {
  var screen = week_screen()
  _ = screen.press(lock + right + down + delete + up)
  expect screen.press(undo).contains("› 2 ")
  expect screen.press(undo).contains("Undone. Mon is unlocked.")
  expect screen.press(undo).contains("nothing to undo") and screen.outline() == samples.week_outline
  expect screen.press(redo + redo).contains("Redone. Scene 2 is on Shelf.")
  expect screen.outline() == "Mon!: 1 12; Tue:; Wed!: 3; Thu:; Shelf: 21 2"
}

test "an undo keeps a strip in hand, but doesn't swap it for another" {
  var screen = week_screen()
  expect screen.press(enter + down + undo).contains("↕ 1 ")
  expect screen.press(down + enter + up + enter + undo).contains("› 1 ")
}

type Keystroke = Action where it is :press(_) | :amend(:add_note)

test "whatever is pressed, undoing it all brings back the first board" (
  keystrokes: List<Keystroke>,
) {
  var screen = week_screen()
  for action in keystrokes.first_items(40) {
    _ = perform(edit screen, action)
    expect screen.app.layout.sections == screen.app.board().sections()
    if screen.app.held_strip() is some(strip) { expect screen.app.selected() == :strip(strip) }
  }

  _ = screen.press(undo.repeat(min(keystrokes.size, 40)))
  expect screen.app.text_to_edit() == board_text.write(board_text.read(samples.week))
}

test "nothing is a step to undo unless it changes the board" (changes: Changes) {
  var screen = hall_screen()
  for change in changes {
    (revision, text) = (screen.app.history.revision, screen.app.text_to_edit())
    _ = perform(edit screen, change)
    _ = settle(edit screen)
    expect (screen.app.history.revision == revision) == (screen.app.text_to_edit() == text)
  }
}

test "after the file is loaded twice, one undo puts the user's own board back" {
  var screen = week_screen()
  for _ in 0..2 { screen.app.load(board_of("Mon: 1")) }
  _ = screen.press(undo + "y")
  expect screen.outline() == samples.week_outline
}

test "no other key answers the question, or does anything while it waits" {
  key = each((arrow_keys + letter_keys + command_keys).filter(other => other != escape))
  var screen = week_screen()
  screen.app.load(board_of("Mon: 1 2; Tue:"))
  asked = screen.press(undo)
  expect asked.contains(samples.undo_question) and screen.press(key) == asked
}

type Step { text: Text, is_load: Bool = false }
type UndoAction = Action where it is not :find_and(_, _) | :toggle_away(_, _) | :amend(_)
type UndoActions = List<UndoAction> where it.size <= 30

test "whatever is pressed, a load is undone only by a yes, and nothing else asks" (
  actions: UndoActions,
) {
  var screen = hall_screen()
  var steps: List<Step> = [Step { text: screen.app.text_to_edit() }], now = 0, is_asking = false

  // The ending goes back through every step, so that each run meets the loads that it has made.
  step_back: List<UndoAction> = [:undo, :answer(:yes)]
  ending = actions.flat_map(_ => step_back)
  for action in actions + ending {
    shown = perform(edit screen, action)
    (key, text) = (action.key(), screen.app.text_to_edit())
    if is_asking {
      if key == "y" { now -= 1 }
      is_asking = key != "y" and key != "n" and key != escape
    } else if key == undo {
      if steps[now].is_load { is_asking = true } else { now = max(now - 1, 0) }
    } else if key == redo {
      now = min(now + 1, steps.size - 1)
    } else if text != steps[now].text {
      now += 1
      steps.truncate(now)
      steps.push(Step { text, is_load: action is :load(_) })
    }

    expect text == steps[now].text and shown.contains(samples.undo_question) == is_asking
  }

  expect now == 0
}
