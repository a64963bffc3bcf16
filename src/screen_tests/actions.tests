// What a generated test can do to a Screen. Each test picks its kinds of Action with a `where`.
import ../board_text
import ../keyboard {
  backspace, cast_key, delete, discard, down, end, enter, escape, left, lock, open_editor, pasted,
  redo, reload, right, tab, undo, up,
}
import ../samples
import ./rig { Screen }

pub type Action =
  | press(Key)
  // These keys have cases of their own, so that they come up often.
  | undo
  | redo
  | answer(Answer)
  | find_and(SceneNumber, Gesture)
  | toggle_away(GridRow, GridDay)
  // The text is changed a little in the editor, or replaced there.
  | amend(Amendment)
  | rewrite(Version)
  // Someone else has saved that version, and Ctrl-R is pressed.
  | load(Version)

// With `settle` after it, each of these is at most one step to undo.
pub type Change = Action where it is not :press(_) | :answer(_)
pub type Changes = List<Change> where it.size <= 30

pub type Key = arrow(u8) | letter(u8) | command(u8)
pub type Answer = yes | no | escape
pub type Amendment = add_note | lengthen | add_away(CastNumber)
pub type SceneNumber = Int where 1 <= it <= 5
pub type CastNumber = Int where 0 <= it < 4
pub type GridRow = Int where 0 <= it < 4
pub type GridDay = Int where 0 <= it < 5

// Picks one of the boards that are given to `perform`.
pub type Version = Int where 0 <= it < 12

pub table Gesture | keys: Str {
  move_up         | enter + up
  move_down       | enter + down
  day_before      | enter + left
  day_after       | enter + right
  send            | enter + "tue" + enter
  swap            | escape + right + left + enter + "wed" + enter
  shelve          | escape + delete
  toggle_lock     | lock
}

pub const arrow_keys: List<Text> = [up, down, left, right, enter, enter, end]

pub const letter_keys: List<Text> = [
  "t",
  "m",
  "s",
  "1",
  "k",
  " ",
  backspace,
  escape,
  "Y",
  "N",
  "4",
  tab,
]

pub const command_keys: List<Text> = [delete, lock, undo, redo, discard, pasted("y")]

// The same scenes and days in other orders, so that their ids differ too.
pub const hall_boards: List<Text> = [
  samples.text_of("Mon: 1 2; Tue: 3; Wed: 4; Shelf: 5"),
  samples.text_of("Wed: 5 4; Tue!: 3; Mon: 2; Shelf: 1"),
  samples.text_of("Tue: 4 5 1; Shelf:"),
]

pub fn hall_screen(size: (Int, Int) = (80, 24)) -> Screen {
  Screen.new(board_text.read(hall_boards[0]), size)
}

// Returns the text on the screen afterwards. If the grid was showing, it still is.
pub fn perform(edit screen: Screen, action: Action, boards: [Text] = hall_boards) -> Text {
  is_in_grid = screen.app.grid_cursor is not none
  match action {
    :press(_) | :undo | :redo | :answer(_) => screen.press(action.key())
    :find_and(number, gesture) => {
      there_and_back = if is_in_grid { cast_key } else { "" }
      screen.press("{there_and_back}{number}{gesture.keys}{there_and_back}")
    }
    :toggle_away(row, day) => {
      there_and_back = if is_in_grid { "" } else { cast_key }
      to_cell = up.repeat(6) + left.repeat(6) + down.repeat(row) + right.repeat(day)
      screen.press("{there_and_back}{to_cell} {there_and_back}")
    }
    :amend(amendment) => try_edit(edit screen, amended(screen.app.text_to_edit(), amendment))
    :rewrite(version) => try_edit(edit screen, boards[version % boards.size])
    :load(version) => {
      // As in main, nothing is loaded unless the key gets through.
      _ = screen.press(reload)
      if replace(edit screen.wants_load, false) {
        screen.app.load(board_text.read(boards[version % boards.size]))
      }

      screen.press("")
    }
  }
}

// Adds an undo for each change, and then a redo for each, so that every run meets both.
pub fn with_replay(changes: [Change]) -> List<Change> {
  replay: List<Change> = [:undo, :redo]
  changes + replay.flat_map(change => List.filled(changes.size, change))
}

// Says yes to a question, or else presses Esc, unless that would leave the grid.
pub fn settle(edit screen: Screen) -> Text {
  if screen.app.mode is :confirming_undo { return screen.press("y") }
  screen.press(if screen.app.grid_cursor is none { escape } else { "" })
}

// It's empty for an action that isn't a single key.
pub fn Action.key(self) -> Text {
  match self {
    :press(:arrow(n)) => arrow_keys[n % arrow_keys.size]
    :press(:letter(n)) => letter_keys[n % letter_keys.size]
    :press(:command(n)) => command_keys[n % command_keys.size]
    :undo => undo
    :redo => redo
    :answer(:yes) => "y"
    :answer(:no) => "n"
    :answer(:escape) => escape
    else => ""
  }
}

fn amended(text: Str, amendment: Amendment) -> Text {
  match amendment {
    :add_note => text.replace("day Tue\n", "day Tue\n# Rain\n")
    :lengthen => text.replace("| 3/8", "| 10 7/8")
    :add_away(number) => text.replace("day Mon\n", "day Mon\naway {number}\n")
  }
}

// As in main, nothing is edited unless Ctrl-E opens the editor. An edit that's refused is
// discarded.
fn try_edit(edit screen: Screen, take text: Text) -> Text {
  _ = screen.press(open_editor)
  if screen.session.take_hand_over() {
    screen.app.accept_edit(text)
  } else {
    expect screen.app.mode is :confirming_undo
  }

  screen.press(if screen.app.mode is :mending(_) { discard } else { "" })
}
