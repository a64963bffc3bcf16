// What App and its keys say to the user.
import idmap { Id }
import ./board { Board, Day, Locked, Place, Scene, Swap }
import ./board_text { BadLine }
import ./history { Change }

pub type Notice = nothing | news(Text) | warning(Text)

pub fn Notice.text(self) -> Str {
  if self is :news(text) | :warning(text) { text } else { "" }
}

pub const no_strip_to_pick_up: Notice = :warning("Select a strip to pick up.")
pub const no_strip_to_shelve: Notice = :warning("Select a strip to shelve.")
pub const no_further: Notice = :warning("The strip can't go any further that way.")
pub const nothing_to_swap: Notice = :news("Nothing to swap.")
pub const shelf_has_no_lock: Notice = :warning("The shelf can't be locked.")
pub const no_cell: Notice = :warning("Press ^E to write in days and cast.")
pub const nothing_edited: Notice = :news("Nothing was changed.")
pub const nothing_to_load: Notice = :news("The file has the same board, so nothing was changed.")
pub const loaded: Notice = :news("The file is loaded. ^Z puts your own board back in its place.")
pub const nothing_to_undo: Notice = :warning("There's nothing to undo.")
pub const nothing_to_redo: Notice = :warning("There's nothing to redo.")

pub fn already_there(board: Board, strip: Id<Scene>, place: Place) -> Notice {
  :news("Scene {board.scenes.at(strip).number} is already on {board.name_of(place)}.")
}

pub fn refusal(board: Board, locked: Locked) -> Notice {
  name = board.name_of(:day(locked.day))
  :warning("{name} is locked: no strip moves into, out of or across it.")
}

pub fn sent(board: Board, strip: Id<Scene>, place: Place) -> Text {
  "Scene {board.scenes.at(strip).number} is now on {board.name_of(place)}."
}

pub fn swapped(board: Board, swap: Swap) -> Text { "Swapped {both_days(board, swap)}." }

// `news` may be empty.
pub fn with_hold_days(news: Str, before: Int, after: Int) -> Notice {
  if before != after {
    return :news("{news} Hold days: {before} → {after}.".trim_start())
  }

  if news.is_empty() { :nothing } else { :news(news) }
}

pub fn lock_state(board: Board, id: Id<Day>) -> Text {
  day = board.days.at(id)
  if day.is_locked { "{day.name} is locked." } else { "{day.name} is unlocked." }
}

pub fn away_state(board: Board, day: Id<Day>, number: Int) -> Text {
  state = if board.is_away(number, :day(day)) { "away" } else { "free" }
  "{board.character_name(number)} is {state} on {board.days.at(day).name}."
}

// `removed` has the numbers of the scenes that the edit took out.
pub fn edited(removed: [Text]) -> Notice {
  if removed.is_empty() { return :news("The board is updated.") }
  :warning("Removed {removed.size.with_noun("scene", "scenes")} (^Z to undo): {removed.join(", ")}")
}

pub fn bad_line(bad: BadLine, text: Str) -> Text {
  "Line {bad.number}: {bad.problem.message}.\n\n{text.lines()[bad.number - 1].trim()}"
}

// What an undo or a redo has just done to this board.
pub fn replayed(verb: Str, board: Board, change: Change) -> Notice {
  effect = match change {
    :move(move) => "Scene {board.scenes.at(move.strip).number} is on {board.name_of(move.to)}."
    :swap(swap) => "{both_days(board, swap)} traded strips."
    :set_lock(day, _) => lock_state(board, day)
    :set_away(day, number, _) => away_state(board, day, number)
    :replace(_, _) => "The whole board was replaced."
  }

  :news("{verb}. {effect}")
}

fn both_days(board: Board, swap: Swap) -> Text {
  "{board.days.at(swap.first).name} and {board.days.at(swap.second).name}"
}
