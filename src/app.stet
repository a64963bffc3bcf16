// The state of the interface, and what the user can do to it. There are no ports here.
import idmap { Id }
import ./board { Board, Day, Direction, Move, Place, Scene, Slot, Swap }
import ./board_text
import ./grid { Grid }
import ./grid_cursor { GridCursor }
import ./history { Change, History }
import ./layout { Layout, Row }
import ./messages { Notice }
import ./rewrite
import ./search { Search }

part app_edits, app_grid, app_moves, app_searches, app_specs, app_undo

// A strip that's held, or a day that's being swapped, is the one at the cursor.
pub type Mode =
  | browsing
  | finding(Search<Id<Scene>>)
  | holding(Id<Scene>)
  | sending(Id<Scene>, Search<Place>)
  | swapping(Id<Day>, Search<Id<Day>>)
  // The board can't change meanwhile, or accepting the draft later would take that change back.
  | mending(Draft)
  // The next step to undo is a load, and the user has been asked whether to go on.
  | confirming_undo

// Text from the editor that wasn't accepted, and why not.
pub data Draft { text: Text, problem: Text }

pub type App {
  pub readonly history: History,
  pub readonly layout: Layout,
  // A position in the layout's rows.
  pub readonly cursor: Size,
  pub readonly mode: Mode = :browsing,
  // There's one while the Day Out of Days is shown in place of the board. That isn't a mode, since
  // it stays behind a question or a draft.
  pub readonly grid_cursor: GridCursor? = none,
  // What came of the last key.
  pub notice: Notice = :nothing,
  // Stays on the screen until a save succeeds.
  pub save_problem: Text? = none,
}
  // The screen is never drawn from a layout that's out of date.
  claim @layout.lists(@history.board)
  // No strip is held, and no search goes on, behind the grid.
  claim @grid_cursor is none or @mode is :browsing | :mending(_) | :confirming_undo
  // Only Ctrl-Z brings up the question.
  claim every method except [undo_or_ask] {
    @mode is not :confirming_undo or old @mode is :confirming_undo
  }

  // As in History, only putting back a whole board with its own locks is left out.
  claim every method except [undo, undo_or_ask, redo, load] {
    rewrite.keeps_locks(old @history.board, @history.board)
  }

  // No change escapes undo, or goes unnoticed when it's time to save.
  claim every method except [undo, undo_or_ask, redo] {
    identical(@history, old @history) or @history.follows(old @history)
  }

  claim every method {
    @history.revision > old @history.revision or identical(@history, old @history)
  }

pub fn App.new(take board: Board) -> App {
  listed = Layout.of(board)
  cursor = listed.rows.find_where(row => row is :strip(_)) else 0
  App { history: History.new(board), layout: listed, cursor }
}

pub fn App.board(self) -> read Board { @history.board }

pub fn App.selected(self) -> Row { @layout.rows[@cursor] }

pub fn App.selected_place(self) -> Place {
  match @selected() {
    :banner(place) => place
    :strip(strip) => @board().place_of(strip)
  }
}

pub fn App.held_strip(self) -> Id<Scene>? {
  if @mode is :holding(strip) | :sending(strip, _) { strip } else { none }
}

// The cursor stops at the first and last rows.
pub fn App.move_cursor(edit self, rows: Int) {
  @cursor = (@cursor + rows).clamp(0, @layout.rows.size - 1)
}

// Goes to the banner of an earlier or a later day, or of the shelf.
pub fn App.jump_days(edit self, days: Int) {
  position = @board().position_of(@selected_place()) + days
  if @layout.sections.get(position)?.place is some(place) { @select(:banner(place)) }
}

// Puts down the strip that's held, or ends a search or a prompt where it is.
pub fn App.browse(edit self) { @mode = :browsing }

fn App.select(edit self, row: Row) {
  @cursor = @layout.rows.find(row) else panic("every place and strip has a row")
}
