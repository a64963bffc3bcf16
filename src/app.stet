// The state of the interface, and what the user can do to it. There are no ports here.
import idmap { Id }
import ./board { Board, Day, Direction, Move, Place, Scene, Slot, Swap }
import ./board_text
import ./grid { Grid }
import ./grid_cursor { GridCursor }
import ./history { Change, History }
import ./layout { Layout, Row }
import ./messages { Notice }
import ./rewrite
import ./search { Search }

// A strip that's held, or a day that's being swapped, is the one at the cursor.
pub type Mode =
  | browsing
  | finding(Search<Id<Scene>>)
  | holding(Id<Scene>)
  | sending(Id<Scene>, Search<Place>)
  | swapping(Id<Day>, Search<Id<Day>>)
  // The board can't change meanwhile, or accepting the draft later would take that change back.
  | mending(Draft)
  // The next step to undo is a load, and the user has been asked whether to go on.
  | confirming_undo

// Text from the editor that wasn't accepted, and why not.
pub data Draft { text: Text, problem: Text }

pub type App {
  pub readonly history: History,
  pub readonly layout: Layout,
  // A position in the layout's rows.
  pub readonly cursor: Size,
  pub readonly mode: Mode = :browsing,
  // There's one while the Day Out of Days is shown in place of the board. That isn't a mode, since
  // it stays behind a question or a draft.
  pub readonly grid_cursor: GridCursor? = none,
  // What came of the last key.
  pub notice: Notice = :nothing,
  // Stays on the screen until a save succeeds.
  pub save_problem: Text? = none,
}
  // The screen is never drawn from a layout that's out of date.
  claim @layout.lists(@history.board)
  // No strip is held, and no search goes on, behind the grid.
  claim @grid_cursor is none or @mode is :browsing | :mending(_) | :confirming_undo
  // Only Ctrl-Z brings up the question.
  claim every method except [undo_or_ask] {
    @mode is not :confirming_undo or old @mode is :confirming_undo
  }

  // As in History, only putting back a whole board with its own locks is left out.
  claim every method except [undo, undo_or_ask, redo, load] {
    rewrite.keeps_locks(old @history.board, @history.board)
  }

  // No change escapes undo, or goes unnoticed when it's time to save.
  claim every method except [undo, undo_or_ask, redo] {
    identical(@history, old @history) or @history.follows(old @history)
  }

  claim every method {
    @history.revision > old @history.revision or identical(@history, old @history)
  }

// True if the strip has gone to that slot as one change, or a lock is in its way and nothing has.
pub spec fn App.has_moved(self, earlier: App, strip: Id<Scene>, slot: Slot) -> Bool {
  before = earlier.history.board
  if before.is_blocked(strip, slot.place) { return identical(@history, earlier.history) }
  before.puts_in_slot(strip, slot, @history.board) and @history.follows(earlier.history)
}

pub spec fn App.has_stepped(self, earlier: App, strip: Id<Scene>, direction: Direction) -> Bool {
  match earlier.history.board.arrow_slot(strip, direction) {
    some(slot) => @has_moved(earlier, strip, slot)
    none => identical(@history, earlier.history)
  }
}

pub spec fn App.has_sent(self, earlier: App, strip: Id<Scene>, to: Place) -> Bool {
  before = earlier.history.board
  if before.place_of(strip) == to { return identical(@history, earlier.history) }
  @has_moved(earlier, strip, before.last_slot(strip, to))
}

// True if the days have traded strips as one change, or else nothing has changed, because there's
// nothing to swap or a lock is in the way.
pub spec fn App.has_swapped(self, earlier: App, swap: Swap) -> Bool {
  before = earlier.history.board
  if before.swap_moves_nothing(swap) or before.is_swap_blocked(swap) {
    return identical(@history, earlier.history)
  }

  before.trades_strips(swap, @history.board) and @history.follows(earlier.history)
}

pub fn App.new(take board: Board) -> App {
  listed = Layout.of(board)
  cursor = listed.rows.find_where(row => row is :strip(_)) else 0
  App { history: History.new(board), layout: listed, cursor }
}

pub fn App.board(self) -> read Board { @history.board }

pub fn App.grid(self) -> Grid { Grid.of(@board(), @layout.sections) }

pub fn App.selected(self) -> Row { @layout.rows[@cursor] }

pub fn App.selected_place(self) -> Place {
  match @selected() {
    :banner(place) => place
    :strip(strip) => @board().place_of(strip)
  }
}

pub fn App.held_strip(self) -> Id<Scene>? {
  if @mode is :holding(strip) | :sending(strip, _) { strip } else { none }
}

// The cursor stops at the first and last rows.
pub fn App.move_cursor(edit self, rows: Int) {
  @cursor = (@cursor + rows).clamp(0, @layout.rows.size - 1)
}

// Goes to the banner of an earlier or a later day, or of the shelf.
pub fn App.jump_days(edit self, days: Int) {
  position = @board().position_of(@selected_place()) + days
  if @layout.sections.get(position)?.place is some(place) { @select(:banner(place)) }
}

// Jumps to the strip that best matches what has been typed so far.
pub fn App.find(edit self, typed: Str) {
  proved require @grid_cursor is none

  @mode = if typed.is_blank() { :browsing } else { :finding(search.for_strips(@board(), typed)) }
  @cycle_matches(0)
}

// Looks for the day that the held strip is to be sent to.
pub fn App.name_destination(edit self, strip: Id<Scene>, typed: Str) {
  proved require @grid_cursor is none

  @mode = if typed.is_blank() {
    :holding(strip)
  } else {
    :sending(strip, search.for_places(@board(), typed))
  }
}

// Looks for the day whose strips this one is to take.
pub fn App.name_other_day(edit self, day: Id<Day>, typed: Str) {
  proved require @grid_cursor is none

  @mode = :swapping(day, search.for_days(@board(), typed))
}

pub fn App.cycle_matches(edit self, steps: Int) {
  if edit @mode is :sending(_, places) { return places.cycle(steps) }
  if edit @mode is :swapping(_, days) { return days.cycle(steps) }
  :finding(strips) = edit @mode else return
  strips.cycle(steps)
  if strips.chosen() is some(strip) { @select(:strip(strip)) }
}

// Picks up the selected strip, or starts a swap from a day's banner.
pub fn App.pick_up(edit self) {
  proved require @grid_cursor is none

  match @selected() {
    :strip(strip) => @mode = :holding(strip)
    :banner(:day(day)) => @name_other_day(day, "")
    :banner(:shelf) => @notice = messages.no_strip_to_pick_up
  }
}

// Puts down the strip that's held, ends a search where it is, discards a draft or answers no.
pub fn App.browse(edit self) { @mode = :browsing }

pub fn App.open_grid(edit self) {
  place = @selected_place()
  column = if place is :shelf { 0 } else { @board().position_of(place) }
  @browse()
  @grid_cursor = GridCursor.at(@board(), @grid(), 0, column)
}

pub fn App.close_grid(edit self) { @grid_cursor = none }

pub fn App.move_in_grid(edit self, rows: Int, days: Int) {
  cursor = @grid_cursor else return
  grid = @grid()
  (row, column) = (cursor.row_in(grid) + rows, cursor.column_in(@board()) + days)
  @grid_cursor = GridCursor.at(@board(), grid, row, column)
}

// Makes the grid's selected character away on its selected day, or free again.
pub fn App.toggle_away(edit self) {
  claim @history.board.has_same_schedule(old @history.board)

  cursor = @grid_cursor else return
  grid = @grid()
  place = @board().place_at(cursor.column_in(@board()))
  (some(number), :day(day)) = (grid.rows.get(cursor.row_in(grid))?.number, place) else {
    @notice = messages.no_cell
    return
  }

  @history.toggle_away(day, number)
  proof layout.only_strips_show(@layout, old @history.board, @history.board)
  @notice = :news(messages.away_state(@board(), day, number))
}

pub fn App.step(edit self, strip: Id<Scene>, direction: Direction) {
  claim @has_stepped(old self, strip, direction)

  if @board().step(strip, direction) is some(move) {
    _ = @try_move(move)
  } else {
    @notice = messages.no_further
  }
}

pub fn App.shelve(edit self) {
  claim if (old self).selected() is :strip(strip) { @has_sent(old self, strip, :shelf) }

  :strip(strip) = @selected() else {
    @notice = messages.no_strip_to_shelve
    return
  }

  @send(strip, :shelf)
}

// Makes a strip the last one in a place, and puts it down there.
pub fn App.send(edit self, strip: Id<Scene>, to: Place) {
  claim @has_sent(old self, strip, to)

  if @board().place_of(strip) == to {
    @notice = messages.already_there(@board(), strip, to)
  } else if not @try_move(@board().move_to_end(strip, to), messages.sent(@board(), strip, to)) {
    return
  }

  @browse()
}

// If the move is made, the user is told `news`, and of any change in the hold days.
fn App.try_move(edit self, move: Move, news: Str = "") -> Bool {
  claim every slot: Slot {
    if (old @history.board).aims_at(move, move.strip, slot) {
      @has_moved(old self, move.strip, slot)
    }
  }

  holds_before = @grid().all_hold_days()
  @history.move(move) catch locked {
    @notice = messages.refusal(@board(), locked)
    return false
  }

  prove every slot: Slot {
    if (old @history.board).aims_at(move, move.strip, slot) {
      (old @history.board).puts_in_slot(move.strip, slot, @history.board)
    }
  } by {
    board.move_fills_slot(old @history.board, move, slot, @history.board)
  }

  @layout = Layout.of(@history.board)
  @select(:strip(move.strip))
  @notice = messages.with_hold_days(news, holds_before, @grid().all_hold_days())
  true
}

// Gives each day the other's strips, and ends the prompt unless a lock refuses.
pub fn App.swap(edit self, swap: Swap) {
  claim @has_swapped(old self, swap)

  if @board().has_nothing_to_swap(swap) {
    @browse()
    @notice = messages.nothing_to_swap
    return
  }

  holds_before = @grid().all_hold_days()
  @history.swap(swap) catch locked {
    @notice = messages.refusal(@board(), locked)
    return
  }

  proof board.swap_trades_strips(old @history.board, swap, @history.board)
  @layout = Layout.of(@history.board)
  @browse()
  @select(:banner(:day(swap.first)))
  news = messages.swapped(@board(), swap)
  @notice = messages.with_hold_days(news, holds_before, @grid().all_hold_days())
}

pub fn App.toggle_lock(edit self) {
  :day(day) = @selected_place() else {
    @notice = messages.shelf_has_no_lock
    return
  }

  @history.toggle_lock(day)
  proof layout.only_strips_show(@layout, old @history.board, @history.board)
  if @mode is :finding(_) { @browse() }
  @notice = :news(messages.lock_state(@board(), day))
}

pub fn App.text_to_edit(self) -> Text {
  if @mode is :mending(draft) { draft.text } else { board_text.write(@board()) }
}

// Makes what the user wrote in the editor the board, or else keeps it for them to mend.
pub fn App.accept_edit(edit self, text: Str) {
  // The text is never dropped: it's kept whole, or the board is what it says.
  claim if @mode is :mending(draft) {
    draft.text == text and identical(@history, old @history)
  } else {
    board_text.read(text) returns edited
      and (identical(@history.board, edited)
        or identical(@history, old @history)
          and board_text.write(edited) == board_text.write(@history.board))
  }

  // No edit is accepted with a character that couldn't be read. The board's own text is no edit.
  claim if text.contains("\u{fffd}") and text != board_text.write(old @history.board) {
    @mode is :mending(_) and identical(@history, old @history)
  }

  // Only that, a bad line or a lock refuses it.
  claim if board_text.read(text) returns edited
      and rewrite.keeps_locks(old @history.board, edited)
      and (not text.contains("\u{fffd}") or text == board_text.write(old @history.board)) {
    @mode is :browsing
  }

  current = board_text.write(@board())

  // This comes first, since a name that was ruined may also look like a bad line or a broken lock.
  if text != current and board_text.first_unreadable_line(text) is some(bad) {
    return @refuse_edit(text, messages.bad_line(bad, text))
  }

  edited = board_text.read(text) catch bad {
    return @refuse_edit(text, messages.bad_line(bad, text))
  }

  if board_text.write(edited) == current {
    @browse()
    @notice = messages.nothing_edited
    return
  }

  bookmark = @bookmark()
  removed = rewrite.scenes_only_on(@board(), edited)
  @history.rewrite(edited) catch breach { return @refuse_edit(text, "{breach.message()}.") }
  @layout = Layout.of(@history.board)
  @show_new_board(bookmark)
  @notice = messages.edited(removed)
}

fn App.refuse_edit(edit self, text: Str, problem: Str) { @mode = :mending(Draft { text, problem }) }

pub fn App.load(edit self, take board: Board) {
  claim if board_text.write(old board) == board_text.write(old @history.board) {
    identical(@history, old @history)
  } else {
    identical(@history.board, old board) and @history.would_undo_load()
  }

  if board_text.write(board) == board_text.write(@board()) {
    @browse()
    @notice = messages.nothing_to_load
    return
  }

  bookmark = @bookmark()
  @history.load(board)
  @layout = Layout.of(@history.board)
  @show_new_board(bookmark)
  @notice = messages.loaded
}

// Undoing a load saves over someone else's work, so that waits for a yes.
pub fn App.undo_or_ask(edit self) {
  claim identical(@history.versions(), (old @history).versions())

  if @history.would_undo_load() { @mode = :confirming_undo } else { @undo() }
}

pub fn App.undo(edit self) {
  proved require @mode is :confirming_undo or not @history.would_undo_load()
  claim @history.now() == max((old @history).now() - 1, 0)
  claim identical(@history.versions(), (old @history).versions())

  bookmark = @bookmark()
  change = @history.undo() else {
    @notice = messages.nothing_to_undo
    return
  }

  @layout = Layout.of(@history.board)
  @show_replayed("Undone", change, bookmark)
}

pub fn App.redo(edit self) {
  claim @history.now() == min((old @history).now() + 1, @history.versions().size - 1)
  claim identical(@history.versions(), (old @history).versions())

  bookmark = @bookmark()
  change = @history.redo() else {
    @notice = messages.nothing_to_redo
    return
  }

  @layout = Layout.of(@history.board)
  @show_replayed("Redone", change, bookmark)
}

// Goes to what an undo or a redo has changed.
fn App.show_replayed(edit self, verb: Str, change: Change, bookmark: Bookmark) {
  held = @held_strip()
  @notice = messages.replayed(verb, @board(), change)
  match change {
    :move(move) => @select(:strip(move.strip))
    :swap(swap) => @select(:banner(:day(swap.first)))
    :set_lock(day, _) => @select(:banner(:day(day)))
    :set_away(day, number, _) => {
      @select(:banner(:day(day)))
      if @grid_cursor is not none { @grid_cursor = GridCursor(@board(), number, day) }
    }
    :replace(_, _) => return @show_new_board(bookmark)
  }

  // A strip stays in hand only if it's the one that has moved.
  @mode = if held is some(strip) and @selected() == :strip(strip) {
    :holding(strip)
  } else {
    :browsing
  }
}

// Where the cursor is, in terms that still mean something on a board with other ids.
type Bookmark { scene: Text?, place: Text }

fn App.bookmark(self) -> Bookmark {
  scene = if @selected() is :strip(strip) { some(@board().scenes.at(strip).number) } else { none }
  Bookmark { scene, place: @board().name_of(@selected_place()) }
}

fn App.show_new_board(edit self, bookmark: Bookmark) {
  claim @mode is :browsing and identical(@history, old @history)

  row: Row = if bookmark.scene is some(number) and @board().find_scene(number) is some(strip) {
    :strip(strip)
  } else if @board().find_day(bookmark.place) is some(day) {
    :banner(:day(day))
  } else {
    :banner(@board().place_at(0))
  }

  @browse()
  @select(row)
}

fn App.select(edit self, row: Row) {
  @cursor = @layout.rows.find(row) else panic("every place and strip has a row")
}
