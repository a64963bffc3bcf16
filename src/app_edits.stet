// Replacing the whole board, from the editor or from the file.
part of app

pub fn App.text_to_edit(self) -> Text {
  if @mode is :mending(draft) { draft.text } else { board_text.write(@board()) }
}

// Makes what the user wrote in the editor the board, or else keeps it for them to mend.
pub fn App.accept_edit(edit self, text: Str) {
  // The text is never dropped: it's kept whole, or the board is what it says.
  claim if @mode is :mending(draft) {
    draft.text == text and identical(@history, old @history)
  } else {
    board_text.read(text) returns edited
      and (identical(@history.board, edited)
        or identical(@history, old @history)
          and board_text.write(edited) == board_text.write(@history.board))
  }

  // No edit is accepted with a character that couldn't be read. The board's own text is no edit.
  claim if text.contains("\u{fffd}") and text != board_text.write(old @history.board) {
    @mode is :mending(_) and identical(@history, old @history)
  }

  // Only that, a bad line or a lock refuses it.
  claim if board_text.read(text) returns edited
      and rewrite.keeps_locks(old @history.board, edited)
      and (not text.contains("\u{fffd}") or text == board_text.write(old @history.board)) {
    @mode is :browsing
  }

  current = board_text.write(@board())

  // This comes first, since a name that was ruined may also look like a bad line or a broken lock.
  if text != current and board_text.first_unreadable_line(text) is some(bad) {
    return @refuse_edit(text, messages.bad_line(bad, text))
  }

  edited = board_text.read(text) catch bad {
    return @refuse_edit(text, messages.bad_line(bad, text))
  }

  if board_text.write(edited) == current {
    @mode = :browsing
    @notice = messages.nothing_edited
    return
  }

  removed = rewrite.scenes_only_on(@board(), edited)
  show_new_board(edit self, edited, History.rewrite) catch breach {
    return @refuse_edit(text, "{breach.message()}.")
  }

  @notice = messages.edited(removed)
}

fn App.refuse_edit(edit self, text: Str, problem: Str) { @mode = :mending(Draft { text, problem }) }

// The user's text is gone after this.
pub fn App.discard_draft(edit self) { @mode = :browsing }

pub fn App.load(edit self, take board: Board) {
  claim if board_text.write(old board) == board_text.write(old @history.board) {
    identical(@history, old @history)
  } else {
    identical(@history.board, old board) and @history.would_undo_load()
  }

  if board_text.write(board) == board_text.write(@board()) {
    @mode = :browsing
    @notice = messages.nothing_to_load
    return
  }

  show_new_board(edit self, board, History.load)
  @notice = messages.loaded
}

// Has `put` make this the history's board, and then shows it with the cursor where it was. As a
// method, it would have to keep App's claims on every method for any `put` at all.
inline fn show_new_board<E>(
  edit app: App,
  take board: Board,
  put: fn(edit History, take Board) fails E,
) {
  bookmark = app.bookmark()
  put(edit app.history, board)
  app.layout = Layout.of(app.history.board)
  app.return_to(bookmark)
}

// Where the cursor is, in terms that still mean something on a board with other ids.
type Bookmark { scene: Text?, place: Text }

fn App.bookmark(self) -> Bookmark {
  scene = if @selected() is :strip(strip) { some(@board().scenes.at(strip).number) } else { none }
  Bookmark { scene, place: @board().name_of(@selected_place()) }
}

fn App.return_to(edit self, bookmark: Bookmark) {
  claim @mode is :browsing and identical(@history, old @history)

  row: Row = if bookmark.scene is some(number) and @board().find_scene(number) is some(strip) {
    :strip(strip)
  } else if @board().find_day(bookmark.place) is some(day) {
    :banner(:day(day))
  } else {
    :banner(@board().place_at(0))
  }

  @mode = :browsing
  @select(row)
}
