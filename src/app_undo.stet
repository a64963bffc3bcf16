// Undo and redo, and where they take the cursor.
part of app

// Undoing a load saves over someone else's work, so that waits for a yes.
pub fn App.undo_or_ask(edit self) {
  claim identical(@history.versions(), (old @history).versions())

  if @history.would_undo_load() { @mode = :confirming_undo } else { @undo() }
}

pub fn App.decline_undo(edit self) { @mode = :browsing }

pub fn App.undo(edit self) {
  proved require @mode is :confirming_undo or not @history.would_undo_load()
  claim @history.now() == max((old @history).now() - 1, 0)
  claim identical(@history.versions(), (old @history).versions())

  bookmark = @bookmark()
  change = @history.undo() else {
    @notice = messages.nothing_to_undo
    return
  }

  @layout = Layout.of(@history.board)
  @show_replayed("Undone", change, bookmark)
}

pub fn App.redo(edit self) {
  claim @history.now() == min((old @history).now() + 1, @history.versions().size - 1)
  claim identical(@history.versions(), (old @history).versions())

  bookmark = @bookmark()
  change = @history.redo() else {
    @notice = messages.nothing_to_redo
    return
  }

  @layout = Layout.of(@history.board)
  @show_replayed("Redone", change, bookmark)
}

// Goes to what an undo or a redo has changed.
fn App.show_replayed(edit self, verb: Str, change: Change, bookmark: Bookmark) {
  held = @held_strip()
  @notice = messages.replayed(verb, @board(), change)
  match change {
    :move(move) => @select(:strip(move.strip))
    :swap(swap) => @select(:banner(:day(swap.first)))
    :set_lock(day, _) => @select(:banner(:day(day)))
    :set_away(day, number, _) => {
      @select(:banner(:day(day)))
      if @grid_cursor is not none { @grid_cursor = GridCursor(@board(), number, day) }
    }
    :replace(_, _) => return @return_to(bookmark)
  }

  // A strip stays in hand only if it's the one that has moved.
  @mode = if held is some(strip) and @selected() == :strip(strip) {
    :holding(strip)
  } else {
    :browsing
  }
}
