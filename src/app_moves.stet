// Moving strips, swapping days and locking them.
part of app

pub fn App.hold(edit self, strip: Id<Scene>) {
  proved require @grid_cursor is none

  @mode = :holding(strip)
}

pub fn App.step(edit self, strip: Id<Scene>, direction: Direction) {
  claim @has_stepped(old self, strip, direction)

  if @board().step(strip, direction) is some(move) {
    _ = @try_move(move)
  } else {
    @notice = messages.no_further
  }
}

pub fn App.shelve(edit self) {
  claim if (old self).selected() is :strip(strip) { @has_sent(old self, strip, :shelf) }

  :strip(strip) = @selected() else {
    @notice = messages.no_strip_to_shelve
    return
  }

  @send(strip, :shelf)
}

// Makes a strip the last one in a place, and puts it down there.
pub fn App.send(edit self, strip: Id<Scene>, to: Place) {
  claim @has_sent(old self, strip, to)

  if @board().place_of(strip) == to {
    @notice = messages.already_there(@board(), strip, to)
  } else if not @try_move(@board().move_to_end(strip, to), messages.sent(@board(), strip, to)) {
    return
  }

  @browse()
}

// If the move is made, the user is told `news`, and of any change in the hold days.
fn App.try_move(edit self, move: Move, news: Str = "") -> Bool {
  claim every slot: Slot {
    if (old @history.board).aims_at(move, move.strip, slot) {
      @has_moved(old self, move.strip, slot)
    }
  }

  holds_before = @grid().all_hold_days()
  @history.move(move) catch locked {
    @notice = messages.refusal(@board(), locked)
    return false
  }

  prove every slot: Slot {
    if (old @history.board).aims_at(move, move.strip, slot) {
      (old @history.board).puts_in_slot(move.strip, slot, @history.board)
    }
  } by {
    board.move_fills_slot(old @history.board, move, slot, @history.board)
  }

  @layout = Layout.of(@history.board)
  @select(:strip(move.strip))
  @notice = messages.with_hold_days(news, holds_before, @grid().all_hold_days())
  true
}

// Gives each day the other's strips, and ends the prompt unless a lock refuses.
pub fn App.swap(edit self, swap: Swap) {
  claim @has_swapped(old self, swap)

  if @board().has_nothing_to_swap(swap) {
    @browse()
    @notice = messages.nothing_to_swap
    return
  }

  holds_before = @grid().all_hold_days()
  @history.swap(swap) catch locked {
    @notice = messages.refusal(@board(), locked)
    return
  }

  proof board.swap_trades_strips(old @history.board, swap, @history.board)
  @layout = Layout.of(@history.board)
  @browse()
  @select(:banner(:day(swap.first)))
  news = messages.swapped(@board(), swap)
  @notice = messages.with_hold_days(news, holds_before, @grid().all_hold_days())
}

pub fn App.toggle_lock(edit self) {
  :day(day) = @selected_place() else {
    @notice = messages.shelf_has_no_lock
    return
  }

  @history.toggle_lock(day)
  proof layout.only_strips_show(@layout, old @history.board, @history.board)
  if @mode is :finding(_) { @browse() }
  @notice = :news(messages.lock_state(@board(), day))
}
