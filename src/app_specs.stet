// The terms in which App's claims, and those on keys, say what a move or a swap did.
part of app

// True if the strip has gone to that slot as one change, or a lock is in its way and nothing has.
pub spec fn App.has_moved(self, earlier: App, strip: Id<Scene>, slot: Slot) -> Bool {
  before = earlier.history.board
  if before.is_blocked(strip, slot.place) { return identical(@history, earlier.history) }
  before.puts_in_slot(strip, slot, @history.board) and @history.follows(earlier.history)
}

pub spec fn App.has_stepped(self, earlier: App, strip: Id<Scene>, direction: Direction) -> Bool {
  match earlier.history.board.arrow_slot(strip, direction) {
    some(slot) => @has_moved(earlier, strip, slot)
    none => identical(@history, earlier.history)
  }
}

pub spec fn App.has_sent(self, earlier: App, strip: Id<Scene>, to: Place) -> Bool {
  before = earlier.history.board
  if before.place_of(strip) == to { return identical(@history, earlier.history) }
  @has_moved(earlier, strip, before.last_slot(strip, to))
}

// True if the days have traded strips as one change, or else nothing has changed, because there's
// nothing to swap or a lock is in the way.
pub spec fn App.has_swapped(self, earlier: App, swap: Swap) -> Bool {
  before = earlier.history.board
  if before.swap_moves_nothing(swap) or before.is_swap_blocked(swap) {
    return identical(@history, earlier.history)
  }

  before.trades_strips(swap, @history.board) and @history.follows(earlier.history)
}
