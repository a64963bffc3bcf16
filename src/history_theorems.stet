// Nothing calls these functions. They're here only to be proved: each makes several of History's
// calls in a row, to state a rule that no claim on one call can.
part of history

// Undoing a move restores the order of every day, and of the shelf, exactly.
pub fn undo_restores_every_day(take history: History, move: Move, place: Place) -> ProofOnly<Bool> {
  claim result

  spec before = history.board
  history.move(move) catch _ { return proof_only(true) }
  was_undone = history.undo() is not none

  // The order of all strips and each strip's place are both as they were, so each day is too.
  spec after = history.board
  proof filter_same(
    before.order,
    strip => after.place_of(strip) == place,
    strip => before.place_of(strip) == place,
  )
  proof_only(was_undone and after.strips_in(place) == before.strips_in(place))
}

// Whatever has been done, undoing it all brings back the first board.
pub fn undo_reaches_the_first_board(take history: History) -> ProofOnly<Bool> {
  claim result
  claim terminates

  spec first = history.versions()[0]
  loop {
    invariant identical(history.versions()[0], first)
    decreases history.now()

    if history.undo() is none { return proof_only(history.board.is_same_as(first)) }
  }
}
