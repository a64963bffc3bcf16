// A board that can only be changed in ways that can be undone.
import idmap { Id }
import ./board { Board, Day, Move, Place, Scene }
import ./rewrite

pub type Change = move(Move) | set_lock(Id<Day>, Bool) | replace(Frozen<Board>)

// Each list holds the changes that would take the board back, or forward again, with the next one
// last. They're only applied in that order, so each meets the board, the ids and the locks that it
// was made for.
pub type History {
  pub readonly board: Board,
  // Goes up whenever the board changes.
  pub readonly revision: Int = 0,
  undos: List<Change> = [],
  redos: List<Change> = [],
}
  // No change gets round a lock. Those that are left out put back a board together with its locks.
  claim every method except [undo, redo, load, apply] { rewrite.keeps_locks(old @board, @board) }

pub fn History.new(take board: Board) -> History { History { board } }

// Fails if a locked day is in the way.
pub fn History.move(edit self, move: Move) {
  claim if fails { identical(self, old self) }

  back = @board.move(move)
  @record(:move(back))
}

pub fn History.toggle_lock(edit self, day: Id<Day>) {
  back = @apply(:set_lock(day, not @board.days.at(day).is_locked))
  @record(back)
}

// Replaces the whole board, unless that would get round one of its locks.
pub fn History.rewrite(edit self, take board: Board) {
  claim succeeds == rewrite.keeps_locks(old @board, old board)
  claim if succeeds { identical(@board, old board) } else { identical(self, old self) }

  rewrite.check_locks(@board, board)
  @load(board)
}

// Takes up a board that someone else has saved. Its locks are the ones that count, as they would be
// if the program were started again.
pub fn History.load(edit self, take board: Board) {
  back = @apply(:replace(Frozen.of(board)))
  @record(back)
}

// Takes back the latest change, and returns the change that did so.
pub fn History.undo(edit self) -> Change? {
  change = try @undos.pop()
  forward = @apply(change)
  @redos.push(forward)
  @revision += 1
  change
}

// Makes the change that was last undone, and returns it.
pub fn History.redo(edit self) -> Change? {
  change = try @redos.pop()
  back = @apply(change)
  @undos.push(back)
  @revision += 1
  change
}

fn History.record(edit self, take back: Change) {
  @undos.push(back)
  @redos.clear()
  @revision += 1
}

// Returns the change that reverses this one.
fn History.apply(edit self, change: Change) -> Change {
  match change {
    :move(move) => :move(@board.move(move) catch _ { panic("a move's way back has no lock on it") })
    :set_lock(day, is_locked) => {
      @board.set_lock(day, is_locked)
      :set_lock(day, not is_locked)
    }
    :replace(board) => :replace(Frozen.of(replace(edit @board, board.value)))
  }
}

// Undoing a move restores the order of every day, and of the shelf, exactly.
pub fn undo_restores_every_day(take history: History, move: Move, place: Place) -> ProofOnly<Bool> {
  claim result

  spec before = history.board
  history.move(move) catch _ { return proof_only(true) }
  was_undone = history.undo() is not none

  // The order of all strips and each strip's place are both as they were, so each day is too.
  spec after = history.board
  proof filter_same(
    before.order,
    strip => after.place_of(strip) == place,
    strip => before.place_of(strip) == place,
  )
  proof_only(was_undone and after.strips_in(place) == before.strips_in(place))
}

// No lock stands in the way of taking a move back.
pub fn a_move_can_be_taken_back(take board: Board, move: Move) -> Bool {
  claim result

  back = board.move(move) catch _ { return true }
  _ = board.move(back) catch _ { return false }
  true
}
