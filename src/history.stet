// A board that can only be changed in ways that can be undone.
import idmap { Id }
import ./board { Board, Day, Move, Place, Scene, Swap }
import ./rewrite

part history_theorems

pub type Change =
  | move(Move)
  | swap(Swap)
  | set_lock(Id<Day>, Bool)
  | set_away(Id<Day>, cast_number: Int, Bool)
  | replace(Frozen<Board>, Source)

// Where a whole new board came from. The step keeps this as it's undone and redone.
pub type Source = editor | file

// True if the change can be applied to `before`, and `after` is what comes of it.
spec fn Change.leads(self, before: Board, after: Board) -> Bool {
  opaque
  match self {
    :move(move) => before.move_leads_to(move, after)
    :swap(swap) => before.swap_leads_to(swap, after)
    :set_lock(day, is_locked) => before.lock_leads_to(day, is_locked, after)
    :set_away(day, number, is_away) => before.away_leads_to(day, number, is_away, after)
    :replace(board, _) => after.is_same_as(board.value)
  }
}

// Each list holds the changes that would take the board back, or forward again, with the next one
// last. They're only applied in that order, so each meets the board, the ids and the locks that it
// was made for.
type Trail {
  undos: List<Change> = [],
  redos: List<Change> = [],
  // Every board that undo and redo can reach, oldest first. Only proofs keep these.
  versions: ProofOnly<List<Board>>,
}

// True if each undo leads from one version to the one before, and each redo to the one after.
spec fn Trail.joins_versions(self) -> Bool {
  last = @versions.size - 1
  last == @undos.size + @redos.size
    and every at in 0..@undos.size { @undos[at].leads(@versions[at + 1], @versions[at]) }
    and every at in 0..@redos.size {
      @redos[at].leads(@versions[last - at - 1], @versions[last - at])
    }
}

pub type History {
  pub readonly board: Board,
  // Goes up whenever the board changes.
  pub readonly revision: Int = 0,
  trail: Trail,
}
  // The board is always the version that undo and redo have reached.
  claim @trail.joins_versions() and @board.is_same_as(@versions()[@now()])
  // No change gets round a lock. Those that are left out put back a board together with its locks.
  claim every method except [undo, redo, load, replace_board] {
    rewrite.keeps_locks(old @board, @board)
  }
  // The first board is never forgotten.
  claim every method { identical(@versions()[0], (old self).versions()[0]) }
  // A step that has been made stays a load, or stays something else, until it's undone and
  // replaced.
  claim every method {
    every step in 0..(old self).now() { @is_load(step) == (old self).is_load(step) }
  }
  // A save is due whenever the revision has gone up.
  claim every method { @revision > old @revision or identical(self, old self) }

pub spec fn History.versions(self) -> [Board] { @trail.versions }

// The position of the current board in `versions`.
pub spec fn History.now(self) -> Int { @trail.undos.size }

// True if the step that leads on from that version is a load, whether or not it has been undone.
pub spec fn History.is_load(self, step: Int) -> Bool {
  change = if step < @now() {
    @trail.undos.get(step)
  } else {
    @trail.redos.get(@now() + @trail.redos.size - 1 - step)
  }

  change is some(:replace(_, :file))
}

// True if one change was made: its board comes next, in place of any that were undone.
pub spec fn History.follows(self, earlier: History) -> Bool {
  @now() == earlier.now() + 1
    and identical(@versions(), earlier.versions()[..earlier.now() + 1] + [@board])
}

pub fn History.new(take board: Board) -> History {
  claim identical(result.board, old board)
  claim result.now() == 0 and identical(result.versions(), [old board])

  trail = Trail { versions: proof_only([board]) }
  History { board, trail }
}

// Fails if a locked day is in the way.
pub fn History.move(edit self, move: Move) {
  claim if fails { identical(self, old self) }
  claim fails == (old @board).is_blocked(move.strip, move.to)
  claim if succeeds {
    (old @board).move_leads_to(move, @board) and @follows(old self) and not @would_undo_load()
  }

  back = @board.move(move)
  @trail.record(:move(back), proof_only(old @board), proof_only(@board))
  count_change(edit @revision)
}

// Fails if a locked day is in the way.
pub fn History.swap(edit self, swap: Swap) {
  claim if fails { identical(self, old self) }
  claim fails == (old @board).is_swap_blocked(swap)
  claim if succeeds {
    (old @board).swap_leads_to(swap, @board) and @follows(old self) and not @would_undo_load()
  }

  @board.swap(swap)
  @trail.record(:swap(swap), proof_only(old @board), proof_only(@board))
  count_change(edit @revision)
}

pub fn History.toggle_lock(edit self, day: Id<Day>) {
  claim (old @board).lock_leads_to(day, not (old @board).is_locked(day), @board)
  claim @follows(old self) and not @would_undo_load()

  was_locked = @board.days.at(day).is_locked
  @board.set_lock(day, not was_locked)
  @trail.record(:set_lock(day, was_locked), proof_only(old @board), proof_only(@board))
  count_change(edit @revision)
}

pub fn History.toggle_away(edit self, day: Id<Day>, number: Int) {
  claim (old @board).away_leads_to(day, number, not (old @board).is_away(number, :day(day)), @board)
  claim @follows(old self) and not @would_undo_load()
  claim @board.has_same_schedule(old @board)

  was_away = @board.is_away(number, :day(day))
  @board.set_away(day, number, not was_away)
  @trail.record(:set_away(day, number, was_away), proof_only(old @board), proof_only(@board))
  count_change(edit @revision)
}

// Replaces the whole board, unless that would get round one of its locks.
pub fn History.rewrite(edit self, take board: Board) {
  claim succeeds == rewrite.keeps_locks(old @board, old board)
  claim if succeeds {
    identical(@board, old board) and @follows(old self) and not @would_undo_load()
  } else {
    identical(self, old self)
  }

  rewrite.check_locks(@board, board)
  @replace_board(board, :editor)
}

// Takes up a board that someone else has saved. Its locks are the ones that count, as they would be
// if the program were started again.
pub fn History.load(edit self, take board: Board) {
  claim identical(@board, old board) and @follows(old self) and @would_undo_load()

  @replace_board(board, :file)
}

fn History.replace_board(edit self, take board: Board, source: Source) {
  claim identical(@board, old board) and @follows(old self)
  claim @would_undo_load() == (source is :file)

  replaced = Frozen.of(replace(edit @board, board))
  @trail.record(:replace(replaced, source), proof_only(old @board), proof_only(@board))
  count_change(edit @revision)
}

pub fn History.would_undo_load(self) -> Bool {
  claim result == @is_load(@now() - 1)

  @trail.undos.last() is some(:replace(_, :file))
}

// Takes back the latest change, and returns the change that did so.
pub fn History.undo(edit self) -> Change? {
  claim never panics except [count_change]
  claim if result is none { identical(self, old self) }
  claim (result is none) == ((old self).now() == 0)
  claim @now() == max((old self).now() - 1, 0) and identical(@versions(), (old self).versions())
  claim every step: Int { @is_load(step) == (old self).is_load(step) }

  change = try @trail.undos.pop()
  spec (to, from) = (@trail.versions[@trail.undos.size], @trail.versions[@trail.undos.size + 1])
  proof leads_between_same(change, from, to, @board, to)
  forward = apply(edit @board, change, proof_only(to))
  @trail.redos.push(forward)
  count_change(edit @revision)
  change
}

// Makes the change that was last undone, and returns it.
pub fn History.redo(edit self) -> Change? {
  claim never panics except [count_change]
  claim if result is none { identical(self, old self) }
  claim (result is none) == ((old self).now() == @versions().size - 1)
  claim @now() == (old self).now() + Int(result is not none)
    and identical(@versions(), (old self).versions())
  claim every step: Int { @is_load(step) == (old self).is_load(step) }

  change = try @trail.redos.pop()
  spec (from, to) = (@trail.versions[@trail.undos.size], @trail.versions[@trail.undos.size + 1])
  proof leads_between_same(change, from, to, @board, to)
  back = apply(edit @board, change, proof_only(to))
  @trail.undos.push(back)
  count_change(edit @revision)
  change
}

// This has a function of its own so that a claim can allow for its overflow, after 2^63 changes.
fn count_change(edit revision: Int) { revision += 1 }

fn Trail.record(edit self, take back: Change, before: ProofOnly<Board>, after: ProofOnly<Board>) {
  proved require @joins_versions() and before.is_same_as(@versions[@undos.size])
  proved require back.leads(after, before)
  claim @joins_versions() and @undos.size == old @undos.size + 1
  claim identical(@versions, (old @versions)[..@undos.size] + [after])

  proof leads_between_same(back, after, before, after, @versions[@undos.size])
  @undos.push(back)
  @redos.clear()
  @versions = proof_only(@versions[..@undos.size] + [after])
}

// Returns the change that reverses this one.
fn apply(edit board: Board, change: Change, goal: ProofOnly<Board>) -> Change {
  proved require change.leads(board, goal)
  claim never panics
  claim board.is_same_as(goal) and result.leads(board, old board)
  claim (result is :replace(_, :file)) == (change is :replace(_, :file))

  match change {
    :move(move) => :move(board.move(move) catch _ { panic("a move's way back has no lock on it") })
    :swap(swap) => {
      board.swap(swap) catch _ { panic("a swap's way back has no lock on it") }
      :swap(swap)
    }
    :set_lock(day, is_locked) => {
      was_locked = board.days.at(day).is_locked
      board.set_lock(day, is_locked)
      :set_lock(day, was_locked)
    }
    :set_away(day, number, is_away) => {
      was_away = board.is_away(number, :day(day))
      board.set_away(day, number, is_away)
      :set_away(day, number, was_away)
    }
    :replace(other, source) => :replace(Frozen.of(replace(edit board, other.value)), source)
  }
}

proof fn leads_between_same(change: Change, a: Board, b: Board, same_a: Board, same_b: Board) {
  require change.leads(a, b), a.is_same_as(same_a), b.is_same_as(same_b)
  claim change.leads(same_a, same_b)
}
