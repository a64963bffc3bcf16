// Moving strips, and the locks that stop them.
part of board

// `at` is the position that the strip will have in the board's `order`.
pub data Move { strip: Id<Scene>, to: Place, at: Size }

// The day that's in a move's way.
pub data Locked { day: Id<Day> }

pub type Direction = up | down | day_before | day_after

pub fn Board.set_lock(edit self, day: Id<Day>, is_locked: Bool) {
  claim (old self).lock_leads_to(day, is_locked, self)
  claim @lock_leads_to(day, (old self).is_locked(day), old self)
  claim @is_locked(day) == is_locked

  @days.at(day).is_locked = is_locked
}

// True if `after` is this board with one day locked or unlocked.
pub spec fn Board.lock_leads_to(self, day: Id<Day>, is_locked: Bool, after: Board) -> Bool {
  if not @days.has(day) { return false }
  var days = @days
  days.at(day).is_locked = is_locked
  @has_same_contents(after)
    and identical(after.days, days)
    and @order == after.order
    and every strip: Id<Scene> { @homes.owner_of(strip) == after.homes.owner_of(strip) }
}

// True if going from one place to the other enters, leaves or crosses this day. The shelf has no
// date, so no day lies between it and another.
pub spec fn Board.is_on_route(self, day: Id<Day>, from: Place, to: Place) -> Bool {
  from != to
    and (from == :day(day)
      or to == :day(day)
      or (from is :day(a)
        and to is :day(b)
        and (@is_before(a, day) and @is_before(day, b)
          or @is_before(b, day) and @is_before(day, a))))
}

pub spec fn Board.is_before(self, a: Id<Day>, b: Id<Day>) -> Bool {
  @days.has(a) and @days.has(b) and @days.by_id.position_of(a) < @days.by_id.position_of(b)
}

pub spec fn Board.is_locked(self, day: Id<Day>) -> Bool {
  @days.get(day) is some(found) and found.is_locked
}

// Returns the earliest locked day that stops a strip from going from one place to the other.
pub fn Board.lock_between(self, from: Place, to: Place) -> Id<Day>? {
  require @has_place(from) and @has_place(to)
  claim if result is some(day) { @is_locked(day) and @is_on_route(day, from, to) }
  claim if result is none {
    every day: Id<Day> { not (@is_locked(day) and @is_on_route(day, from, to)) }
  }

  if from == to { return none }
  start = @position_of(if from is :shelf { to } else { from })
  end = @position_of(if to is :shelf { from } else { to })
  for position in min(start, end)..max(start, end) + 1 {
    if @days.by_id.values[position].is_locked { return @days.by_id.id_at(position) }
  }

  none
}

// True if the move can be made on this board, and `after` is what comes of it.
pub spec fn Board.move_leads_to(self, move: Move, after: Board) -> Bool {
  others = @order.filter(other => other != move.strip)
  @scenes.has(move.strip)
    and @has_place(move.to)
    and move.at < @order.size
    and move.at <= others.size
    and not @is_blocked(move.strip, move.to)
    and @has_same_contents(after)
    and identical(@days, after.days)
    and after.order == others[..move.at] + [move.strip] + others[move.at..]
    and every strip: Id<Scene> {
      after.place_of(strip) == if strip == move.strip { move.to } else { @place_of(strip) }
    }
}

pub spec fn Board.is_blocked(self, strip: Id<Scene>, to: Place) -> Bool {
  any day: Id<Day> { @is_locked(day) and @is_on_route(day, @place_of(strip), to) }
}

// Makes a move unless a locked day is in its way, and returns the move that takes it back.
pub fn Board.move(edit self, move: Move) -> Move {
  require @scenes.has(move.strip) and @has_place(move.to) and move.at < @order.size

  // A move is refused only by a lock that's in its way, and then nothing changes.
  claim fails == (old self).is_blocked(move.strip, move.to)
  claim if fails { identical(self, old self) }

  // The strip goes where it was sent, and nothing else changes. The way back is open, is for the
  // same strip, and ends on the same board.
  claim if succeeds {
    (old self).move_leads_to(move, self)
      and result.strip == move.strip
      and @move_leads_to(result, old self)
  }

  // This is the harm that a lock is there to prevent, put without `is_blocked`.
  // No locked day gains or loses a strip, and no strip that was before one is now after it, or the
  // other way round.
  claim every day: Id<Day> {
    every strip: Id<Scene> {
      if @is_locked(day) {
        (@homes.owner_of(strip) == day) == ((old @homes).owner_of(strip) == day)
          and if (old @homes).owner_of(strip) is some(was) and @homes.owner_of(strip) is some(now) {
            @is_before(was, day) == @is_before(now, day)
          }
      }
    }
  }

  from = @place_of(move.strip)
  if @lock_between(from, move.to) is some(day) { fail Locked { day } }

  was_at = @order.find(move.strip) else panic("every scene has a strip")
  proof others_keep_their_order(@order, was_at, move.strip)
  _ = @order.remove(was_at)
  spec others = @order
  prove not others.has(move.strip)
  prove others == (old @order).filter(other => other != move.strip)
  @order.insert(move.at, move.strip)
  proof others_keep_their_order(@order, move.at, move.strip)
  prove @order[..move.at] + @order[move.at + 1..] == others
  match move.to {
    :day(day) => @homes.put(day, move.strip)
    :shelf => _ = @homes.remove_member(move.strip)
  }

  Move { strip: move.strip, to: from, at: was_at }
}

proof fn others_keep_their_order(order: [Id<Scene>], at: Int, strip: Id<Scene>) {
  require 0 <= at < order.size, order[at] == strip
  claim order.filter(other => other != strip)
    == (order[..at] + order[at + 1..]).filter(other => other != strip)
}
