// Giving each of two days the other's strips.
part of board

pub data Swap { first: Id<Day>, second: Id<Day> }

// Returns none for the shelf, and for a day that isn't one of the two.
fn Swap.other_day(self, home: Id<Day>?) -> Id<Day>? {
  if home == @first { @second } else if home == @second { @first } else { none }
}

// Where the swap takes the strips that are in a place.
pub spec fn Swap.destination(self, from: Place) -> Place {
  if from == :day(@first) {
    :day(@second)
  } else if from == :day(@second) {
    :day(@first)
  } else {
    from
  }
}

// True if either day is locked, or one between them.
pub spec fn Board.is_swap_blocked(self, swap: Swap) -> Bool {
  any day: Id<Day> {
    @is_locked(day) and @is_on_route(day, :day(swap.first), :day(swap.second))
  }
}

// True if the swap can be made on this board, and `after` is what comes of it.
pub spec fn Board.swap_leads_to(self, swap: Swap, after: Board) -> Bool {
  @days.has(swap.first)
    and @days.has(swap.second)
    and not @is_swap_blocked(swap)
    and @has_same_contents(after)
    and identical(@days, after.days)
    and @order == after.order
    and every strip: Id<Scene> { after.place_of(strip) == swap.destination(@place_of(strip)) }
}

// True if each day has the other's strips on `after`, in the order that they had. Every other place
// has its own, and the days and scenes themselves are as they were, with their notes and away days.
pub spec fn Board.trades_strips(self, swap: Swap, after: Board) -> Bool {
  after.strips_in(:day(swap.first)) == @strips_in(:day(swap.second))
    and after.strips_in(:day(swap.second)) == @strips_in(:day(swap.first))
    and every place: Place {
      place == :day(swap.first)
        or place == :day(swap.second)
        or after.strips_in(place) == @strips_in(place)
    }
    and identical(after, Board { ..self, homes: after.homes })
}

pub proof fn swap_trades_strips(before: Board, swap: Swap, after: Board) {
  require before.swap_leads_to(swap, after)
  claim before.trades_strips(swap, after)

  prove every place: Place {
    after.strips_in(swap.destination(place)) == before.strips_in(place)
  } by {
    filter_same(
      before.order,
      strip => after.place_of(strip) == swap.destination(place),
      strip => before.place_of(strip) == place,
    )
  }
}

pub spec fn Board.swap_moves_nothing(self, swap: Swap) -> Bool {
  every strip: Id<Scene> { swap.destination(@place_of(strip)) == @place_of(strip) }
}

pub fn Board.has_nothing_to_swap(self, swap: Swap) -> Bool {
  claim result == @swap_moves_nothing(swap)

  swap.first == swap.second
    or @homes.members_of(swap.first).is_empty() and @homes.members_of(swap.second).is_empty()
}

// True if the strip has that character, and the swap takes it to a day when they're away.
pub spec fn Board.brings_clash(self, swap: Swap, strip: Id<Scene>, number: Int) -> Bool {
  @scenes.get(strip) is some(scene)
    and scene.cast.has(number)
    and (@place_of(strip) == :day(swap.first) and @is_away(number, :day(swap.second))
      or @place_of(strip) == :day(swap.second) and @is_away(number, :day(swap.first)))
}

// Returns everyone who would clash on either day after a swap, in number order.
pub fn Board.clashes_after(self, swap: Swap) -> List<Int> {
  require @days.has(swap.first) and @days.has(swap.second)
  claim every number: Int {
    result.has(number) == @order.any(strip => @brings_clash(swap, strip, number))
  }

  var away = NumberSet.new()
  for strip in @order {
    other = swap.other_day(@homes.owner_of(strip)) else continue
    away.extend(@clashes(strip, :day(other)))
  }

  away.numbers
}

// Makes a swap unless a locked day is in its way. The same swap takes it back.
pub fn Board.swap(edit self, swap: Swap) {
  require @days.has(swap.first) and @days.has(swap.second)
  claim fails == (old self).is_swap_blocked(swap)
  claim if fails { identical(self, old self) }
  claim if succeeds {
    (old self).swap_leads_to(swap, self) and @swap_leads_to(swap, old self)
  }

  if @lock_between(:day(swap.first), :day(swap.second)) is some(day) { fail Locked { day } }

  // `order` is left alone, so each day's strips arrive in the order that they had.
  for at, strip in @order {
    invariant every id: Id<Scene> {
      from = (old self).place_of(id)
      @place_of(id) == if @order[..at].has(id) { swap.destination(from) } else { from }
    }

    if swap.other_day(@homes.owner_of(strip)) is some(other) { @homes.put(other, strip) }
  }
}
