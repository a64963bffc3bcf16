// Which move is asked for by an arrow key, or by sending a strip to a place.
part of board

// A position as the user sees it: in this place, below this many other strips.
pub spec data Slot { place: Place, below: Int }

// Where an arrow takes a strip, if no lock stops it.
pub spec fn Board.arrow_slot(self, strip: Id<Scene>, direction: Direction) -> Slot? {
  place = @place_of(strip)
  strips = @strips_in(place)
  row = try strips.find(strip)
  match direction {
    :up if row > 0 => Slot { place, below: row - 1 }
    :down if row < strips.size - 1 => Slot { place, below: row + 1 }
    :down => Slot { place: try @day_at_distance(place, 1), below: 0 }
    :up | :day_before => @last_slot(strip, try @day_at_distance(place, -1))
    :day_after => @last_slot(strip, try @day_at_distance(place, 1))
  }
}

pub spec fn Board.last_slot(self, strip: Id<Scene>, place: Place) -> Slot {
  Slot { place, below: @others_in(place, strip).size }
}

pub spec fn Board.day_at_distance(self, place: Place, days: Int) -> Place? {
  :day(day) = place else return none
  if not @days.has(day) { return none }
  position = @days.by_id.position_of(day) + days
  if 0 <= position < @days.by_id.size() { :day(@days.by_id.id_at(position)) } else { none }
}

pub spec fn Board.others_in(self, place: Place, strip: Id<Scene>) -> [Id<Scene>] {
  @strips_in(place).filter(other => other != strip)
}

pub spec fn Board.others(self, strip: Id<Scene>) -> [Id<Scene>] {
  @order.filter(other => other != strip)
}

pub spec fn Board.only_in(self, place: Place, strips: [Id<Scene>]) -> [Id<Scene>] {
  strips.filter(strip => @place_of(strip) == place)
}

// True if `after` lists the strip in that slot, and every other strip where it was.
pub spec fn Board.puts_in_slot(self, strip: Id<Scene>, slot: Slot, after: Board) -> Bool {
  others = @others_in(slot.place, strip)
  0 <= slot.below <= others.size
    and after.strips_in(slot.place) == others[..slot.below] + [strip] + others[slot.below..]
    and every place: Place {
      place == slot.place or after.strips_in(place) == @others_in(place, strip)
    }
}

// True if the move is for this strip and this slot. `move_fills_slot` shows that it gets there.
pub spec fn Board.aims_at(self, move: Move, strip: Id<Scene>, slot: Slot) -> Bool {
  move.strip == strip
    and move.to == slot.place
    and move.at <= @others(strip).size
    and @only_in(move.to, @others(strip)[..move.at]).size == slot.below
}

pub fn Board.move_to_end(self, strip: Id<Scene>, to: Place) -> Move {
  claim if @scenes.has(strip) { @aims_at(result, strip, @last_slot(strip, to)) }

  proof counts_other_strips(self, strip, to)
  Move { strip, to, at: @order.size - 1 }
}

// Returns the move that an arrow key asks for, or none at an end of the calendar or of the shelf.
// Up and down pass one strip or one banner.
pub fn Board.step(self, strip: Id<Scene>, direction: Direction) -> Move? {
  claim match @arrow_slot(strip, direction) {
    some(slot) => result is some(move) and @aims_at(move, strip, slot)
    none => result is none
  }

  place = @place_of(strip)
  at = @order.find(strip) else panic("every scene has a strip")
  proof splits_at_strip(self, strip, at)
  match direction {
    :up => if @order[..at].find_last_where(other => @place_of(other) == place) is some(above) {
      proof passes_strip_above(self, strip, at, above)
      Move { strip, to: place, at: above }
    } else {
      @move_to_end(strip, try @day_beside(place, -1))
    }
    :down => if @order[at + 1..].find_where(other => @place_of(other) == place) is some(offset) {
      proof passes_strip_below(self, strip, at, offset)
      Move { strip, to: place, at: at + 1 + offset }
    } else {
      proof filter_none(@order[at + 1..], other => @place_of(other) == place)
      Move { strip, to: try @day_beside(place, 1), at: 0 }
    }
    :day_before => @move_to_end(strip, try @day_beside(place, -1))
    :day_after => @move_to_end(strip, try @day_beside(place, 1))
  }
}

fn Board.day_beside(self, place: Place, offset: Int) -> Place? {
  claim result == @day_at_distance(place, offset)

  position = @position_of(place) + offset
  if place is :day(_) and 0 <= position < @days.by_id.size() { @place_at(position) } else { none }
}

pub proof fn move_fills_slot(before: Board, move: Move, slot: Slot, after: Board) {
  require before.aims_at(move, move.strip, slot), before.move_leads_to(move, after)
  claim before.puts_in_slot(move.strip, slot, after)

  prove every place: Place {
    if place != move.to {
      after.strips_in(place) == before.others_in(place, move.strip)
    }
  } by {
    lists_after_move(before, move, after, place)
  }

  lists_after_move(before, move, after, move.to)
}
