// Who can't work on a day, and the strips that clash with that.
part of board

// Returns those of a strip's cast who are away in a place, in number order.
pub fn Board.clashes(self, strip: Id<Scene>, place: Place) -> List<Int> {
  claim every number: Int {
    result.has(number) == (@scenes.at(strip).cast.has(number) and @is_away(number, place))
  }

  var away = NumberSet.new()
  for number in @scenes.at(strip).cast {
    if @is_away(number, place) { away.add(number) }
  }

  away.numbers
}

pub fn Board.is_away(self, number: Int, place: Place) -> Bool {
  place is :day(day) and @days.at(day).away.has(number)
}

pub fn Board.add_away(edit self, day: Id<Day>, number: Int) { @days.at(day).away.add(number) }

pub fn Board.set_away(edit self, day: Id<Day>, number: Int, is_away: Bool) {
  require @days.has(day)
  claim (old self).away_leads_to(day, number, is_away, self)
  claim @away_leads_to(day, number, (old self).is_away(number, :day(day)), old self)

  proof number_set.marks_back(@days.at(day).away, number, is_away)
  @days.at(day).away = @days.at(day).away.marked(number, is_away)
}

// True if `after` is this board with one character away on one day, or free.
pub spec fn Board.away_leads_to(
  self,
  day: Id<Day>,
  number: Int,
  is_away: Bool,
  after: Board,
) -> Bool {
  if not @days.has(day) { return false }
  var days = @days
  days.at(day).away = days.at(day).away.marked(number, is_away)
  @has_same_contents(after)
    and identical(after.days, days)
    and @order == after.order
    and every strip: Id<Scene> { @homes.owner_of(strip) == after.homes.owner_of(strip) }
}

// True if the boards have the same strips in the same places and order, and the same locks.
pub spec fn Board.has_same_schedule(self, other: Board) -> Bool {
  @order == other.order
    and every strip: Id<Scene> { @place_of(strip) == other.place_of(strip) }
    and every day: Id<Day> { @is_locked(day) == other.is_locked(day) }
}
