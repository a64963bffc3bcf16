// What locks allow when a whole board is rewritten as text. The two boards share no ids, so their
// days are matched by name and their scenes by number.
import idmap { Id }
import unicode
import ./board { Board, Day, Scene }

pub type Breach =
  | day_gone(day: Text)
  | strip_moved(day: Text, scene: Text)
  | day_moved(day: Text, other: Text)

pub fn Breach.message(self) -> Text {
  match self {
    :day_gone(day) => "{day} is locked, so it can't be renamed or removed"
    :strip_moved(day, scene) =>
      "{day} is locked, so scene {scene} can't move into, out of or across it"
    :day_moved(day, other) => "{day} is locked, so {other} can't move to the other side of it"
  }
}

// Where a scene is, as seen from one day.
pub type Side = earlier | on_the_day | later | unscheduled

// A scene that's shelved, or isn't on the board, is unscheduled.
pub spec fn side_of(board: Board, scene_key: Text, day: Id<Day>) -> Side {
  strip = board.scenes.find(scene_key) else return :unscheduled
  home = board.homes.owner_of(strip) else return :unscheduled
  if home == day { :on_the_day } else if board.is_before(home, day) { :earlier } else { :later }
}

pub table lock_allows(was: Side, now: Side) -> Bool {
  :on_the_day | :on_the_day => true
  :on_the_day | _           => false  // out of it
  _           | :on_the_day => false  // into it
  :earlier    | :later      => false  // across it
  :later      | :earlier    => false
  _           | _           => true
}

// True if each day that's locked on `before` is still on `after`, no scene has gone into, out of or
// across it, and no day's name has gone across it.
pub spec fn keeps_locks(before: Board, after: Board) -> Bool {
  every day_key: Text {
    if before.days.find(day_key) is some(day) and before.is_locked(day) {
      after.days.find(day_key) is some(kept)
        and keeps_sides(before, day, after, kept)
        and keeps_names(before, day, after, kept)
    }
  }
}

// True if each name that both boards have is on the same side of that day on both.
pub spec fn keeps_names(before: Board, day: Id<Day>, after: Board, kept: Id<Day>) -> Bool {
  every day_key: Text {
    if before.days.find(day_key) is some(was) and after.days.find(day_key) is some(now) {
      before.is_before(was, day) == after.is_before(now, kept)
    }
  }
}

pub spec fn keeps_sides(before: Board, day: Id<Day>, after: Board, kept: Id<Day>) -> Bool {
  every scene_key: Text {
    lock_allows(side_of(before, scene_key, day), side_of(after, scene_key, kept))
  }
}

// The position of a scene's day in each calendar, or none if it's shelved or isn't on that board.
type Journey { scene: Text, from: Size?, to: Size? }

// Fails with a Breach of any lock that `before` has, even one that `after` takes off.
pub fn check_locks(before: Board, after: Board) {
  claim succeeds == keeps_locks(before, after)

  journeys = journeys_between(before, after)
  namesakes = before.days.by_id.values.map(day => after.find_day(day.name))
  for was_at, day in before.days.by_id.values {
    invariant every day_key: Text {
      if before.days.find(day_key) is some(id)
          and before.is_locked(id)
          and before.days.by_id.position_of(id) < was_at {
        after.days.find(day_key) is some(kept)
          and keeps_sides(before, id, after, kept)
          and keeps_names(before, id, after, kept)
      }
    }

    id = before.days.by_id.id_at(was_at)
    prove before.days.get(id) == day
    if not day.is_locked { continue }
    prove before.is_locked(id)
    prove before.days.find(unicode.name_key(day.name)) == id
    kept = after.find_day(day.name) else fail Breach.day_gone(day.name)
    now_at = after.position_of(:day(kept))
    if journeys.first_where(journey => journey.touches(was_at, now_at)) is some(journey) {
      spec key = unicode.name_key(journey.scene)
      prove journey.is_of(key, before, after)
      proof touches_breaks_lock(journey, key, before, id, after, kept)
      prove not keeps_sides(before, id, after, kept)
      fail Breach.strip_moved(day.name, journey.scene)
    }

    prove every key: Text {
      lock_allows(side_of(before, key, id), side_of(after, key, kept))
    } by {
      if journeys.first_where(journey => journey.is_of(key, before, after)) is some(journey) {
        touches_breaks_lock(journey, key, before, id, after, kept)
      }
    }

    prove keeps_sides(before, id, after, kept)
    if name_across(before, id, after, kept, namesakes) is some(other) {
      fail Breach.day_moved(day.name, other)
    }
  }
}

// Returns the earliest day's name that has gone across `day`, which is `kept` on the new board.
fn name_across(
  before: Board,
  day: Id<Day>,
  after: Board,
  kept: Id<Day>,
  namesakes: [Id<Day>?],
) -> Text? {
  require before.days.has(day) and after.days.has(kept)
  proved require are_namesakes(namesakes, before, after)
  claim (result is none) == keeps_names(before, day, after, kept)

  (was_at, now_at) = (before.position_of(:day(day)), after.position_of(:day(kept)))
  for from, namesake in namesakes {
    other = before.days.by_id.values[from]
    spec id = before.days.by_id.id_at(from)
    prove before.days.get(id) == other
    if namesake is some(now) and (from < was_at) != (after.position_of(:day(now)) < now_at) {
      return other.name
    }
  }

  none
}

// True if this has, for each day of `before` in order, any day of `after` with the same name.
spec fn are_namesakes(namesakes: [Id<Day>?], before: Board, after: Board) -> Bool {
  namesakes.size == before.days.by_id.size() and every at, day in before.days.by_id.values {
    namesakes[at] == after.days.find(unicode.name_key(day.name))
  }
}

spec fn position_by_key(board: Board, scene_key: Text) -> Int? {
  day = try board.homes.owner_of(try board.scenes.find(scene_key))
  board.days.by_id.position_of(day)
}

spec fn Journey.is_of(self, key: Text, before: Board, after: Board) -> Bool {
  @from == position_by_key(before, key) and @to == position_by_key(after, key)
}

proof fn touches_breaks_lock(
  journey: Journey,
  key: Text,
  before: Board,
  day: Id<Day>,
  after: Board,
  kept: Id<Day>,
) {
  require journey.is_of(key, before, after), before.days.has(day), after.days.has(kept)
  claim journey.touches(before.days.by_id.position_of(day), after.days.by_id.position_of(kept))
    == not lock_allows(side_of(before, key, day), side_of(after, key, kept))
}

// True if the scene enters, leaves or crosses the day that was at one position and is now at
// another.
fn Journey.touches(self, was_at: Size, now_at: Size) -> Bool {
  (@from == was_at) != (@to == now_at)
    or (@from is some(from) and @to is some(to) and (from < was_at) != (to < now_at))
}

fn journeys_between(before: Board, after: Board) -> List<Journey> {
  claim every journey in result {
    journey.is_of(unicode.name_key(journey.scene), before, after)
  }

  claim every key: Text {
    if before.scenes.find(key) is not none or after.scenes.find(key) is not none {
      result.any(journey => journey.is_of(key, before, after))
    }
  }

  added = scenes_only_on(after, before)
  numbers = before.scenes.by_id.values.map(scene => scene.number) + added
  numbers.map(scene => Journey {
    scene,
    from: day_position(before, scene),
    to: day_position(after, scene),
  })
}

fn day_position(board: Board, number: Str) -> Size? {
  claim result == position_by_key(board, unicode.name_key(number))

  day = try board.homes.owner_of(try board.find_scene(number))
  board.position_of(:day(day))
}

// Returns the numbers of the scenes that `board` has and `other` doesn't.
pub fn scenes_only_on(board: Board, other: Board) -> List<Text> {
  claim every id: Id<Scene> {
    if board.scenes.get(id) is some(scene) {
      result.has(scene.number) == (other.find_scene(scene.number) is none)
    }
  }

  numbers = board.scenes.by_id.values.map(scene => scene.number)
  numbers.filter(number => other.find_scene(number) is none)
}
