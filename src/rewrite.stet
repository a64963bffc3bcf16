// What locks allow when a whole board is rewritten as text. The two boards share no ids, so their
// days are matched by name and their scenes by number.
import ./board { Board }

pub type Breach = day_gone(day: Text) | strip_moved(day: Text, scene: Text)

pub fn Breach.message(self) -> Text {
  match self {
    :day_gone(day) => "{day} is locked, so it can't be renamed or removed"
    :strip_moved(day, scene) =>
      "{day} is locked, so scene {scene} can't move into, out of or across it"
  }
}

// The position of a scene's day in each calendar, or none if it's shelved or isn't on that board.
type Journey { scene: Text, from: Size?, to: Size? }

// Fails with a Breach of any lock that `before` has, even one that `after` takes off.
pub fn check_locks(before: Board, after: Board) {
  journeys = journeys_between(before, after)
  for was_at, day in before.days.by_id.values {
    if not day.is_locked { continue }
    kept = after.find_day(day.name) else fail Breach.day_gone(day.name)
    now_at = after.position_of(:day(kept))
    if journeys.first_where(journey => journey.touches(was_at, now_at)) is some(journey) {
      fail Breach.strip_moved(day.name, journey.scene)
    }
  }
}

// True if the scene enters, leaves or crosses the day that was at one position and is now at
// another.
fn Journey.touches(self, was_at: Size, now_at: Size) -> Bool {
  (@from == was_at) != (@to == now_at)
    or (@from is some(from) and @to is some(to) and (from < was_at) != (to < now_at))
}

fn journeys_between(before: Board, after: Board) -> List<Journey> {
  added = scenes_only_on(after, before)
  numbers = before.scenes.by_id.values.map(scene => scene.number) + added
  numbers.map(scene => Journey {
    scene,
    from: day_position(before, scene),
    to: day_position(after, scene),
  })
}

fn day_position(board: Board, number: Str) -> Size? {
  day = try board.homes.owner_of(try board.find_scene(number))
  board.position_of(:day(day))
}

// Returns the numbers of the scenes that `board` has and `other` doesn't.
pub fn scenes_only_on(board: Board, other: Board) -> List<Text> {
  numbers = board.scenes.by_id.values.map(scene => scene.number)
  numbers.filter(number => other.find_scene(number) is none)
}
