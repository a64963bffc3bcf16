import ./board { Direction }
import ./samples { board_of, outline_of, place_named, strip_named }

type SceneNumber = Int where 1 <= it <= 6
type DayIndex = Int where 0 <= it < 4

type Action =
  | arrow(SceneNumber, Direction)
  | send(SceneNumber, DayIndex)
  | shelve(SceneNumber)
  | swap(DayIndex, DayIndex)
  | toggle_lock(DayIndex)
  | undo
  | redo

const names = ["Mon", "Tue", "Wed", "Thu", "Shelf"]
const shelf_index = 4

// A plain model: a list of scene numbers for each day, and then one for the shelf.
type Model { places: List<List<Int>>, locks: List<Bool> }

fn Model.outline(self) -> Text {
  var parts = List<Text>()
  for index, numbers in @places {
    lock = if @locks[index] { "!" } else { "" }
    parts.push("{names[index]}{lock}:{numbers.map(number => " {number}").join("")}")
  }

  parts.join("; ")
}

fn Model.locate(self, number: Int) -> (Int, Int) {
  for index, numbers in @places {
    if numbers.find(number) is some(at) { return (index, at) }
  }

  panic("the model lost a scene")
}

fn Model.transferred(take self, number: Int, to: Int, is_first: Bool = false) -> Model? {
  (from, at) = @locate(number)
  for day in 0..shelf_index {
    is_crossed = from != shelf_index and to != shelf_index and (from < day < to or to < day < from)
    if @locks[day] and from != to and (day == from or day == to or is_crossed) { return none }
  }

  @places[from].remove(at)
  if is_first { @places[to].insert(0, number) } else { @places[to].push(number) }
  self
}

fn Model.stepped(take self, number: Int, direction: Direction) -> Model? {
  (from, at) = @locate(number)
  offset = if direction is :up | :day_before { -1 } else { 1 }
  if direction is :up | :down and 0 <= at + offset < @places[from].size {
    @places[from].swap(at, at + offset)
    return self
  }

  if from == shelf_index or not 0 <= from + offset < shelf_index { return none }
  @transferred(number, from + offset, is_first: direction is :down)
}

fn Model.swapped(take self, first: Int, second: Int) -> Model? {
  if first != second and @locks[min(first, second)..max(first, second) + 1].has(true) {
    return none
  }

  @places.swap(first, second)
  self
}

fn Model.after(take self, action: Action) -> Model? {
  match action {
    :arrow(number, direction) => @stepped(number, direction)
    :send(number, day) => @transferred(number, day)
    :shelve(number) => @transferred(number, shelf_index)
    :swap(first, second) => @swapped(first, second)
    :toggle_lock(day) => {
      @locks[day] = not @locks[day]
      self
    }
    :undo | :redo => none
  }
}

fn History.send(edit self, number: Int, index: Int) {
  move = @board.move_to_end(strip_named(@board, "{number}"), place_named(@board, names[index]))
  @move(move) catch _ {}
}

fn History.perform(edit self, action: Action) {
  match action {
    :arrow(number, direction) => {
      move = @board.step(strip_named(@board, "{number}"), direction) else return
      @move(move) catch _ {}
    }
    :send(number, day) => @send(number, day)
    :shelve(number) => @send(number, shelf_index)
    :swap(first, second) => {
      days = @board.days.by_id.ids()
      @swap(Swap { first: days[first], second: days[second] }) catch _ {}
    }
    :toggle_lock(day) => @toggle_lock(@board.days.by_id.id_at(day))
    :undo => _ = @undo()
    :redo => _ = @redo()
  }
}

test "moves, swaps, locks, undo and redo agree with a model that keeps every version" (
  actions: List<Action>,
) {
  first = Model { places: [[1, 2], [3], [], [4, 5], [6]], locks: List.filled(5, false) }
  var history = History.new(board_of(first.outline())), versions: List<Model> = [first], now = 0
  for action in actions {
    history.perform(action)
    if action is :undo and now > 0 { now -= 1 }
    if action is :redo and now + 1 < versions.size { now += 1 }
    if versions[now].after(action) is some(next) {
      now += 1
      versions.truncate(now)
      versions.push(next)
    }

    expect outline_of(history.board) == versions[now].outline()
    expect history.board.sections().map(section => section.total)
      == versions[now].places.map(numbers => numbers.sum())
  }

  for earlier in reverse versions[..now] {
    expect history.undo() is not none and outline_of(history.board) == earlier.outline()
  }

  expect history.undo() is none
}

test "a move is undone after the lock that was put in its way" {
  var history = History.new(board_of("Mon: 1 2; Tue:; Wed: 3"))
  history.perform(:send(1, 2))
  history.perform(:toggle_lock(1))
  history.perform(:undo)
  expect outline_of(history.board) == "Mon: 2; Tue:; Wed: 3 1; Shelf:"
  history.perform(:undo)
  expect outline_of(history.board) == "Mon: 1 2; Tue:; Wed: 3; Shelf:"
}

test "moves on both sides of a rewrite are undone and redone" {
  var history = History.new(board_of("Mon: 1 2; Tue: 3"))
  history.perform(:send(1, 1))
  history.rewrite(board_of("Wed: 4 3; Mon: 1"))
  history.perform(:send(4, 0))

  versions = [
    "Mon: 1 2; Tue: 3; Shelf:",
    "Mon: 2; Tue: 3 1; Shelf:",
    "Wed: 4 3; Mon: 1; Shelf:",
    "Wed: 3; Mon: 1 4; Shelf:",
  ]
  for version in reverse versions[..3] {
    expect history.undo() is not none and outline_of(history.board) == version
  }

  for version in versions[1..] {
    expect history.redo() is not none and outline_of(history.board) == version
  }
}

test "a rewrite that's refused changes nothing" {
  var history = History.new(board_of("Mon!: 1; Tue:"))
  expect history.rewrite(board_of("Mon!:; Tue: 1")) fails _
  expect outline_of(history.board) == "Mon!: 1; Tue:; Shelf:" and history.undo() is none
}

test "a loaded board's locks don't stop the changes before it from being undone" {
  var history = History.new(board_of("Mon: 1 2; Tue:; Wed: 3"))
  history.perform(:send(1, 2))
  history.load(board_of("Wed!: 2; Tue!:; Mon!: 1 3"))
  history.perform(:undo)
  history.perform(:undo)
  expect outline_of(history.board) == "Mon: 1 2; Tue:; Wed: 3; Shelf:"
  history.perform(:redo)
  history.perform(:redo)
  expect outline_of(history.board) == "Wed!: 2; Tue!:; Mon!: 1 3; Shelf:"
}
