// The stripboard: its days, its scenes, and where each scene's strip sits.
import idmap { Groups, Id, NamedIdMap }
import unicode
import ./number_set { NumberSet }
import ./pages { Eighths }

part arrow_lemmas, arrows, away, moves, swap

pub data Scene {
  number: Text,
  set: Text,
  cast: List<Int> = [],
  length: Eighths,
  notes: List<Text> = [],
}

pub fn Scene.cast_text(self, separator: Str) -> Text {
  @cast.map(number => "{number}").join(separator)
}

pub data Day {
  name: Text,
  is_locked: Bool = false,
  // The cast numbers that can't work on this day.
  away: NumberSet = NumberSet.new(),
  notes: List<Text> = [],
}

pub data Character { name: Text, notes: List<Text> = [] }

pub type Place = day(Id<Day>) | shelf

// The strips in one place, from first to last, and their length together.
pub data Section { place: Place, strips: List<Id<Scene>> = [], total: Eighths = 0 }

// Days and scenes are known by the `unicode.name_key` of their names and numbers. Neither is ever
// removed, so a day's position in `days` is its position in the calendar.
pub type Board {
  pub readonly days: NamedIdMap<Text, Day> = NamedIdMap.new(),
  pub readonly scenes: NamedIdMap<Text, Scene> = NamedIdMap.new(),
  // A scene that's in no day's group is on the shelf.
  pub readonly homes: Groups<Day, Scene> = Groups.new(),
  // A group doesn't keep its order, so this does. Only the order of strips that share a place
  // matters: those of different places may be mixed here.
  pub readonly order: List<Id<Scene>> = [],
  // The character that each cast number stands for.
  pub characters: Map<Int, Character> = Map(),
  pub notes: List<Text> = [],
  pub shelf_notes: List<Text> = [],
}
  claim @homes.joins(@days.by_id, @scenes.by_id)
  // Every scene has exactly one strip, and every strip has a scene.
  claim every id: Id<Scene> { @order.count_of(id) == Int(@scenes.has(id)) }
  // Each scene is found by its number and each day by its name, and by no other.
  claim every key: Text {
    every id: Id<Scene> {
      (@scenes.find(key) == id) == (@scenes.get(id) is some(scene) and is_key(key, scene.number))
    }
  }

  claim every key: Text {
    every id: Id<Day> {
      (@days.find(key) == id) == (@days.get(id) is some(day) and is_key(key, day.name))
    }
  }

spec fn is_key(key: Text, name: Text) -> Bool { unicode.name_key(name) == key }

pub fn Board.new() -> Board { Board {} }

pub fn Board.has_place(self, place: Place) -> Bool {
  match place {
    :day(day) => @days.has(day)
    :shelf => true
  }
}

pub fn Board.place_of(self, strip: Id<Scene>) -> Place {
  if @homes.owner_of(strip) is some(day) { :day(day) } else { :shelf }
}

// The strips that `sections` lists for a place.
pub spec fn Board.strips_in(self, place: Place) -> [Id<Scene>] {
  @order.filter(strip => @place_of(strip) == place)
}

// True if the boards differ in nothing but the order inside `homes`'s groups, which nothing reads.
pub spec fn Board.is_same_as(self, other: Board) -> Bool {
  @has_same_contents(other)
    and identical(@days, other.days)
    and @order == other.order
    and every strip: Id<Scene> { @homes.owner_of(strip) == other.homes.owner_of(strip) }
}

// Compares the scenes, the characters, and the notes on the board and the shelf. It leaves out
// where the strips are, which moves and swaps change, and the days, which locks and away days do.
pub spec fn Board.has_same_contents(self, other: Board) -> Bool {
  identical(self, Board { ..other, days: @days, homes: @homes, order: @order })
}

// So the same board has the same days and scenes, and each place has its strips in the same order.
pub proof fn same_boards_list_the_same(a: Board, b: Board, place: Place) {
  require a.is_same_as(b)
  claim a.strips_in(place) == b.strips_in(place)
  claim identical(a.scenes, b.scenes) and identical(a.days, b.days)

  filter_same(a.order, strip => a.place_of(strip) == place, strip => b.place_of(strip) == place)
}

pub fn Board.name_of(self, place: Place) -> Str {
  match place {
    :day(day) => @days.at(day).name
    :shelf => "Shelf"
  }
}

pub fn Board.character_name(self, number: Int) -> Text {
  @characters.get(number)?.name else "cast {number}"
}

pub fn Board.find_day(self, name: Str) -> Id<Day>? { @days.find(unicode.name_key(name)) }

pub fn Board.find_scene(self, number: Str) -> Id<Scene>? { @scenes.find(unicode.name_key(number)) }

// Adds a day after the last one. Returns none if its name is taken.
pub fn Board.add_day(edit self, take day: Day) -> Id<Day>? {
  key = unicode.name_key(day.name)
  @days.add(key, day)
}

// Adds a scene as the last strip in a place. Returns none if its number is taken.
pub fn Board.add_scene(edit self, take scene: Scene, place: Place) -> Id<Scene>? {
  require @has_place(place)

  key = unicode.name_key(scene.number)
  strip = try @scenes.add(key, scene)
  if place is :day(day) { @homes.put(day, strip) }
  @order.push(strip)
  strip
}

pub fn Board.add_day_note(edit self, day: Id<Day>, note: Str) { @days.at(day).notes.push(note) }

pub fn Board.add_scene_note(edit self, strip: Id<Scene>, note: Str) {
  @scenes.at(strip).notes.push(note)
}

// Returns a place's position in `sections`.
pub fn Board.position_of(self, place: Place) -> Size {
  match place {
    :day(day) => @days.by_id.position_of(day)
    :shelf => @days.by_id.size()
  }
}

pub fn Board.place_at(self, position: Size) -> Place {
  if position < @days.by_id.size() { :day(@days.by_id.id_at(position)) } else { :shelf }
}

// Returns a section for each day in calendar order, and then one for the shelf.
pub fn Board.sections(self) -> List<Section> {
  claim result.size == @days.by_id.size() + 1
  claim every position, section in result { section.place == @place_at(position) }
  claim every section in result {
    section.strips == @order.filter(strip => @place_of(strip) == section.place)
  }

  // A total is the exact sum of its strips' eighths.
  claim every section in result {
    section.total == section.strips.sum(strip => @scenes.get(strip)?.length else 0)
  }

  // Every scene is listed once in one section, and in no other.
  claim every strip in @order {
    every position, section in result {
      section.strips.count_of(strip) == Int(position == @position_of(@place_of(strip)))
    }
  }

  var sections = List.filled_by(@days.by_id.size() + 1, at => Section { place: @place_at(at) })
  for strip in @order {
    edit section = sections[@position_of(@place_of(strip))]
    section.strips.push(strip)
    section.total += @scenes.at(strip).length
  }

  sections
}
