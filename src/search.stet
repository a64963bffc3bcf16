// Finding things on the board from a few typed letters.
import idmap { Id }
import text_search
import unicode
import extra/fuzzy
import ./board { Board, Day, Place, Scene }
import ./words { words_of }

// What has been typed, what it matches with the best first, and which of those is chosen.
pub type Search<T> {
  pub readonly typed: Text,
  pub readonly matches: List<T>,
  pub readonly at: Size = 0,
}

pub fn Search.chosen<T: Copy>(self) -> T? { @matches.get(@at) }

// Goes on to a later or an earlier match, and from one end round to the other.
pub fn Search.cycle<T>(edit self, steps: Int) {
  if not @matches.is_empty() { @at = (@at + steps).floor_mod(@matches.size) }
}

// Finds the strips for which each typed word matches the scene's number, its set or one of its
// characters. The scene with exactly that number comes first, and ties are in the board's order.
pub fn for_strips(board: Board, typed: Str) -> Search<Id<Scene>> {
  terms = typed.words().map(word => Term.new(board, word))
  exact = board.find_scene(typed)
  var scored = List<(Id<Scene>, Int)>()
  for section in board.sections() {
    for strip in section.strips {
      if score(terms, board.scenes.at(strip)) is some(points) { scored.push((strip, points)) }
    }
  }

  scored.sort_by(((strip, points)) => (exact != strip, -points))
  Search { typed, matches: scored.map(((strip, _)) => strip) }
}

// Finds days, or the shelf, by name. The fuzzy query decides which match, but its order is the last
// resort: it scores each word wherever it is, so "day 2" fits "Day 1 Mon 22 Mar" as well as any.
pub fn for_places(board: Board, typed: Str) -> Search<Place> {
  places = List.filled_by(board.days.by_id.size() + 1, position => board.place_at(position))
  names = places.map(place => "{board.name_of(place)}")
  var best =
    loose_query(typed).best_match_indexes(names.map(name => straightened(name)), names.size)
  phrase = Phrase.new(typed)
  best.sort_by(position => rank(phrase.fit(names[position]), position))
  Search { typed, matches: best.map(position => places[position]) }
}

// Finds the same without the shelf. Until something is typed, no day matches.
pub fn for_days(board: Board, typed: Str) -> Search<Id<Day>> {
  if typed.is_blank() { return Search { typed: "", matches: [] } }
  places = for_places(board, typed).matches
  Search {
    typed,
    matches: places.filter_map(place => if place is :day(day) { some(day) } else { none }),
  }
}

// How a name fits what was typed. Two days' names may differ only in their accents or apostrophes,
// which folding treats alike.
type Fit = whole_name | whole_name_but_for_accents | together_from(word: Size) | scattered

// Lower comes first. `position` is in the calendar, with the shelf last. Scattered matches all rank
// the same, so a sort leaves them in the order that they had.
fn rank(fit: Fit, position: Size) -> (Int, Size, Size) {
  match fit {
    :whole_name => (0, 0, position)
    :whole_name_but_for_accents => (1, 0, position)
    :together_from(word) => (2, word, position)
    :scattered => (3, 0, 0)
  }
}

// What's typed for a day, in the forms in which it's compared with each name.
type Phrase { key: Text, folded: Text, words: List<Text> }

fn Phrase.new(typed: Str) -> Phrase {
  folded = text_search.fold(unicode.trim(typed))
  Phrase { key: unicode.name_key(typed), folded, words: words_of(folded) }
}

fn Phrase.fit(self, name: Str) -> Fit {
  if unicode.name_key(name) == @key { return :whole_name }
  folded = text_search.fold(name)
  if folded == @folded { return :whole_name_but_for_accents }
  if @find_in(words_of(folded)) is some(word) { :together_from(word) } else { :scattered }
}

// Returns the earliest of a name's words from which the phrase's words follow one another.
fn Phrase.find_in(self, words: [Text]) -> Size? {
  last = try @words.last()
  leading = @words[..@words.size - 1]
  for end in leading.size..words.size {
    start = end - leading.size
    if words[start..end] == leading and can_stand_for(last, words[end]) { return start }
  }

  none
}

// The last word may not be typed to its end yet, but a number is taken as it is: 2 isn't 22 or 2A.
fn can_stand_for(last_typed: Str, word: Str) -> Bool {
  (_, digits) = unicode.split_suffix_where(last_typed, unicode.is_digit)
  if digits.is_empty() { word.starts_with(last_typed) } else { word == last_typed }
}

// One typed word, with its score for each cast number whose character it matches.
type Term { query: fuzzy.Query, cast_scores: Map<Int, Int> }

fn Term.new(board: Board, word: Str) -> Term {
  query = loose_query(word)
  var cast_scores = Map<Int, Int>()
  for number, character in board.characters {
    if score_name(query, character.name) is some(points) { cast_scores[number] = points }
  }

  Term { query, cast_scores }
}

// A capital would make the query match case, and then "Kit" wouldn't find KITCHEN.
fn loose_query(typed: Str) -> fuzzy.Query { fuzzy.query(straightened(unicode.lower(typed))) }

// A query ignores accents but tells apostrophes apart, so it and the names that it scores have one
// kind.
fn straightened(text: Str) -> Text { text.replace("‘", "'").replace("’", "'") }

// This runs for every strip at each key, so it doesn't copy a name that can't have a curly
// apostrophe.
fn score_name(query: fuzzy.Query, name: Str) -> Int? {
  if name.is_ascii() { query.score(name) } else { query.score(straightened(name)) }
}

fn score(terms: [Term], scene: Scene) -> Int? {
  var total = 0
  for term in terms {
    // Each is scored alone, or a word could match by a letter from here and a letter from there.
    var best = better(score_name(term.query, scene.number), score_name(term.query, scene.set))
    for number in scene.cast { best = better(best, term.cast_scores.get(number)) }
    total += try best
  }

  total
}

fn better(a: Int?, b: Int?) -> Int? {
  if a is some(first) and b is some(second) { max(first, second) } else { a else b }
}
