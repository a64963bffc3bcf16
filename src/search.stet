// Finding things on the board from a few typed letters.
import idmap { Id }
import unicode
import extra/fuzzy
import ./board { Board, Place, Scene }

// What has been typed, what it matches with the best first, and which of those is chosen.
pub type Search<T> {
  pub readonly typed: Text,
  pub readonly matches: List<T>,
  pub readonly at: Size = 0,
}

pub fn Search.chosen<T: Copy>(self) -> T? { @matches.get(@at) }

// Goes on to a later or an earlier match, and from one end round to the other.
pub fn Search.cycle<T>(edit self, steps: Int) {
  if not @matches.is_empty() { @at = (@at + steps).floor_mod(@matches.size) }
}

// Finds the strips for which each typed word matches the scene's number, its set or one of its
// characters. The scene with exactly that number comes first, and ties are in the board's order.
pub fn for_strips(board: Board, typed: Str) -> Search<Id<Scene>> {
  terms = typed.words().map(word => Term.new(board, word))
  exact = board.find_scene(typed)
  var scored = List<(Id<Scene>, Int)>()
  for section in board.sections() {
    for strip in section.strips {
      if score(terms, board.scenes.at(strip)) is some(points) { scored.push((strip, points)) }
    }
  }

  scored.sort_by(((strip, points)) => (exact != strip, -points))
  Search { typed, matches: scored.map(((strip, _)) => strip) }
}

// Finds days, or the shelf, by name. The one with exactly that name comes first.
pub fn for_places(board: Board, typed: Str) -> Search<Place> {
  places = List.filled_by(board.days.by_id.size() + 1, position => board.place_at(position))
  names = places.map(place => "{board.name_of(place)}")
  var best = any_case_query(typed).best_match_indexes(names, names.size)
  exact = unicode.name_key(typed)
  best.sort_by(index => unicode.name_key(names[index]) != exact)
  Search { typed, matches: best.map(index => places[index]) }
}

// One typed word, with its score for each cast number whose character it matches.
type Term { query: fuzzy.Query, cast_scores: Map<Int, Int> }

fn Term.new(board: Board, word: Str) -> Term {
  query = any_case_query(word)
  var cast_scores = Map<Int, Int>()
  for number, name in board.characters {
    if query.score(name) is some(points) { cast_scores[number] = points }
  }

  Term { query, cast_scores }
}

// A capital would make the query match case, and then "Kit" wouldn't find KITCHEN.
fn any_case_query(typed: Str) -> fuzzy.Query { fuzzy.query(unicode.lower(typed)) }

fn score(terms: [Term], scene: Scene) -> Int? {
  var total = 0
  for term in terms {
    // Each is scored alone, or a word could match by a letter from here and a letter from there.
    var best = better(term.query.score(scene.number), term.query.score(scene.set))
    for number in scene.cast { best = better(best, term.cast_scores.get(number)) }
    total += try best
  }

  total
}

fn better(a: Int?, b: Int?) -> Int? {
  if a is some(first) and b is some(second) { max(first, second) } else { a else b }
}
