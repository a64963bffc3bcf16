// A slow, plain Day Out of Days, written from the rules and sharing no code with the real one.
import ./board { Board, Place, Scene }

fn scenes_in(board: Board, place: Place) -> List<Scene> {
  strips = board.order.filter(strip => board.place_of(strip) == place)
  strips.map(strip => board.scenes.at(strip))
}

// Each row has a cast number, a cell for each day and then the three totals.
pub fn rows_of(board: Board) -> List<List<Text>> {
  days = board.days.by_id.values
  var numbers = Set.of(board.characters.keys())
  for scene in board.scenes.by_id.values { numbers.extend(scene.cast) }
  for day in days { numbers.extend(day.away.numbers) }

  calendar = board.days.by_id.ids().map(day => scenes_in(board, :day(day)))
  numbers.keys().sorted().map(number => {
    works = calendar.map(scenes => scenes.any(scene => scene.cast.has(number)))
    cells = List.filled_by(days.size, at => {
      (has_started, has_more) = (works[..at].has(true), works[at + 1..].has(true))
      is_away = days[at].away.numbers.has(number)
      if works[at] {
        (start, finish) = (if has_started { "" } else { "S" }, if has_more { "" } else { "F" })
        "{start}W{finish}{if is_away { "!" } else { "" }}"
      } else if is_away {
        "X"
      } else if has_started and has_more and not calendar[at].is_empty() {
        "H"
      } else {
        ""
      }
    })

    shelved = scenes_in(board, :shelf).count(scene => scene.cast.has(number))
    totals = [cells.count(cell => cell.contains("W")), cells.count(cell => cell == "H"), shelved]
    ["{number}"] + cells + totals.map(total => "{total}")
  })
}

pub fn hold_days_of(board: Board) -> Int {
  rows_of(board).sum(row => row.count(cell => cell == "H"))
}
