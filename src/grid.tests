import ./board_text
import ./grid_model
import ./samples

fn rows_of(board: Board) -> List<List<Text>> {
  grid = Grid.of(board, board.sections())
  grid.rows.map(row => {
    cells = List.filled_by(board.days.by_id.size(), day => grid.cell(row, day))
    ["{row.number}"] + cells + grid.totals(row).map(total => "{total}")
  })
}

fn expect_like_model(text: Str) {
  board = board_text.read(text)
  expect rows_of(board) == grid_model.rows_of(board)
  expect Grid.of(board, board.sections()).all_hold_days() == grid_model.hold_days_of(board)
}

test "each character has a row of work, holds and away days, with its totals" {
  board = board_text.read(samples.cast_week)
  expect rows_of(board).map(row => row.join(","))
    == ["1,SW,W,H,,WF,3,1,0", "2,SW,X,H,,WF,2,1,1", "3,,,,,,0,0,1", "7,,,SWF,,,1,0,0"]
  expect Grid.of(board, board.sections()).all_hold_days() == 2
}

test "a cast number has a row wherever it's written, and counts once in a strip" {
  text = "cast 30 Mara\nday Mon\naway 4\n1 | Hall | 10, 10 | 1\nshelf\n2 | Hall | 9, 10, 9 | 1"
  expect rows_of(board_text.read(text)).map(row => row.join(","))
    == ["4,X,0,0,0", "9,,0,0,1", "10,SWF,1,0,1", "30,,0,0,0"]
}

test "every way that a character can spend five days agrees with a plain model" {
  for week in 0..6.pow(5) {
    var text = ""
    for day in 0..5 {
      kind = week / 6.pow(day) % 6
      text.add("day D{day}\n{["", "away 1\n"][kind % 2]}")
      if kind >= 2 { text.add("{day} | Hall | {kind / 2} | 1\n") }
    }

    expect_like_model(text)
  }
}

type Number = Int where 0 <= it <= 4
type Line = cast(Number) | day | away(Number) | shelf | strip(List<Number>)

test "any board's grid agrees with a plain model" (lines: List<Line>) {
  var text = "", is_in_day = false
  for at, line in lines {
    is_in_day = line is :day or is_in_day and line is not :shelf
    match line {
      :cast(number) => if not text.contains("cast {number}") { text.add("cast {number} Mara\n") }
      :day => text.add("day D{at}\n")
      :away(number) => if is_in_day { text.add("away {number}\n") }
      :shelf => text.add("shelf\n")
      :strip(cast) => text.add("{at} | Hall | {cast.map(number => "{number}").join(",")} | 1\n")
    }
  }

  expect_like_model(text)
}
