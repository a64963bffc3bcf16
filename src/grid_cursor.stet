// The cell that's selected in the Day Out of Days.
import idmap { Id }
import ./board { Board, Day }
import ./grid { Grid }

// A change may add or remove rows and columns, so the cell is known by its cast number and its
// day's name. `column` is where that day was, in case it has been renamed or removed.
pub type GridCursor { number: Int, day_name: Text, column: Size }

pub fn GridCursor.new(board: Board, number: Int, day: Id<Day>) -> GridCursor {
  GridCursor { number, day_name: board.days.at(day).name, column: board.position_of(:day(day)) }
}

// Stops at the grid's edges.
pub fn GridCursor.at(board: Board, grid: Grid, row: Int, column: Int) -> GridCursor {
  position = nearest(column, board.days.by_id.size())
  GridCursor {
    number: grid.rows.get(nearest(row, grid.rows.size))?.number else 0,
    day_name: board.name_of(board.place_at(position)),
    column: position,
  }
}

// A grid may have no rows or no days, and then these return 0.
pub fn GridCursor.row_in(self, grid: Grid) -> Size {
  nearest(grid.rows.partition_point(row => row.number < @number), grid.rows.size)
}

pub fn GridCursor.column_in(self, board: Board) -> Size {
  if board.find_day(@day_name) is some(day) { return board.position_of(:day(day)) }
  nearest(@column, board.days.by_id.size())
}

fn nearest(position: Int, count: Size) -> Size { max(min(position, count - 1), 0) }
