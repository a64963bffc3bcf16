// The Day Out of Days as CSV, to hand out.
import csv
import io
import ./board { Board }
import ./board_file
import ./grid { Grid, total_titles }

// Passes `add` a line at a time, since a long board has a cell for each character on each day.
fn write<E>(board: Board, add: fn([u8]) fails E) {
  grid = Grid.of(board, board.sections())
  var out = csv.Writer.for_programs(',', line_ending: :lf)
  for title in ["No", "Name"] { out.write_cell(title) }
  for day in board.days.by_id.values { out.write_cell(day.name) }
  for title in total_titles { out.write_cell(title) }
  out.end_row()
  add(out.take_text())

  for row in grid.rows {
    out.write_cell("{row.number}")
    out.write_cell(board.character_name(row.number))
    for day in 0..board.days.by_id.size() { out.write_cell(grid.cell(row, day)) }
    for total in grid.totals(row) { out.write_cell("{total}") }
    out.end_row()
    add(out.take_text())
  }
}

// Prints the CSV of the board in that file, and returns the exit code.
pub fn print(path: Path) -> u8 {
  claim never uses files except [files.read]

  (_, board) = board_file.open(path) catch e {
    return io.report(1, "stripboard: can't read the board: {e}")
  }

  io.with_stdout(add => write(board, add)) catch e {
    return io.report(1, "stripboard: can't print the grid: {e}")
  }

  0
}
