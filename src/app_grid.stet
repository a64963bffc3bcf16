// What the user can do in the Day Out of Days.
part of app

pub fn App.grid(self) -> Grid { Grid.of(@board(), @layout.sections) }

pub fn App.open_grid(edit self) {
  place = @selected_place()
  column = if place is :shelf { 0 } else { @board().position_of(place) }
  @browse()
  @grid_cursor = GridCursor.at(@board(), @grid(), 0, column)
}

pub fn App.close_grid(edit self) { @grid_cursor = none }

pub fn App.move_in_grid(edit self, rows: Int, days: Int) {
  cursor = @grid_cursor else return
  grid = @grid()
  (row, column) = (cursor.row_in(grid) + rows, cursor.column_in(@board()) + days)
  @grid_cursor = GridCursor.at(@board(), grid, row, column)
}

// Makes the grid's selected character away on its selected day, or free again.
pub fn App.toggle_away(edit self) {
  claim @history.board.has_same_schedule(old @history.board)

  cursor = @grid_cursor else return
  grid = @grid()
  place = @board().place_at(cursor.column_in(@board()))
  (some(number), :day(day)) = (grid.rows.get(cursor.row_in(grid))?.number, place) else {
    @notice = messages.no_cell
    return
  }

  @history.toggle_away(day, number)
  proof layout.only_strips_show(@layout, old @history.board, @history.board)
  @notice = :news(messages.away_state(@board(), day, number))
}
