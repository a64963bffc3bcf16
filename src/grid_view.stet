// The screen that shows the Day Out of Days.
part of view

const min_days_shown = 7
const min_day_columns = 5  // The widest cell, SWF!, and a space.

fn grid_screen(app: App, cursor: GridCursor) {
  board = app.board()
  grid = app.grid()
  (row, day) = (cursor.row_in(grid), cursor.column_in(board))
  ui.canvas((edit frame) => draw_grid(edit frame, board, grid, row, day))
  ui.separator()
  if app.layout.sections[day].place is :day(id) {
    message_lines(board.days.at(id).name, Style { bold: true })
    if grid.rows.get(row) is some(selected) {
      message_lines(scenes_sentence(board, app.layout.sections[day], selected.number), Style {})
    }
  }

  ui.label("{grid.all_hold_days().with_noun("hold day", "hold days")} in all")
}

fn scenes_sentence(board: Board, section: Section, cast_number: Int) -> Text {
  strips = section.strips.filter(strip => board.scenes.at(strip).cast.has(cast_number))
  numbers = strips.map(strip => board.scenes.at(strip).number).join(", ")
  scenes = match strips.size {
    0 => "no scenes"
    1 => "scene {numbers}"
    else => "scenes {numbers}"
  }

  "{board.character_name(cast_number)}: {scenes}"
}

// How the screen's width is shared. Each width includes the space after its text.
type GridColumns { name: Size, day: Size, total: Size, first_day: Size, end_day: Size }

// Days get the room for their longest word, so long as a week of them still fits.
fn GridColumns.new(board: Board, grid: Grid, columns: Size, selected_day: Size) -> GridColumns {
  days = board.days.by_id.values
  widest_name = grid.rows.map(row => tui.display_width(row_title(board, row))).max() else 0
  name = min(widest_name + 3, columns / 3)
  total = max("Shelf".size, "{board.order.size}".size) + 1
  room = max(columns - name - total * total_titles.size, 0)

  words = days.flat_map(day => day.name.words().map(word => tui.display_width(word)))
  share = room / days.size.clamp(1, min_days_shown)
  day = max(min((words.max() else 0) + 1, share), min_day_columns)
  (first_day, end_day) = window(0, days.size, selected_day, max(room / day, 1))
  GridColumns { name, day, total, first_day, end_day }
}

// The totals start where one more day would.
fn GridColumns.left_of(self, day: Size) -> Int { @name + (day - @first_day) * @day }

fn row_title(board: Board, row: CastRow) -> Text {
  "{"{row.number}".pad_start(2)} {board.character_name(row.number)}"
}

fn draw_grid(edit frame: Frame, board: Board, grid: Grid, selected_row: Size, selected_day: Size) {
  columns = GridColumns.new(board, grid, frame.columns, selected_day)
  top = draw_headings(edit frame, board, columns, selected_day)
  (first, end) = window(0, grid.rows.size, selected_row, max(frame.rows - top - 1, 1))

  // As on the board, the last line says what's out of sight.
  var hidden = List<Text>()
  if end - first < grid.rows.size {
    hidden.push("↑ {first} above  ↓ {grid.rows.size - end} below")
  }

  (earlier, later) = (columns.first_day, board.days.by_id.size() - columns.end_day)
  if earlier + later > 0 { hidden.push("← {earlier} earlier  → {later} later") }
  frame.put(2, frame.rows - 1, hidden.join("  "), muted)

  for at in first..end {
    (row, line, is_selected) = (grid.rows[at], top + at - first, at == selected_row)
    title = "{if is_selected { "›" } else { " " }} {row_title(board, row)}"
    frame.put(0, line, fitted(title, max(columns.name - 1, 0)), Style { bold: is_selected })
    for day in columns.first_day..columns.end_day {
      cell = grid.cell(row, day)
      style = if cell.ends_with("!") { warning } else { Style {} }
      shown = Style { ..style, reverse: is_selected and day == selected_day }
      frame.put(columns.left_of(day), line, fitted(cell, columns.day - 1), shown)
    }

    draw_totals(edit frame, columns, line, grid.totals(row).map(total => "{total}"))
  }
}

// Returns how many lines they take.
fn draw_headings(
  edit frame: Frame,
  board: Board,
  columns: GridColumns,
  selected_day: Size,
) -> Size {
  var height = 1
  for day in columns.first_day..columns.end_day {
    words = board.days.by_id.values[day].name.words().list()
    for line, word in words.first_items(max(frame.rows / 2, 1)) {
      style = Style { bold: true, color: if day == selected_day { :cyan } else { :usual } }
      frame.put(columns.left_of(day), line, fitted(word, columns.day - 1), style)
      height = max(height, line + 1)
    }
  }

  draw_totals(edit frame, columns, 0, total_titles.map(title => "{title}"))
  height
}

fn draw_totals(edit frame: Frame, columns: GridColumns, line: Int, totals: [Text]) {
  text = totals.map(total => total.pad_start(columns.total)).join("")
  frame.put(columns.left_of(columns.end_day), line, text, Style { bold: true })
}
