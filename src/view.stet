// What the screen shows: the days' strips with the shelf below them, a list of the days' totals at
// the side, and a few lines about the selected row.
import idmap { Id }
import extra/term_ui as ui
import extra/tui { Frame, Style }
import ./app { App }
import ./board { Board, Day, Place, Scene, Section, Swap }
import ./grid { CastRow, Grid, total_titles }
import ./grid_cursor { GridCursor }
import ./keys
import ./pages
import ./search { Search }
import ./strip_color

part grid_view, prompt_view

const day_list_columns = 24
const min_columns_for_day_list = 72
const number_columns = 4
const max_cast_columns = 20
const length_columns = 6
const max_away_lines = 8
const max_message_lines = 3

const muted = Style { dim: true }
const warning = Style { color: :red, bold: true }

pub fn show(app: App) {
  // If there are too few rows, it's this that is cut, and not a message or a prompt.
  ui.column(height: :fill, () => {
    if app.grid_cursor is some(cursor) { grid_screen(app, cursor) } else { board_screen(app) }
  })

  if app.save_problem is some(problem) { ui.label(problem, style: warning) }
  notice_lines(app)
  prompt(app)
  ui.label(keys.help(app), style: muted)

  if app.mode is :mending(draft) {
    ui.dialog("draft", "Your edit isn't on the board yet", width: :percent(85), gap: 1, () => {
      ui.text(draft.problem)
      ui.text(keys.help(app), style: muted)
    })
  }
}

fn board_screen(app: App) {
  ui.with_size((columns, rows) => ui.row(height: :fill, () => {
    ui.column(width: :fill, () => strip_lists(app, rows))
    if columns >= min_columns_for_day_list {
      ui.separator()
      ui.canvas(width: :fixed(day_list_columns), (edit frame) => draw_day_list(edit frame, app))
    }
  }))

  ui.separator()
  details(app)
}

fn strip_lists(app: App, rows: Size) {
  shelf_row = app.layout.shelf_row()
  ui.canvas((edit frame) => draw_calendar(edit frame, app, shelf_row))

  // The shelf gets more room while the cursor is on it.
  room = max(if app.cursor >= shelf_row { rows / 2 } else { rows / 4 }, 1)
  ui.canvas(height: :fixed(min(app.layout.rows.size - shelf_row, room)), (edit frame) => {
    draw_rows(edit frame, app, window(shelf_row, app.layout.rows.size, app.cursor, frame.rows))
  })
}

// The last line says what's out of sight, or a day that's cut off by the shelf would look complete.
fn draw_calendar(edit frame: Frame, app: App, row_count: Size) {
  (first, last) = window(0, row_count, app.cursor, max(frame.rows - 1, 1))
  if last - first < row_count {
    frame.put(2, frame.rows - 1, "↑ {first} above  ↓ {row_count - last} below", muted)
  }

  draw_rows(edit frame, app, (first, last))
}

// Returns the part of start..end that fits, with `middle` as near to its middle as it can be.
fn window(start: Size, end: Size, middle: Size, height: Size) -> (Size, Size) {
  first = max(min(middle - height / 2, end - height), start)
  (first, min(first + height, end))
}

fn draw_rows(edit frame: Frame, app: App, visible: (Size, Size)) {
  (first, last) = visible
  mark = if app.held_strip() is none { "›" } else { "↕" }
  for at in first..last {
    line = match app.layout.rows[at] {
      :banner(place) =>
        banner_line(app.board(), app.layout.sections[app.board().position_of(place)])
      :strip(strip) => strip_line(app, strip, frame.columns)
    }

    draw_line(edit frame, at - first, if at == app.cursor { line.selected(mark) } else { line })
  }
}

// A row of the screen. If it's too narrow, `left` is cut, so that neither the `suffix` that follows
// it nor a page count is.
type Line { mark: Text = " ", left: Text, suffix: Text = "", right: Text, style: Style }

fn Line.selected(self, mark: Str) -> Line {
  Line { ..self, mark, style: Style { reverse: true, bold: true } }
}

fn draw_line(edit frame: Frame, row: Int, line: Line) {
  room = max(frame.columns - tui.display_width(line.right) - 4, 0)
  left = fitted(line.left, room, line.suffix)
  frame.put(0, row, "{line.mark} {left} {line.right} ", line.style)
}

fn fitted(text: Str, columns: Size, suffix: Str = "") -> Text {
  room = max(columns - tui.display_width(suffix), 0)
  cut = tui.truncate(text.replace("\t", " "), room) + suffix
  cut + " ".repeat(max(columns - tui.display_width(cut), 0))
}

fn is_locked(board: Board, place: Place) -> Bool {
  place is :day(day) and board.days.at(day).is_locked
}

fn has_clash(board: Board, section: Section) -> Bool {
  section.place is :day(day)
    and not board.days.at(day).away.numbers.is_empty()
    and section.strips.any(strip => not board.clashes(strip, section.place).is_empty())
}

fn banner_line(board: Board, section: Section) -> Line {
  has_lock = is_locked(board, section.place)
  background: u8 = if has_lock { 88 } else if section.place is :shelf { 240 } else { 235 }
  name = "━━ {board.name_of(section.place)}"
  (left, suffix) = if has_clash(board, section) { (name, " ! ━━") } else { ("{name} ━━", "") }
  Line {
    left,
    suffix,
    right: "{if has_lock { "LOCKED  " } else { "" }}{pages.text(section.total)} pg",
    style: Style { color: :numbered(231), background: :numbered(background), bold: true },
  }
}

fn strip_line(app: App, strip: Id<Scene>, columns: Size) -> Line {
  scene = app.board().scenes.at(strip)
  number = scene.number.pad_end(number_columns)
  cast = fitted(scene.cast_text(","), min(columns / 6, max_cast_columns))
  is_match = app.mode is :finding(strips) and strips.matches.has(strip)
  paper = Style { color: :numbered(16), background: :numbered(strip_color.of(scene.set)) }
  is_clash = not app.board().clashes(strip, app.board().place_of(strip)).is_empty()
  Line {
    mark: if is_match { "•" } else { " " },
    left: "{number} {scene.set}",
    suffix: "{if is_clash { " !" } else { "" }}{if scene.notes.is_empty() { "" } else { " *" }}",
    right: "{cast} {pages.text(scene.length).pad_start(length_columns)}",
    style: if app.mode is :finding(_) and not is_match { muted } else { paper },
  }
}

fn draw_day_list(edit frame: Frame, app: App) {
  destination = match app.mode {
    :sending(_, places) => places.chosen()
    :swapping(_, others) => others.chosen().map(day => Place.day(day))
    else => none
  }

  current = app.board().position_of(destination else app.selected_place())
  (first, last) = window(0, app.layout.sections.size, current, frame.rows)
  for position in first..last {
    line = day_line(app.board(), app.layout.sections[position])
    draw_line(
      edit frame,
      position - first,
      if position == current { line.selected("›") } else { line },
    )
  }
}

fn day_line(board: Board, section: Section) -> Line {
  has_lock = is_locked(board, section.place)
  Line {
    left: board.name_of(section.place),
    suffix: if has_clash(board, section) { " !" } else { "" },
    right: "{if has_lock { "lock " } else { "" }}{pages.text(section.total)}",
    style: Style { color: if has_lock { :red } else { :usual } },
  }
}

// Says where the cursor is, since that day's banner may have scrolled out of sight.
fn details(app: App) {
  board = app.board()
  section = app.layout.sections[board.position_of(app.selected_place())]
  summary = "{board.name_of(section.place)}: {section.strips.size.with_noun("strip", "strips")}, "
    + "{pages.text(section.total)} pg"
  match app.selected() {
    :banner(:day(day)) => {
      away = away_sentence(board, board.days.at(day).away.numbers)
      detail_lines(summary, away, board.days.at(day).notes)
    }
    :banner(:shelf) => detail_lines(summary, none, board.shelf_notes)
    :strip(strip) => {
      scene = board.scenes.at(strip)
      names = scene.cast.map(number => board.character_name(number))
      with_cast = if names.is_empty() { "" } else { " with {names.join(", ")}" }
      away = away_sentence(board, board.clashes(strip, section.place))
      detail_lines("{summary} · Scene {scene.number}{with_cast}", away, scene.notes)
    }
  }
}

fn away_sentence(board: Board, numbers: [Int]) -> Text? {
  if numbers.is_empty() { return none }
  "Away: {numbers.map(number => board.character_name(number)).join(", ")}."
}

// Notes that don't fit are cut, but the names of those who are away go on to further lines.
fn detail_lines(summary: Str, away: Text?, notes: [Text]) {
  ui.label(summary)
  style = Style { italic: true }
  names = away else return ui.label(notes.join(" "), style: style)
  line = "{names} {notes.join(" ")}".trim_end()
  ui.with_size(height: :fit, (columns, _) => {
    if tui.display_width(names) < columns { return ui.label(line, style: style) }
    ui.column(height: :at_most(max_away_lines), () => ui.text(line, style: style))
  })
}

fn notice_lines(app: App) {
  match app.notice {
    :nothing => {}
    :news(text) => message_lines(text, Style { color: :green })
    :warning(text) => warning_lines(text)
  }
}

fn warning_lines(text: Str) { message_lines(text, warning) }

fn message_lines(text: Str, style: Style, max_lines: Size = max_message_lines) {
  ui.column(height: :at_most(max_lines), () => ui.text(text, style: style))
}
