// The tests in this folder type at the real keys and read the real view, with no terminal, file or
// editor. A test belongs here unless it needs one of those, and then it belongs in main_tests.
import extra/term_ui as ui
import ../app { App }
import ../board { Board }
import ../board_text
import ../keyboard { enter, home, right }
import ../keys
import ../samples { outline_of }
import ../view

pub data Screen {
  app: App,
  session: ui.Session,
  // Set by a Ctrl-R that main would act on.
  wants_load: Bool = false,
}

pub fn Screen.new(take board: Board, size: (Int, Int) = (80, 24)) -> Screen {
  Screen { app: App.new(board), session: ui.Session.new(size) }
}

// Returns the text on the screen after these keys are typed.
pub fn Screen.press(edit self, typed: Str) -> Text {
  @session.send_keys(typed, uses_alt: false)
  frame = @session.render((edit provider) => with ui.View = edit provider {
    if keys.listen(edit @app) is :load_file { @wants_load = true }
    view.show(@app)
  })

  frame.text()
}

// Presses a key that opens the editor, and there replaces one piece of text with another.
pub fn Screen.edit_text(edit self, key: Str, from: Str, to: Str) -> Text {
  _ = @press(key)
  expect @session.take_hand_over()
  @app.accept_edit(@app.text_to_edit().replace(from, to))
  @press("")
}

pub fn Screen.outline(self) -> Text { outline_of(@app.board()) }

pub fn week_screen() -> Screen { Screen.new(board_text.read(samples.week)) }
pub fn cast_screen() -> Screen { Screen.new(board_text.read(samples.cast_week)) }
pub fn kitchen_screen() -> Screen { Screen.new(board_text.read(samples.kitchen_week)) }
pub fn rainy_screen() -> Screen { Screen.new(board_text.read(samples.rainy_week)) }

// The keys that go to a day's banner and press Enter there.
pub fn swap_from(position: Size) -> Text { home + right.repeat(position) + enter }

// The lines of one column of the screen that aren't blank, without the cursor or any padding.
pub fn column_of(shown: Str, column: Size) -> List<Text> {
  cells = shown.lines()
    .filter_map(line => if line.contains("│") { line.split_text("│").get(column) } else { none })
  lines = cells.map(cell => cell.words().filter(word => word != "›" and word != "↕").join(" "))
  lines.filter(line => not line.is_empty())
}

// The line that has the selected row's notes, and who is away.
pub fn notes_line(shown: Str) -> Text {
  lines = shown.lines()
  rule = lines.find_last_where(line => line.starts_with("──")) else panic("there's a rule")
  lines[rule + 2].trim_end()
}

// For trying any width of screen with any length of name.
pub type Columns = Int where 40 <= it <= 120
pub type SetLetters = Int where 0 <= it <= 100
