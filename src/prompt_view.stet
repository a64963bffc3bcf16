// The line above the key hints: a hint, a question, or a prompt with its day and who's away then.
part of view

// With this many each for what's typed and for the day, a prompt and every message fit in 24 rows.
const max_prompt_lines = 4
const prompt_gap = 2

// A swap's warning, which is about two whole days, gets `max_away_lines`.
const max_away_lines_for_send = 3

// A message takes the place of a hint, but never of a prompt that's waiting for keys.
fn prompt(app: App) {
  match app.mode {
    :browsing | :holding(_) | :mending(_) if app.notice is not :nothing => {}
    :browsing if app.board().order.is_empty() => ui.label("Press ^E to write in days and scenes.")
    :browsing if app.grid_cursor is not none => ui.label("The arrows select a cell.", style: muted)
    :browsing => ui.label("Type to find a scene number, a set or a character.", style: muted)
    :finding(strips) => prompt_lines(search_parts("Find", strips))
    :holding(_) => ui.label("Type a day's name to send the strip there.", style: muted)
    :sending(strip, places) => prompt_lines(send_parts(app.board(), strip, places))
    :swapping(day, others) => prompt_lines(swap_parts(app.board(), day, others))
    :mending(_) => ui.label("")
    :confirming_undo =>
      warning_lines("Undoing this saves your old board over the one that was loaded. Go on? (y/n)")
  }
}

type PromptPart { text: Text, style: Style = Style {}, max_lines: Size = max_prompt_lines }

fn search_parts<T>(title: Str, found: Search<T>) -> List<PromptPart> {
  typed = PromptPart { text: "{title}: {found.typed}_", style: Style { bold: true } }
  if not found.matches.is_empty() {
    return [typed, PromptPart { text: "{found.at + 1} of {found.matches.size}" }]
  }

  if found.typed.is_empty() {
    [typed]
  } else {
    [typed, PromptPart { text: "no match", style: warning }]
  }
}

fn send_parts(board: Board, strip: Id<Scene>, places: Search<Place>) -> List<PromptPart> {
  parts = search_parts("Send to", places)
  place = places.chosen() else return parts
  parts + destination_parts(board, place, board.clashes(strip, place), max_away_lines_for_send)
}

fn swap_parts(board: Board, day: Id<Day>, others: Search<Id<Day>>) -> List<PromptPart> {
  parts = search_parts("Swap with", others)
  other = others.chosen() else return parts
  clashes = board.clashes_after(Swap { first: day, second: other })
  parts + destination_parts(board, :day(other), clashes, max_away_lines)
}

fn destination_parts(board: Board, place: Place, away: [Int], max_lines: Size) -> List<PromptPart> {
  chosen = PromptPart {
    text: "→ {board.name_of(place)}",
    style: Style { color: :cyan, bold: true },
  }

  names = away_sentence(board, away) else return [chosen]
  [chosen, PromptPart { text: names, style: warning, max_lines }]
}

// A part that has no room on a line goes below it, so that none pushes another off the screen.
fn prompt_lines(parts: [PromptPart]) {
  ui.with_size(height: :fit, (columns, _) => {
    var first = 0
    while first < parts.size {
      var end = first + 1
      while end < parts.size and width_of(parts[first..end + 1]) <= columns { end += 1 }
      line = parts[first..end]
      if line is [part] {
        message_lines(part.text, part.style, part.max_lines)
      } else {
        ui.row(gap: prompt_gap, () => for part in line { ui.label(part.text, style: part.style) })
      }

      first = end
    }
  })
}

fn width_of(line: [PromptPart]) -> Int {
  line.sum(part => tui.display_width(part.text)) + prompt_gap * (line.size - 1)
}
