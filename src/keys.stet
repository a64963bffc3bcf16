// What each key does.
import extra/term_ui as ui
import extra/tui { Event }
import ./app { App }

const rows_per_jump = 10

pub fn help() -> Str { "↑↓ select  ←→ day  ^Q quit" }

// Returns false for a key that's left to the event loop, such as Ctrl-C.
pub fn handle(edit app: App, event: Event) -> Bool {
  match event {
    :key(:char('q'), :ctrl) => ui.quit()
    :key(:up, _) => app.move_cursor(-1)
    :key(:down, _) => app.move_cursor(1)
    :key(:page_up, _) => app.move_cursor(-rows_per_jump)
    :key(:page_down, _) => app.move_cursor(rows_per_jump)
    :key(:home, _) => app.move_cursor(-app.layout.rows.size)
    :key(:end, _) => app.move_cursor(app.layout.rows.size)
    :key(:left, _) => app.jump_days(-1)
    :key(:right, _) => app.jump_days(1)
    else => return false
  }

  true
}
