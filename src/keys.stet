// What each key does.
import idmap { Id }
import extra/term_ui as ui
import extra/tui { Event, Key }
import ./app { App }
import ./board { Scene }

const rows_per_jump = 10

pub fn help(app: App) -> Str {
  if app.held_strip() is none {
    "Enter pick up  Del shelve  ^K lock  ^Z undo  ^Y redo  ^Q quit"
  } else {
    "↑↓ move  ←→ move a day  Enter put down  Del shelve  ^Z undo"
  }
}

// Returns false for a key that's left to the event loop, such as Ctrl-C.
pub fn handle(edit app: App, event: Event) -> Bool {
  :key(key, mods) = event else return false
  app.notice = :nothing
  if mods is :ctrl and key is :char(letter) { return run_command(edit app, letter) }

  match app.held_strip() {
    some(strip) => while_holding(edit app, strip, key)
    none => while_browsing(edit app, key)
  }

  true
}

fn run_command(edit app: App, letter: Char) -> Bool {
  match letter {
    'k' => app.toggle_lock()
    'z' => app.undo()
    'y' => app.redo()
    'q' => ui.quit()
    else => return false
  }

  true
}

fn while_browsing(edit app: App, key: Key) {
  match key {
    :up => app.move_cursor(-1)
    :down => app.move_cursor(1)
    :page_up => app.move_cursor(-rows_per_jump)
    :page_down => app.move_cursor(rows_per_jump)
    :home => app.move_cursor(-app.layout.rows.size)
    :end => app.move_cursor(app.layout.rows.size)
    :left => app.jump_days(-1)
    :right => app.jump_days(1)
    :enter => app.pick_up()
    :delete => app.shelve()
    else => {}
  }
}

fn while_holding(edit app: App, strip: Id<Scene>, key: Key) {
  match key {
    :up => app.step(strip, :up)
    :down => app.step(strip, :down)
    :left => app.step(strip, :day_before)
    :right => app.step(strip, :day_after)
    :enter | :escape => app.put_down()
    :delete => app.shelve()
    else => {}
  }
}
