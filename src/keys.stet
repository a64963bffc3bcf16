// What each key does.
import idmap { Id }
import extra/term_ui as ui
import extra/tui { Event, Key, Mods }
import ./app { App, Mode }
import ./board { Day, Direction, Place, Scene, Swap }
import ./messages
import ./search { Search }

const rows_per_jump = 10

pub fn help(app: App) -> Str {
  match app.mode {
    :browsing if app.grid_cursor is not none =>
      "Space away or free  Esc or ^O board  ^E edit  ^Z undo  ^Y redo  ^Q quit"
    :browsing if app.selected() is :banner(:day(_)) =>
      "Enter swap  Del shelve  ^K lock  ^O cast  ^E edit  ^Z undo  ^Y redo  ^Q quit"
    :browsing => "Enter pick up  Del shelve  ^K lock  ^O cast  ^E edit  ^Z undo  ^Y redo  ^Q quit"
    :finding(_) => "↑↓ other matches  Enter pick up  Esc stop here"
    :holding(_) => "↑↓ move  ←→ move a day  Enter put down  Del shelve  ^Z undo"
    :sending(_, _) => "↑↓ other matches  Enter send  Esc back"
    :swapping(_, _) => "↑↓ other matches  Enter swap  Esc give up"
    :mending(_) => "Enter back to the editor  ^D discard the edit"
    :confirming_undo => "y undo the load  n keep the loaded board  ^Q quit"
  }
}

spec fn direction_of(key: Key) -> Direction? {
  match key {
    :up => :up
    :down => :down
    :left => :day_before
    :right => :day_after
    else => none
  }
}

// What's still to be done about a key.
pub type Outcome =
  | done
  // The caller has the file, so it does the loading.
  | load_file
  // The event loop has keys of its own, such as Ctrl-C.
  | pass_on

// Handles the key that has just been pressed, if there is one. Call it before the view is drawn.
pub fn listen(edit app: App) -> Outcome {
  var outcome = Outcome.done
  ui.intercept_keys(event => {
    outcome = handle(edit app, event)
    outcome is not :pass_on
  })

  outcome
}

fn handle(edit app: App, event: Event) -> Outcome {
  // An arrow moves the strip that's held.
  claim if event is :key(key, _)
      and old app.mode is :holding(strip)
      and direction_of(key) is some(direction) {
    app.has_stepped(old app, strip, direction)
  }

  // Enter sends it to the chosen place.
  claim if event is :key(:enter, _)
      and old app.mode is :sending(strip, places)
      and places.chosen() is some(place) {
    app.has_sent(old app, strip, place)
  }

  // At a swap's prompt, Enter swaps with the chosen day. Without one, it changes nothing.
  claim if event is :key(:enter, _) and old app.mode is :swapping(day, others) {
    match others.chosen() {
      some(other) => app.has_swapped(old app, Swap { first: day, second: other })
      none => identical(app.history, old app.history)
    }
  }

  // No key changes the board while an edit waits to be mended, and only Ctrl-D discards that edit.
  claim if old app.mode is :mending(draft) {
    identical(app.history, old app.history)
      and (event is :key(:char('d'), :ctrl) or app.mode is :mending(kept) and kept == draft)
  }

  // No key takes the board back past a load, apart from a yes to the question.
  claim every step in app.history.now()..(old app.history).now() {
    not (old app.history).is_load(step)
      or old app.mode is :confirming_undo and event is :key(:char('y'), :plain)
  }

  // Ctrl-Z asks if the next step to undo is a load, and otherwise undoes it. Nothing else asks.
  claim if old app.mode is not :mending(_) | :confirming_undo {
    is_undo = event is :key(:char('z'), :ctrl)
    if is_undo and (old app.history).would_undo_load() {
      app.mode is :confirming_undo and identical(app.history, old app.history)
    } else {
      app.mode is not :confirming_undo
        and (not is_undo or app.history.now() == max((old app.history).now() - 1, 0))
    }
  }

  // A yes undoes one step. No other key changes anything, and only a no ends the question.
  claim if old app.mode is :confirming_undo {
    if event is :key(:char('y'), :plain) {
      app.history.now() == max((old app.history).now() - 1, 0)
    } else {
      is_no = event is :key(:escape, _) or event is :key(:char('n'), mods) and mods is not :ctrl
      identical(app.history, old app.history) and (app.mode is :confirming_undo) == not is_no
    }
  }

  // Only Ctrl-R asks for a load, and not while an edit or the question waits.
  claim (result is :load_file)
    == (event is :key(:char('r'), :ctrl) and old app.mode is not :mending(_) | :confirming_undo)

  // In the grid, only undo, redo and Space change the board, and Space moves no strip and changes
  // no lock.
  claim if old app.grid_cursor is not none and old app.mode is not :confirming_undo {
    event is :key(:char('z'), :ctrl) | :key(:char('y'), :ctrl)
      or identical(app.history, old app.history)
      or event is :key(:char(' '), _) and app.history.board.has_same_schedule(old app.history.board)
  }

  // Ctrl-O shows the grid or leaves it, unless an edit or the question waits.
  claim if event is :key(:char('o'), :ctrl) {
    is_waiting = old app.mode is :mending(_) | :confirming_undo
    identical(app.history, old app.history)
      and ((app.grid_cursor is none) == (old app.grid_cursor is none)) == is_waiting
  }

  :key(key, mods) = event else return :pass_on
  app.notice = :nothing
  if mods is :ctrl and key is :char(letter) { return run_command(edit app, letter) }

  match app.mode {
    :browsing if app.grid_cursor is not none => while_in_grid(edit app, key)
    :browsing => while_browsing(edit app, key)
    :finding(strips) => while_finding(edit app, strips, key)
    :holding(strip) => while_holding(edit app, strip, key)
    :sending(strip, places) => while_sending(edit app, strip, places, key)
    :swapping(day, others) => while_swapping(edit app, day, others, key)
    :mending(_) => if key is :enter { ui.hand_over() }
    :confirming_undo => while_confirming(edit app, key, mods)
  }

  :done
}

// Whether Ctrl and this letter do nothing until the question is answered, or the draft is mended or
// discarded.
table must_wait(mode: Mode, letter: Char) -> Bool {
  :confirming_undo | 'c' or 'q'                      => false
  :confirming_undo | _                               => true
  :mending(_)      | 'k' or 'o' or 'r' or 'y' or 'z' => true
  _                | _                               => false
}

fn run_command(edit app: App, letter: Char) -> Outcome {
  claim if old app.mode is :confirming_undo { identical(app, old app) }

  if must_wait(app.mode, letter) { return :done }

  is_in_grid = app.grid_cursor is not none
  match letter {
    'd' if app.mode is :mending(_) => app.discard_draft()
    'e' => ui.hand_over()
    'k' => if not is_in_grid { app.toggle_lock() }
    'o' => if is_in_grid { app.close_grid() } else { app.open_grid() }
    'q' => ui.quit()
    'r' => return :load_file
    'y' => app.redo()
    'z' => app.undo_or_ask()
    else => return :pass_on
  }

  :done
}

fn while_browsing(edit app: App, key: Key) {
  proved require app.grid_cursor is none

  match key {
    :char(letter) => app.find("{letter}")
    :up => app.move_cursor(-1)
    :down => app.move_cursor(1)
    :page_up => app.move_cursor(-rows_per_jump)
    :page_down => app.move_cursor(rows_per_jump)
    :home => app.move_cursor(-app.layout.rows.size)
    :end => app.move_cursor(app.layout.rows.size)
    :left => app.jump_days(-1)
    :right => app.jump_days(1)
    :enter => match app.selected() {
      :strip(strip) => app.hold(strip)
      :banner(:day(day)) => app.start_swap(day)
      :banner(:shelf) => app.notice = messages.no_strip_to_pick_up
    }
    :delete => app.shelve()
    else => {}
  }
}

fn while_in_grid(edit app: App, key: Key) {
  match key {
    :up => app.move_in_grid(-1, 0)
    :down => app.move_in_grid(1, 0)
    :left => app.move_in_grid(0, -1)
    :right => app.move_in_grid(0, 1)
    :char(' ') => app.toggle_away()
    :escape => app.close_grid()
    else => {}
  }
}

fn while_finding(edit app: App, strips: Search<Id<Scene>>, key: Key) {
  proved require app.grid_cursor is none

  match key {
    :char(letter) => app.find("{strips.typed}{letter}")
    :backspace => app.find(without_last_char(strips.typed))
    :up => app.cycle_matches(-1)
    :down | :tab => app.cycle_matches(1)
    :enter => if strips.chosen() is some(strip) { app.hold(strip) }
    :escape => app.browse()
    else => {}
  }
}

fn while_holding(edit app: App, strip: Id<Scene>, key: Key) {
  proved require app.grid_cursor is none
  claim if direction_of(key) is some(direction) { app.has_stepped(old app, strip, direction) }

  match key {
    :char(letter) => app.name_destination(strip, "{letter}")
    :up => app.step(strip, :up)
    :down => app.step(strip, :down)
    :left => app.step(strip, :day_before)
    :right => app.step(strip, :day_after)
    :enter | :escape => app.browse()
    :delete => app.shelve()
    else => {}
  }
}

fn while_sending(edit app: App, strip: Id<Scene>, places: Search<Place>, key: Key) {
  proved require app.grid_cursor is none
  claim if key is :enter and places.chosen() is some(place) {
    app.has_sent(old app, strip, place)
  } else {
    identical(app.history, old app.history)
  }

  match key {
    :char(letter) => app.name_destination(strip, "{places.typed}{letter}")
    :backspace => app.name_destination(strip, without_last_char(places.typed))
    :up => app.cycle_matches(-1)
    :down | :tab => app.cycle_matches(1)
    :enter => if places.chosen() is some(place) { app.send(strip, place) }
    :escape => app.hold(strip)
    else => {}
  }
}

fn while_swapping(edit app: App, day: Id<Day>, others: Search<Id<Day>>, key: Key) {
  proved require app.grid_cursor is none
  claim if key is :enter and others.chosen() is some(other) {
    app.has_swapped(old app, Swap { first: day, second: other })
  } else {
    identical(app.history, old app.history)
  }

  match key {
    :char(letter) => app.name_other_day(day, "{others.typed}{letter}")
    :backspace => app.name_other_day(day, without_last_char(others.typed))
    :up => app.cycle_matches(-1)
    :down | :tab => app.cycle_matches(1)
    :enter => if others.chosen() is some(other) { app.swap(Swap { first: day, second: other }) }
    :escape => app.browse()
    else => {}
  }
}

fn while_confirming(edit app: App, key: Key, mods: Mods) {
  proved require app.mode is :confirming_undo

  match key {
    :char('y') if mods is :plain => app.undo()
    :char('n') | :escape => app.decline_undo()
    else => {}
  }
}

fn without_last_char(take typed: Text) -> Text {
  _ = typed.pop()
  typed
}
