// A colleague's program stops in the middle of a save.
import sim
import tasks
import unix
import server/scenarios { HostProcess }
import ../keyboard { down, interrupt, lock, quit, reload }
import ../samples
import ./rig {
  add_note, copies, file_text, files_named, my_board, press, quit_from, run_scene, start_on,
  text_in,
}

with scenarios

// Two programs have the board open. The colleague's locks Monday, and is stopped before that file
// operation of its save. The scene gets my program, and then theirs.
fn while_stalled(operation: Int, scene: concurrent fn(HostProcess, HostProcess)) {
  run_scene(() => {
    (mine, theirs) = (start_on(samples.cafe_week), start_on(samples.cafe_week))
    (_, was_stalled) = sim.pause_at_file_operation(
      operation,
      1m,
      () => {
        theirs.type_text(lock)
        _ = tasks.sleep(30s)
      },
      _ => {
        mine.signal(:cont)  // The pause stops every program.
        scene(mine, theirs)
        true
      },
    )
    expect was_stalled == true
  })
}

// Their new text is in the hidden file, and hasn't yet replaced the board's.
const mid_save = 9

test "a colleague's stalled save is reported, and my work gets its copy" {
  signal = each(none, some(unix.SignalKind.term), some(unix.SignalKind.hup))
  while_stalled(mid_save, (mine, _) => {
    expect files_named(".saving~").size == 1
    expect add_note(mine, "Mine").contains("Not saved: someone else is saving")
    expect press(mine, down).contains("› ━━ Tue")

    if signal is some(kind) { mine.signal(kind) } else { mine.type_text(quit) }
    expect mine.wait_for_exit(2s) == Int(signal?.exit_code() else 1)
    expect copies().map(name => text_in(name)) == [my_board()] and file_text() == samples.cafe_week
  })
}

test "my work is saved, with no key pressed, once the stalled program is killed" {
  while_stalled(mid_save, (mine, theirs) => {
    expect add_note(mine, "Mine").contains("Not saved:")
    theirs.signal(:kill)
    expect not press(mine, "").contains("Not saved:") and file_text() == my_board()
  })
}

type StallEnd = key(Text) | signal(unix.SignalKind) | they_get(unix.SignalKind)

test "wherever a colleague's save stops, my keys are answered and nobody's work is lost" {
  run_as_written()  // The shorter tests above are rerun with damaged inputs.
  last_operation = 17
  operation = each(1..=last_operation)
  ending = each(
    StallEnd.key(interrupt),
    :key(reload),
    :signal(:term),
    :signal(:hup),
    :they_get(:kill),
    :they_get(:cont),
  )
  while_stalled(operation, (mine, theirs) => {
    was_theirs_saved = file_text().contains("locked day Mon")
    expect was_theirs_saved or operation < last_operation

    // The second edit opens the editor while a save is due.
    for note in ["First", "Second"] {
      expect add_note(mine, note).contains("Not saved:") != file_text().contains(note)
    }

    expect press(mine, down.repeat(50)).contains("› ━━ Shelf")
    match ending {
      :key(key) => mine.type_text(key)
      :signal(kind) => mine.signal(kind)
      :they_get(kind) => theirs.signal(kind)
    }

    _ = tasks.sleep(1s)
    expect quit_from(mine) is not none
    expect (copies() + ["week.board"]).any(name => text_in(name).contains("Second"))
    if was_theirs_saved or ending is :they_get(:cont) and quit_from(theirs) == 0 {
      expect file_text().contains("locked day Mon")
    }
  })
}
