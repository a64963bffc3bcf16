// The user's editor, and the bytes that it saves.
import server/scenarios
import ../keyboard { discard, enter, open_editor, undo, up }
import ../samples
import ./rig {
  add_note, edit_text, file_outline, file_text, press, quit_from, run_scene, save_in_editor,
  small_board, start_on, temp_files, temp_folder, text_in,
}

with scenarios

test "it says so if there's no editor" {
  run_scene(visual: "", () => {
    program = start_on(small_board)
    expect press(program, open_editor).contains("Set VISUAL or EDITOR") and quit_from(program) == 0
  })
}

fn failing_editor(_program: Str) -> u8 { 1 }

test "an editor that fails without changing its text leaves nothing behind" {
  run_scene(editor: failing_editor, () => {
    program = start_on(samples.kitchen_week)
    expect press(program, open_editor).contains("The editor failed, so nothing was changed.")
    expect press(program, undo).contains("There's nothing to undo.")
    expect quit_from(program) == 0 and program.stderr() == "" and temp_files().is_empty()
  })
}

test "an edit that a closed terminal cuts off is left in its draft" {
  run_scene(() => {
    program = start_on(samples.kitchen_week)
    save_in_editor(program, text => "{text}# Check the tide\n".into_bytes())
    program.signal(:hup)
    expect program.wait_for_exit(10s) is not none and file_text() == samples.kitchen_week

    drafts = temp_files()
    expect drafts.size == 1 and text_in(drafts[0]).contains("# Check the tide")
    expect drafts[0].starts_with("{temp_folder}/tmp-") and drafts[0].ends_with("-draft.board")
  })
}

fn in_latin_1(text: Str) -> List<u8> { text.char_list().map(char => u8(Int(char))) }

test "an edit that's saved as Latin-1 is refused, and can be discarded" {
  run_scene(() => {
    program = start_on(samples.cafe_week)
    edit_text(program, in_latin_1)
    shown = press(program, "")
    expect shown.contains("Line 6: ") and shown.contains("UTF-8") and shown.contains("cast 2 Zo�")

    discarded = press(program, discard + undo)
    expect discarded.contains("Mara, Zoë") and discarded.contains("nothing to undo")
    expect press(program, up).contains("café")
    expect quit_from(program) == 0 and file_text() == samples.cafe_week
  })
}

test "a file that has a � opens and saves, but an edit has to take it out" {
  run_scene(() => {
    program = start_on(samples.cafe_week.replace("Zoë", "Zo�"))
    _ = press(program, enter + "tue" + enter)
    expect file_outline() == "Mon:; Tue: 2 1; Thu!: 3; Fri: 4; Shelf:"
    edit_text(program, text => copy text.bytes)
    expect press(program, "").contains("Nothing was changed.")

    expect add_note(program, "Mine").contains("Line 6: ") and not file_text().contains("Mine")
    edit_text(program, text => text.replace("Zo�", "Zoë").into_bytes())
    expect press(program, "").contains("The board is updated.")
    expect file_text().contains("cast 2 Zoë\n") and file_text().contains("# Mine\n")
  })
}
