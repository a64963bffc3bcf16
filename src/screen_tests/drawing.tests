// What the board's screen shows, and where the cursor goes.
import ../app { App }
import ../board { Place }
import ../board_text
import ../keyboard { down, end, home, left, lock, page_down, page_up, right, up }
import ../samples { board_of }
import ./actions { Changes, hall_screen, perform, settle, with_replay }
import ./rig { Columns, Screen, SetLetters, column_of, week_screen }

test "the screen shows the strips, each day's total and the shelf" {
  var screen = Screen.new(board_text.read(samples.week), (72, 17))
  expect screen.press("").lines()[..15].join("\n") == """
      ━━ Mon ━━                           3 2/8 pg │› Mon             3 2/8
    › 1    INT. KITCHEN - DAY *     1        2 3/8 │  Tue                 1
      12   EXT. PIER - NIGHT        1,2        7/8 │  Wed          lock 4/8
      ━━ Tue ━━                               1 pg │  Thu                 0
      2    INT. LAMP ROOM - NIGHT   2            1 │  Shelf             1/8
      ━━ Wed ━━                     LOCKED  4/8 pg │
      3    EXT. CLIFF - DAY                    4/8 │
      ━━ Thu ━━                               0 pg │
                                                   │
                                                   │
      ━━ Shelf ━━                           1/8 pg │
      21   INT. KITCHEN - NIGHT     2,9        1/8 │
    ────────────────────────────────────────────────────────────────────────
    Mon: 2 strips, 3 2/8 pg · Scene 1 with Mara
    Needs steam
    """
}

test "any size of screen can be drawn" {
  size = (each(0, 1, 9, 40, 72), each(0, 1, 4, 7, 50))
  var screen = Screen.new(board_text.read(each("", samples.week)), size)
  expect screen.press(end).lines().size <= size.1
}

test "a long board scrolls to the cursor" {
  var screen = Screen.new(board_of("Mon: {List.filled_by(99, i => "{i + 1}").join(" ")}; Tue: 100"))
  shown = screen.press(down.repeat(59))
  expect shown.contains("› 60 ") and shown.contains("Mon: 99 strips, 618 6/8 pg")
  expect shown.contains("↑ 52 above  ↓ 33 below")
}

test "the arrows go from row to row and from day to day, and stop at the ends" {
  var screen = week_screen()
  expect screen.press(down).contains("Scene 12 with Mara, Elias")
  expect screen.press(right).contains("› ━━ Tue")
  expect screen.press(left + left + up).contains("Crew call 07:00")
  expect screen.press(end + down).contains("Scene 21 with Elias, cast 9")
}

test "Page Down, Page Up and Home move the cursor further" {
  var screen = Screen.new(board_of("Mon: {List.filled_by(30, i => "{i + 1}").join(" ")}"))
  expect screen.press(page_down + page_down).contains("› 21 ")
  expect screen.press(page_up).contains("› 11 ")
  expect screen.press(home).contains("› ━━ Mon")
}

test "a strip with a long set still shows that it has notes" {
  board = board_text.read("day Mon\n7 | INT. LIGHTHOUSE LAMP ROOM - NIGHT | 2 | 1\n# Needs rain")
  var screen = Screen.new(board)
  expect screen.press("").contains("… *")
}

test "a row's marks and page count are shown, however long its text is" (
  columns: Columns,
  letters: SetLetters,
  has_notes: Bool,
) {
  long = each("x", "東").repeat(letters)
  note = if has_notes { "# Needs rain" } else { "" }
  board = board_text.read("locked day Mon {long}\n7 | {long} | 1, 2, 3, 4, 5 | 12 3/8\n{note}")
  var screen = Screen.new(board, (columns, 24))
  rows = screen.press("").lines().map(line => "{line.cut_text("│").0.trim_end()}")
  expect rows[0].ends_with("LOCKED  12 3/8 pg") and rows[1].ends_with("12 3/8")
  expect rows[1].contains("*") == has_notes
}

fn in_pages(eighths: Int) -> Text {
  whole = if eighths >= 8 or eighths == 0 { "{eighths / 8}" } else { "" }
  part = if eighths % 8 > 0 { "{eighths % 8}/8" } else { "" }
  "{whole} {part}".trim()
}

// Works out every row and total of a sample board without its sections or its layout.
fn expect_drawn(app: App, shown: Str) {
  board = app.board()
  places = board.days.by_id.ids().map(day => Place.day(day)) + [Place.shelf]
  var rows = List<Text>(), day_list = List<Text>()
  for place in places {
    strips = board.order.filter(strip => board.place_of(strip) == place)
    scenes = strips.map(strip => board.scenes.at(strip))
    (name, total) = (board.name_of(place), in_pages(scenes.sum(scene => scene.length)))
    has_lock = place is :day(day) and board.days.at(day).is_locked
    rows.push("━━ {name} ━━ {if has_lock { "LOCKED " } else { "" }}{total} pg")
    rows.append(scenes.map(scene => "{scene.number} INT. HALL {in_pages(scene.length)}"))
    day_list.push("{name} {if has_lock { "lock " } else { "" }}{total}")
    if place == app.selected_place() {
      expect shown.contains("{name}: {strips.size.with_noun("strip", "strips")}, {total} pg")
    }
  }

  expect column_of(shown, 0) == rows and column_of(shown, 1) == day_list
}

test "the rows and totals on the screen follow every change, undo and redo" (changes: Changes) {
  var screen = hall_screen((80, 40))
  var versions: List<Text> = [screen.app.text_to_edit()], now = 0
  for change in with_replay(changes) {
    revision = screen.app.history.revision
    _ = perform(edit screen, change)
    shown = settle(edit screen)
    if change is :undo {
      now = max(now - 1, 0)
    } else if change is :redo {
      now = min(now + 1, versions.size - 1)
    } else if screen.app.history.revision != revision {
      now += 1
      versions.truncate(now)
      versions.push(screen.app.text_to_edit())
    }

    expect screen.app.text_to_edit() == versions[now]
    expect_drawn(screen.app, shown)
  }
}
