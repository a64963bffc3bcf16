// Works on a board of 20,000 scenes over 2,000 days, which is far longer than any film's.
import io
import ./driver { wait_for_save }

fn long_board() -> Text {
  var text = "cast 1 Mara\ncast 2 Elias\n"
  for day in 1..=2000 {
    text.add(if day % 100 == 0 { "locked day Day {day}\n" } else { "day Day {day}\n" })
    for scene in day * 10 - 9..=day * 10 {
      set = if scene == 19_123 { "EXT. O’HARA’S QUARRY" } else { "INT. ROOM {scene % 97}" }
      text.add("{scene} | {set} - DAY | {scene % 2 + 1} | 1 3/8\n")
    }
  }

  text
}

fn main() {
  var program = driver.start(long_board(), `echo ";; Still here" >> "$1"`)
  program.press("", "Day 1: 10 strips, 13 6/8 pg")
  program.press("qry", "Scene 19123 with Elias")
  program.press("\rday 1\r", "Day 100 is locked")
  program.press("950\r", "Day 1950: 11 strips, 15 1/8 pg")
  program.press("\r" + "\x1b[C".repeat(50), "Day 2000 is locked")
  program.press("\x1a".repeat(51), "nothing to undo")
  program.press("", "Day 1913: 10 strips, 13 6/8 pg")
  program.press("\r\x1b[C\rday 1950", "→ Day 1950")
  program.press("\r", "Swapped Day 1914 and Day 1950.")
  wait_for_save("day Day 1914\n19491 ")
  program.press("\rday 1\r", "Day 100 is locked")
  program.press("\x05", "The board is updated.")
  wait_for_save("# Still here")
  program.press("o'hara's", "Find: o'hara's_  1 of 1")

  // Someone else adds a scene, and it takes a yes to undo loading it.
  io.save("week.board", io.read_text("week.board") + "20001 | EXT. BOAT - DAY | | 1\n")
  program.press("\x12", "EXT. BOAT")
  program.press("\x1a".repeat(5), "Go on? (y/n)")
  program.press("y", "Undone. The whole board was replaced.")
  program.press("\x12", "The file has the same board")
  if io.read_text("week.board").contains("BOAT") { panic("the undo wasn't saved") }

  // They save again, so the next change can't be, and Ctrl-R has to copy it.
  io.save("week.board", io.read_text("week.board") + "# Theirs\n")
  program.press("\x0b\x12", "Your unsaved board was copied")
  if not program.quit().contains("stripboard: Your unsaved board was copied to") {
    panic("it didn't name the copy")
  }
}
