// Finds, moves, saves and edits in the built program.
import ./driver { wait_for_save }

const board = "day Mon\n1 | INT. HALL | | 2 3/8\n2 | EXT. PIER | | 7/8\nday Tue\n"

// Adds the note that's typed, and exits with the code that's typed after it.
const editor = `printf 'Your note? '; read note; read code; echo "# $note" >> "$1"; exit "$code"`

fn main() {
  var program = driver.start(board, editor)
  program.press("", "Mon: 2 strips, 3 2/8 pg")
  program.press("\x1b[B", "Scene 2")

  // A move is saved while the program is still running.
  program.press("hall\rtu\r", "Scene 1 is now on Tue.")
  wait_for_save("day Tue\n1 ")

  // The editor gets the terminal, and then the board comes back with the note.
  program.press("\x05", "Your note?")
  program.press("Ask about the boat\r0\r", "The board is updated.")
  wait_for_save("shelf\n# Ask about the boat\n")

  // The user is told where a failed editor left their text. The first editor's prompt is still on
  // the terminal, so this waits for one below it.
  program.press("\x05", "0\nYour note?")
  program.press("Check the tide\r1\r", "The editor failed. Your text is in")
  if not program.quit().contains("stripboard: The editor failed.") {
    panic("it didn't say so again")
  }
}
