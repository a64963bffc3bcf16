// Tries to get a strip across a locked day in the built program's editor, and then mends the edit.
import io
import ./driver { wait_for_save }

const board = "day Mon\n1 | INT. HALL | | 1\nlocked day Tue\nday Wed\n2 | EXT. PIER | | 7/8\n"

// Runs the sed script that's typed. Its prompts are numbered, since earlier ones stay on the
// screen.
const editor = """
  echo >> runs; printf 'Script %s? ' "$(grep -c '' runs)"
  read -r script; sed "$script" "$1" > new && cat new > "$1"
  """

// Swaps the two scenes' numbers, and so the days that they're on.
const swap_scenes = "s/^1 /x /;s/^2 /1 /;s/^x /2 /"

fn main() {
  var program = driver.start(board, editor)
  program.press("\x05", "Script 1?")
  program.press("s/^shelf/# Keep this note/;{swap_scenes}\r", "Tue is locked, so scene 1")
  if io.read_text("week.board") != board { panic("a refused edit was saved") }

  // Ctrl-R and Ctrl-Z leave the draft alone, and Enter opens it again.
  program.press("\x12\x1a\r", "Script 2?")
  program.press("{swap_scenes}\r", "The board is updated.")
  wait_for_save("# Keep this note")
  wait_for_save("day Mon\n1 ")

  // The byte E9 is an é in Latin-1, and isn't UTF-8.
  program.press("\x05", "Script 3?")
  program.press(`s/Keep/caf\xe9/` + "\r", "save as UTF-8")
  program.press("\x04", "Enter pick up")
  _ = program.quit()
  wait_for_save("# Keep this note")
}
