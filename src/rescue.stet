// Copies of work that isn't in the board's file.
import io
import uuid

// Text that the board's file doesn't have, and why not.
pub data Unsaved { text: Text, reason: Text }

// Saves the text in a new file, and returns its path.
pub fn keep_copy(text: Str) -> Path {
  path: Path = "{io.temp_folder()}/stripboard-{uuid.v4(Random.bytes(16))}.board"
  io.save_new_private(path, text)
  path
}

pub fn copy_and_print(work: [Unsaved]) {
  // The terminal may have been closed, so nothing is printed until all the copies are made.
  copies = work.map(unsaved => {
    path = keep_copy(unsaved.text) catch e { return "No copy could be kept: {e}" }
    "A copy is in {path.display()}"
  })

  for at, unsaved in work {
    Console.print(unsaved.text)
    io.print_error("stripboard: {unsaved.reason}. The text is printed above. {copies[at]}")
  }
}
