// The file that a board is kept in, which other people and programs may also change.
import io
import ./board { Board }
import ./board_text

pub data ChangedElsewhere {}

pub ChangedElsewhere is Shown {
  fn text(self) -> LogLine { "someone else has changed the file (^R loads it)" }
}

// Saves take turns, and no key is answered while one waits. The other program may never finish.
const max_wait_for_turn = 100ms

// What this program knows to be its own in the file, and so may replace.
pub type BoardFile {
  last_seen: Frozen<Text>,
  // A save that fails may still have replaced the file.
  last_sent: Frozen<Text>,
}

pub fn open(path: Path) -> (BoardFile, Board) { from_text(io.read_text(path)) }

// A file that doesn't exist yet holds an empty board.
pub fn open_or_start(path: Path) -> (BoardFile, Board) {
  from_text(io.read_text(path) catch io.Error { reason: :missing, .. } { "" })
}

fn from_text(take contents: Text) -> (BoardFile, Board) {
  text = Frozen.of(contents)
  (BoardFile { last_seen: text, last_sent: text }, board_text.read(text.value))
}

// Fails, and leaves the file alone, if it holds something that this program hasn't read or written.
// Fails with `busy` if another program is in the middle of saving it.
pub fn BoardFile.save(edit self, path: Path, board: Board) {
  text = Frozen.of(board_text.write(board))
  io.update(path, wait: max_wait_for_turn, contents => {
    if contents is some(bytes) {
      if bytes == @last_sent.value.bytes { @last_seen = @last_sent }
      if bytes != @last_seen.value.bytes { fail ChangedElsewhere {} }
    }

    @last_sent = text
    copy text.value.bytes
  })

  @last_seen = text
}
