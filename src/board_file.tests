import sim
import tasks
import ./samples { board_of, disk_with_board, outline_of, saved_outline }

const first = "Mon: 1 2; Shelf:"
const second = "Mon: 2 1; Shelf:"
const third = "Mon: 2; Shelf: 1"

with Fs, Disk, FileInfo, FileControl = disk_with_board(first)

test "a missing file is an empty board, and is made by the first save" {
  var (file, board) = open_or_start("new.board")
  expect outline_of(board) == "Shelf:" and not Fs.files.has("new.board")
  file.save("new.board", board_of(first))
  expect outline_of(open("new.board").1) == first
}

test "what someone else has saved isn't overwritten" {
  run_as_written()
  var mine = open("week.board").0, theirs = open("week.board").0
  theirs.save("week.board", board_of(second))
  expect mine.save("week.board", board_of(third)) fails ChangedElsewhere {}
  expect saved_outline() == second
}

test "of two programs that save at once, one is refused" {
  run_as_written()
  file = open("week.board").0
  outlines: List<Text> = [second, third]
  was_saved = tasks.map(outlines, outline => {
    var own = copy file
    own.save("week.board", board_of(outline)) catch ChangedElsewhere(_) { return false }
    true
  })

  expect was_saved.count(saved => saved) == 1
  expect saved_outline() == if was_saved[0] { second } else { third }
}

test "a failing disk leaves a whole board, and isn't taken for someone else's change" {
  var file = open("week.board").0
  simulate(() => {
    for outline in [second, third] {
      file.save("week.board", board_of(outline)) catch io.Error(_) {}
    }
  })

  expect [first, second, third].has(saved_outline())
  expect file.save("week.board", board_of(second)) succeeds
  expect saved_outline() == second
}
