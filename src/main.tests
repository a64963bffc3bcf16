// That the terminal is put back, which only a fake one can show. Every other test of the real main
// belongs in main_tests.
import sockets { FakeSignals }
import system { FakeEnv, FakeLog, FakeStdin, FakeStdout }
import unix { FakeStderr, FakeTerminal }
import ./keyboard { enter, quit, right }
import ./samples { disk_with_board, saved_outline }

with Env = FakeEnv { vars: Map(), arguments: ["week.board"] },
  Fs, Disk, FileInfo, FileControl = disk_with_board("Mon: 1 2; Tue: 3"),
  Log = FakeLog.new(),
  Signals = FakeSignals.new(),
  Stderr = FakeStderr {},
  Stdin = FakeStdin { input: [], stays_open: true },
  Stdout, Console = FakeStdout.new(),
  Terminal = FakeTerminal.new()

test "Ctrl-Q quits, and the terminal is put back" {
  // If the key were lost, the program would rightly keep running.
  run_as_written()
  Stdin.after(2s, quit)
  expect main() == 0 and Terminal.mode is :normal
  expect Stdout.out.contains("INT. HALL")

  // Nothing was changed, so the file wasn't even tidied.
  expect Fs.files["week.board"] == samples.text_of("Mon: 1 2; Tue: 3")
}

test "after SIGTERM, the terminal is put back and the last move is saved" {
  run_as_written()  // If the signal were lost, the program would rightly keep running.
  Stdin.after(990ms, enter + right)
  Signals.after(1s, :term)
  _ = main()
  expect Terminal.mode is :normal and Signals.exit_signal == :term
  expect saved_outline() == "Mon: 2; Tue: 3 1; Shelf:"
}
