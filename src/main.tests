// These tests run the real main on a fake terminal. Time is simulated, so waiting takes no time.
import sockets { FakeSignals }
import system { FakeDisk, FakeEnv, FakeLog, FakeStdin, FakeStdout }
import unix { FakeTerminal }
import ./helpers { accusing, editing }

with Env = FakeEnv.new(),
  Fs, Disk, FileInfo, FileControl = FakeDisk.new(),
  Log = FakeLog.new(),
  Signals = FakeSignals.new(),
  Stdin = FakeStdin { input: [], stays_open: true },
  Stdout, Console = FakeStdout.new(),
  Terminal = FakeTerminal.new()

test "q quits, and the terminal is put back" {
  // If the q were lost, the program would rightly keep running.
  run_as_written()
  Stdin.after(1s, "q")
  expect main() == 0 and Terminal.mode is :normal
  expect Stdout.out.contains("Find the Bad Formula")
}

test "q quits from the sheet and from the review" {
  run_as_written()
  Env.arguments = ["3"]
  (keys, text) = each(("\r", "Notebook"), ("\rlla\r", "should have been"))
  Stdin.after(1s, keys)
  Stdin.after(2s, "q")
  expect main() == 0 and Terminal.mode is :normal and Stdout.out.contains(text)
}

test "the command line chooses the first case" {
  run_as_written()
  Env.arguments = ["4294967295"]
  Stdin.after(1s, "q")
  expect main() == 0 and Stdout.out.contains("Case 4294967295")
}

test "a case that isn't a number in range is refused" {
  run_as_written()
  Env.arguments = [each("x", "-1", "4294967296")]
  expect main() == 2 and Terminal.mode is :normal
}

test "Ctrl-C isn't a success" {
  run_as_written()
  Stdin.after(1s, "\x03")
  expect main() == 130
}

test "the terminal is put back after SIGTERM" {
  run_as_written()  // If the signal were lost, the program would rightly keep running.
  Signals.after(1s, :term)
  _ = main()
  expect Terminal.mode is :normal and Signals.exit_signal == :term
}

test "it says so if there's no terminal" {
  Terminal.attached = false
  expect main() == 1 and Log.lines.any(line => line.contains("can't use the terminal"))
}

test "the report needs no terminal, and works while a game has the record open" {
  run_as_written()
  var (file, _lock) = record_file.open("ada")
  for step in [editing(6, "C5", 20), accusing(4)] { file.add(step) }
  before = copy Fs.files
  (Env.arguments, Terminal.attached) = (["--report", "ada"], false)
  expect main() == 0 and Fs.files == before
  expect Stdout.out.lines() == [
    "case,sheet,result,edits,allowed,exposed,sure,fault",
    "6,order form,unfinished,1,7,,,",
    "4,quarterly budget,lucky,0,8,,,short range",
  ]
}

test "a report on a missing file makes none" {
  Env.arguments = ["--report", "ada"]
  expect main() == 1 and Fs.files.is_empty() and Stdout.out.is_empty()
  expect Log.lines.any(line => line.contains("no such file"))
}

test "a file that isn't a record is refused, and left as it was" {
  Fs.files["ada"] = copy "hello".bytes
  Env.arguments = [each("--report", "--record"), "ada"]
  expect main() == 1 and Fs.files["ada"] == "hello".bytes
  expect Log.lines.any(line => line.contains("ada isn't a record"))
}

test "a report isn't mixed with a game" {
  Env.arguments = ["--report", "ada", each("3", "--record=ada")]
  expect main() == 2 and Fs.files.is_empty()
}

test "without a record, nothing is saved" {
  run_as_written()
  Env.arguments = ["3"]
  Stdin.after(1s, "\r14\rlla3\r")
  Stdin.after(2s, "q")
  expect main() == 0 and Stdout.out.contains("should have been") and Fs.changes_tried == 0
}
