// These tests run the real main on a fake terminal. Time is simulated, so waiting takes no time.
import sockets { FakeSignals }
import system { FakeDisk, FakeEnv, FakeLog, FakeStdin, FakeStdout }
import unix { FakeTerminal }
import ./keys { ctrl_c, discard, escape, quit, save }

with Env = FakeEnv.new(),
  Fs, Disk, FileInfo, FileControl = FakeDisk.new(),
  Log = FakeLog.new(),
  Signals = FakeSignals.new(),
  Stdin = FakeStdin { input: [], stays_open: true },
  Stdout, Console = FakeStdout.new(),
  Terminal = FakeTerminal.new()

test "Ctrl-Q quits, and the terminal is put back" {
  // If the key were lost, the program would rightly keep running.
  run_as_written()
  Fs.files["notes.txt"] = copy "H2O".bytes
  Stdin.after(1s, quit)
  expect main() == 0 and Terminal.mode is :normal
  expect Stdout.out.contains("H₂O")
}

test "Ctrl-S saves the notes as they were typed" {
  run_as_written()
  Stdin.after(1s, "SO4^2- -> é\r{save}{quit}")
  expect main() == 0 and Fs.files["notes.txt"] == "SO4^2- -> é\n"
}

test "quitting asks before it drops any work" {
  run_as_written()
  Stdin.after(1s, "H2" + each(quit, ctrl_c) + "no, discard\r")
  Stdin.after(2s, escape)
  Stdin.after(3s, "O{quit}{save}")
  expect main() == 0 and Fs.files["notes.txt"] == "H2O"
}

test "work can be discarded" {
  run_as_written()
  Stdin.after(1s, "H2{quit}{discard}")
  expect main() == 0 and not Fs.files.has("notes.txt")
}

test "after a signal, the work is saved and the terminal is put back" {
  run_as_written()  // If the signal were lost, the program would rightly keep running.
  signal = each(unix.SignalKind.term, :hup)
  Stdin.after(1s, "H2O")
  Signals.after(2s, signal)
  _ = main()
  expect Terminal.mode is :normal and Signals.exit_signal == signal
  expect Fs.files["notes.txt"] == "H2O"
}

test "a failed save doesn't quit, and as a last resort the notes are printed" {
  run_as_written()
  Fs.free_bytes = 0
  Stdin.after(1s, "H2O{quit}{save}")
  Signals.after(2s, :term)
  expect main() == 130
  expect Stdout.out.contains("Not saved") and Stdout.out.ends_with("H2O\n")
}

test "a rescue doesn't overwrite another program's changes, or an earlier rescue" {
  var app = App.new(NotesFile.open("notes.txt"))
  _ = app.notes.handle(:paste("mine"), 80, 24)
  Fs.files["notes.txt"] = copy "theirs".bytes
  Fs.files["rescued-notes.txt"] = copy "earlier\n".bytes
  rescue(edit app)
  expect Fs.files["notes.txt"] == "theirs" and Fs.files["rescued-notes.txt"] == "earlier\nmine\n"
}

test "with no terminal, the program says that it can't use one" {
  Terminal.attached = false
  expect main() == 1 and Log.lines.any(line => line.contains("can't use the terminal"))
}

test "a file that isn't text is left alone" {
  Fs.files["notes.txt"] = [0xff]
  Stdin.after(1s, quit)
  expect main() == 1 and Fs.files["notes.txt"] == [0xff]
}
