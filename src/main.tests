// These tests run the real main on a fake terminal. Time is simulated, so waiting takes no time.
import sockets { FakeSignals }
import system { FakeDisk, FakeEnv, FakeLog, FakeStdin, FakeStdout }
import unix { FakeTerminal }

fn disk_with_file() -> FakeDisk {
  var disk = FakeDisk.new()
  disk.write_file("a.json", `"caf\u00E9"`)
  disk
}

with Env = FakeEnv { vars: Map(), arguments: ["a.json"] },
  Fs, Disk, FileInfo, FileControl = disk_with_file(),
  Log = FakeLog.new(),
  Signals = FakeSignals.new(),
  Stdin = FakeStdin { input: [], stays_open: true },
  Stdout, Console = FakeStdout.new(),
  Terminal = FakeTerminal.new()

test "Ctrl-Q quits, and the terminal is put back" {
  // If the key were lost, the program would rightly keep running.
  run_as_written()
  Stdin.after(1s, "\x0f")
  Stdin.after(2s, "\x11")
  expect main() == 0 and Terminal.mode is :normal
  expect Stdout.out.contains("café")
}

test "a file that isn't UTF-8 is refused" {
  run_as_written()
  Fs.files["a.json"] = [0xff]
  expect main() == 1 and Log.lines.any(line => line.contains("UTF-8"))
}

test "the terminal is put back after SIGTERM" {
  run_as_written()  // If the signal were lost, the program would rightly keep running.
  Signals.after(1s, :term)
  _ = main()
  expect Terminal.mode is :normal and Signals.exit_signal == :term
}

test "it says so if there's no terminal" {
  Terminal.attached = false
  expect main() == 1 and Log.lines.any(line => line.contains("can't use the terminal"))
}

test "an edit inside a string is saved with its escapes" {
  run_as_written()
  Stdin.after(1s, "\x0f\x05\"\x13\x11")
  expect main() == 0 and Fs.files["a.json"] == `"caf\u00E9\""`
}

test "Alt with a key leaves the pane open, but Esc and a later key don't" {
  run_as_written()
  Fs.write_file("a.json", `{"a": "x\nhi"}`)
  Stdin.after(1s, "\x1b[C".repeat(10) + "\x0f\x1b\x7f\x1bb")
  Stdin.after(2s, "\"\x1b")
  Stdin.after(3s, "b\"\x13\x11")
  expect main() == 0 and Fs.files["a.json"] == `{"a": "x\n\"b"hi"}`
  expect Stdout.out.contains("nothing")
}

test "a signal doesn't save, and says so" {
  run_as_written()
  Stdin.after(1s, "x")
  Signals.after(2s, :term)
  expect main() == 130 and Fs.files["a.json"] == `"caf\u00E9"`
  expect Log.lines.any(line => line.contains("weren't saved"))
}
