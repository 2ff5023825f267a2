// These tests run the real main on a fake terminal. Time is simulated, so waiting takes no time.
import sockets { FakeSignals }
import system { FakeDisk, FakeEnv, FakeLog, FakeStdin, FakeStdout }
import unix { FakeTerminal }
import ./chars
import ./samples { cut_caret }
import ./screens/keys { backspace, ctrl_e, escape, quit, right, save, step_in }

fn disk_with_file() -> FakeDisk {
  var disk = FakeDisk.new()
  disk.write_file("a.json", `"caf\u00E9"`)
  disk
}

with Env = FakeEnv { vars: Map(), arguments: ["a.json"] },
  Fs, Disk, FileInfo, FileControl = disk_with_file(),
  Log = FakeLog.new(),
  Signals = FakeSignals.new(),
  Stdin = FakeStdin { input: [], stays_open: true },
  Stdout, Console = FakeStdout.new(),
  Terminal = FakeTerminal.new()

test "Ctrl-Q quits, and the terminal is put back" {
  // If the key were lost, the program would rightly keep running.
  run_as_written()
  Stdin.after(1s, step_in)
  Stdin.after(2s, quit)
  expect main() == 0 and Terminal.mode is :normal
  expect Stdout.out.contains("café")
}

test "a file that isn't UTF-8 is refused" {
  run_as_written()
  Fs.files["a.json"] = [0xff]
  expect main() == 1 and Log.lines.any(line => line.contains("UTF-8"))
}

test "the terminal is put back after SIGTERM" {
  run_as_written()  // If the signal were lost, the program would rightly keep running.
  Signals.after(1s, :term)
  _ = main()
  expect Terminal.mode is :normal and Signals.exit_signal == :term
}

test "it says so if there's no terminal" {
  Terminal.attached = false
  expect main() == 1 and Log.lines.any(line => line.contains("can't use the terminal"))
}

test "an edit inside a string is saved with its escapes" {
  run_as_written()
  Stdin.after(1s, step_in + ctrl_e + "\"" + save + quit)
  expect main() == 0 and Fs.files["a.json"] == `"caf\u00E9\""`
}

test "Alt with a key leaves the pane open, but Esc and a later key don't" {
  run_as_written()
  (text, caret) = cut_caret(`{"a": "x\n^hi"}`)
  Fs.write_file("a.json", chars.to_text(text))
  Stdin.after(1s, right.repeat(caret) + step_in + escape + backspace + escape + "b")
  Stdin.after(2s, "\"" + escape)
  Stdin.after(3s, "b\"" + save + quit)
  expect main() == 0 and Fs.files["a.json"] == `{"a": "x\n\"b"hi"}`
  expect Stdout.out.contains("nothing")
}

test "a signal doesn't save, and says so" {
  run_as_written()
  Stdin.after(1s, "x")
  Signals.after(2s, :term)
  expect main() == 130 and Fs.files["a.json"] == `"caf\u00E9"`
  expect Log.lines.any(line => line.contains("weren't saved"))
}
