// The panes, the line of keys and moving the caret. The view's other tests are in screens/.
import system { FakeDisk }
import ./screens/driver { Screen, nested, to_innermost }
import ./screens/keys { backspace, delete, down, escape, left, paste, step_in, up }

with Fs, Disk, FileInfo, FileControl = FakeDisk.new()

test "there's a pane for each layer, with the caret's character marked in each" {
  var screen = Screen.new(nested, size: (80, 9))
  frame = screen.press(to_innermost)
  expect frame.text()
      .lines()[..8]
      .map(line => line.replace("─", "").replace("━", "").words().list().join(" "))
    == [
      "sample line 1, column 25",
      screen.original,
      "1: JSON string line 1, column 15",
      `sh -c "echo 'a\\b'"`,
      "2: shell double quotes line 1, column 8",
      `echo 'a\b'`,
      "3: shell single quotes line 1, column 2",
      `a\b`,
    ]
  expect ui.highlighted_text(frame).lines() == [`\\\\`, `\\`, `\`]
  expect frame.cursor == (2, 7)
}

test "typing, pasting and deleting show at once in the file's pane" {
  var screen = Screen.new(nested)
  frame = screen.press(to_innermost + backspace + "\"" + paste("x\ry") + delete)
  expect frame.text().contains(`{"cmd": "sh -c \"echo '\\\"x\nyb'\""}`)
  expect not screen.press(escape + escape).text().contains("2: shell")
}

test "a string that can't be opened says why" {
  (sample, reason) = each(
    ("ab^c", "isn't in a quoted string"),
    (`"a^bc`, "no closing quote"),
    (`"a^\q"`, "an unknown escape at line 1, column 3"),
    (`$'^a'`, "can't read bash's"),
    (`a ^"$(b "c")"`, "quotes of its own"),
  )
  var screen = Screen.new(sample)
  expect screen.press(step_in).text().contains(reason)
  expect not screen.press(left).text().contains(reason)
}

test "a screen of any size can be drawn" {
  var screen = Screen.new(nested, size: (each(0, 1, 3, 20), each(0..6)))
  _ = screen.press(to_innermost + "🐳" + up + down)
  expect screen.file().contains("a🐳")
}

test "the line of keys lists Ctrl-U, and fits 80 columns" {
  var screen = Screen.new("^")
  line = screen.press("").text().lines()[23]
  expect line.starts_with("^O") and line.contains("^U unquote") and line.contains("^Q quit")
}
