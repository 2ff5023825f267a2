// The panes, the line of keys and moving the caret. The view's other tests are in screens/.
import system { FakeDisk }
import ./screens/driver { Screen, nested, to_innermost }
import ./screens/keys {
  backspace, delete, down, end, enter, escape, left, page_down, page_up, paste, quit, save, step_in,
  up,
}

with Fs, Disk, FileInfo, FileControl = FakeDisk.new()

test "there's a pane for each layer, with the caret's character marked in each" {
  var screen = Screen.new(nested, size: (80, 9))
  frame = screen.press(to_innermost)
  expect frame.text()
      .lines()[..8]
      .map(line => line.replace("─", "").replace("━", "").words().list().join(" "))
    == [
      "sample line 1, column 25",
      screen.original,
      "1: JSON string line 1, column 15",
      `sh -c "echo 'a\\b'"`,
      "2: shell double quotes line 1, column 8",
      `echo 'a\b'`,
      "3: shell single quotes line 1, column 2",
      `a\b`,
    ]
  expect ui.highlighted_text(frame).lines() == [`\\\\`, `\\`, `\`]
  expect frame.cursor == (2, 7)
}

test "typing, pasting and deleting show at once in the file's pane" {
  var screen = Screen.new(nested)
  frame = screen.press(to_innermost + backspace + "\"" + paste("x\ry") + delete)
  expect frame.text().contains(`{"cmd": "sh -c \"echo '\\\"x\nyb'\""}`)
  expect not screen.press(escape + escape).text().contains("2: shell")
}

test "a string that can't be opened says why" {
  (sample, reason) = each(
    ("ab^c", "isn't in a quoted string"),
    (`"a^bc`, "no closing quote"),
    (`"a^\q"`, "an unknown escape at line 1, column 3"),
    (`$'^a'`, "can't read bash's"),
    (`a ^"$(b "c")"`, "quotes of its own"),
  )
  var screen = Screen.new(sample)
  expect screen.press(step_in).text().contains(reason)
  expect not screen.press(left).text().contains(reason)
}

test "an unclosed string hides the next line's only if a quote there can close it" {
  var screen = Screen.new("a: \"x\nb: '^hi'\n", "a.yml")
  expect screen.press(step_in).text().contains("1: YAML single quotes")

  screen = Screen.new("a = \"x\nb = \"^hi\"\n", "a.toml")
  expect screen.press(step_in + "\"").text().contains("1: JSON string")
  expect screen.file().lines() == [`a = "x`, `b = "\"hi"`]

  screen = Screen.new(`{"a": "x` + "\n" + `"b": "^hi"}` + "\n", "a.json")
  expect screen.press(step_in).text().contains("The caret isn't in a quoted string.")
}

test "a screen of any size can be drawn" {
  var screen = Screen.new(nested, size: (each(0, 1, 3, 20), each(0..6)))
  _ = screen.press(to_innermost + "🐳" + up + down)
  expect screen.file().contains("a🐳")
}

test "the line of keys lists Ctrl-U, and fits 80 columns" {
  var screen = Screen.new("^")
  line = screen.press("").text().lines()[23]
  expect line.starts_with("^O") and line.contains("^U unquote") and line.contains("^Q quit")
}

test "a small screen keeps the innermost pane, and wraps the line of keys" {
  var screen = Screen.new("echo \"a '^hi'\"\n", "a.sh", (60, 5))
  rows = screen.press(step_in + step_in).text().lines().map(row => copy row.trim())
  expect rows.size == 5 and rows[0].contains("2: shell single quotes")
  expect rows[1..3] == ["hi", ""]
  expect rows[3..].join(" ").words().list() == editing_help.words().list()
}

test "Page Down and Page Up move ten rows" {
  var screen = Screen.new("a^b\n" + "ab\n".repeat(14), "a.txt")
  _ = screen.press(page_down + "X" + page_up + "Y")
  expect screen.file() == "abY\n" + "ab\n".repeat(9) + "aXb\n" + "ab\n".repeat(4)
}

test "README.md's example saves what it shows" {
  before = `"sh -c \"curl -s -d '{\\\"note\\\": \\\"say \\\\\\\"^hi\\\\\\\"\\\"}'`
  after = `"sh -c \"curl -s -d \\\"{\\\\\\\"note\\\\\\\": \\\\\\\"say `
    + `\\\\\\\\\\\\\\\"hi\\\\\\\\\\\\\\\", it's me\\\\\\\"}\\\"`
  line = `  "healthcheck": @ localhost:$PORT\/ping\""`
  var screen = Screen.new(line.replace("@", before), "container.json")
  _ = screen.press(step_in.repeat(4) + end + ", it's me" + enter + save + quit)
  expect Fs.files["container.json"] == line.replace("@", after).bytes and screen.session.has_quit()
}
