// Editing YAML's plain values.
import system { FakeDisk }
import ../chars
import ./driver { Screen }
import ./keys {
  backspace, ctrl_a, delete, down, enter, escape, home, left, save, step_in, undo, unquote,
}

with Fs, Disk, FileInfo, FileControl = FakeDisk.new()

test "a plain value opens before its string, and is offered quotes for a colon and a space" {
  (keys, file) = each(
    (enter, "command: 'curl -H ''Accept: text/plain'' x'  # ping\n"),
    (down + enter, "command: \"curl -H 'Accept: text/plain' x\"  # ping\n"),
  )
  var screen = Screen.new("command: curl -H 'Accept^' x  # ping\n", "a.yml")
  shown = screen.press(step_in + step_in).text()
  expect shown.contains("1: YAML plain value") and shown.contains("2: shell single quotes")
  expect shown.lines().any(line => line.trim() == "curl -H 'Accept' x")

  expect screen.press(": text/plain").text().contains("(YAML plain value) can't hold ': '.")
  expect screen.file() == "command: curl -H 'Accept:' x  # ping\n"
  expect screen.offers() == ["YAML single quotes for layer 1", "JSON string for layer 1"]
  _ = screen.press(keys)
  expect screen.file() == file
}

test "a plain value opens in a string that's read as YAML" {
  (sample, file) = each((`a "k: ^hi $V"`, `a "k: '*hi $V'"`), ("a 'k: ^hi'", `a 'k: "*hi"'`))
  var screen = Screen.new(sample, "a.sh")
  _ = screen.press(step_in + step_in + "*" + enter)
  expect screen.file() == file
}

test "a plain value stays a string, and one that isn't doesn't open" {
  var screen = Screen.new("restart: &r none^\nport: 8080\n", "a.yml")
  _ = screen.press(step_in + backspace + backspace)
  expect screen.file() == "restart: &r non\nport: 8080\n"
  _ = screen.press(enter)
  expect screen.file() == "restart: &r 'no'\nport: 8080\n"

  expect screen.press(escape + down + left + step_in)
    .text()
    .contains("doesn't read this value as a string")
  expect screen.app().editor.depth() == 0
}

test "an edit that's unfit only halfway costs no quotes, and is undone as one" {
  var screen = Screen.new("run: make all^\n", "a.yml")
  expect screen.press(step_in + " ").text().contains("Use another style?")
  expect not screen.press("c").text().contains("Use another style?")
  _ = screen.press("heck")
  expect screen.file() == "run: make all check\n"

  expect screen.press(home + delete.repeat(4)).text().contains("can't start with a space")
  expect screen.file() == "run: e all check\n"
  _ = screen.press(delete)
  expect screen.file() == "run: all check\n" and screen.app().mode is :editing
  _ = screen.press(undo)
  expect screen.file() == "run: e all check\n"
}

test "Backspace carries a waiting edit on, as far as the start of the value" {
  var screen = Screen.new("a: b c^\n", "a.yml")
  _ = screen.press(step_in + backspace + backspace)
  expect screen.file() == "a: b\n"
  expect screen.press(backspace + backspace).text().contains("can't be without text")
  _ = screen.press("d")
  expect screen.file() == "a: d\n"
}

test "each offer lists a change to the plain value and one to the string in it" {
  var screen = Screen.new("test: [CMD, echo '^hi']\n", "a.yml")
  _ = screen.press(step_in + step_in + "it's,")
  expect screen.offers() == [
    "shell double quotes for layer 2, and YAML single quotes for layer 1",
    "shell double quotes for layer 2, and JSON string for layer 1",
    `shell single quotes with '\'' for layer 2, and YAML single quotes for layer 1`,
    `shell single quotes with '\'' for layer 2, and JSON string for layer 1`,
  ]

  // Typing on keeps the selection.
  _ = screen.press(each(" " + down, down + " ") + enter)
  expect screen.file() == `test: [CMD, "echo \"it's, hi\""]` + "\n"
}

test "JSON after a YAML value's first NAME= is JSON, but a later word is the shell's" {
  (sample, title, saved) = each(
    ("args:\n" + `  - --config={"a":"^hi"}`, "JSON string", `"$5 hi"`),
    (`command: echo A="^hi"`, "shell double quotes", `"\$5 hi"`),
  )
  var screen = Screen.new(sample, "pod.yaml")
  expect screen.press(step_in + step_in + "$5 " + save).text().contains("2: {title}")
  expect Fs.files["pod.yaml"] == screen.original.replace(`"hi"`, saved).bytes
}

test "a no-break or ideographic space is part of a plain value" {
  space = each("\u{a0}", "\u{3000}")
  (value, keys, saved): (Str, Text, Str) = each(
    ("^Build_#12 failed", "CI: " + enter, "'CI: Build_#12 failed'"),
    ("_^hi", ctrl_a + "X", "X_hi"),
    ("Note:_^hi", "a: " + enter, "'Note:_a: hi'"),
    (`Note:_"^hi"`, "a #1 " + enter, `'Note:_"a #1 hi"'`),
    (`"Note:_^hi"`, unquote, "Note:_hi"),
    ("Note:^hi", "_", "Note:_hi"),
  )
  var screen = Screen.new("title: {value}\n".replace("_", space), "a.yml")
  _ = screen.press(step_in + keys.replace("_", space))
  expect screen.file() == "title: {saved}\n".replace("_", space) and screen.app().mode is :editing
}

test "quotes after a colon and a no-break space are a plain value's own text" {
  var screen = Screen.new("title: Note:\u{a0}\"^hi\"\n", "a.yml")
  expect screen.press(step_in).text().contains("1: YAML plain value")
  expect chars.to_text(screen.app().editor.text()) == "Note:\u{a0}\"hi\""
  expect screen.refuses_unquote().contains("has no quotes to take off")
}
