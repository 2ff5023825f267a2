// Ctrl-U, which takes the quotes off a YAML value.
import system { FakeDisk }
import ./driver { Screen }
import ./keys { backspace, down, end, enter, escape, left, read_as, redo, step_in, undo, unquote }

with Fs, Disk, FileInfo, FileControl = FakeDisk.new()

test "Ctrl-U takes a value's quotes off, as one step, and the pane stays open" {
  var screen = Screen.new("command: 'make ^all'  # build\n", "a.yml")
  expect screen.press(step_in + unquote).text().contains("1: YAML plain value")
  expect screen.file() == "command: make all  # build\n" and screen.app().mode is :editing
  expect screen.app().editor.document.value.carets(screen.app().editor.caret) == [14, 5]

  expect screen.press(undo).text().contains("1: YAML single quotes") and screen.is_unchanged()
  expect screen.press(redo + "-j ").text().contains("1: YAML plain value")
  expect screen.file() == "command: make -j all  # build\n"
  _ = screen.press("#")
  expect screen.offers() == ["YAML single quotes for layer 1", "JSON string for layer 1"]
}

test "Ctrl-U undoes the escapes, and keeps the anchor" {
  var screen = Screen.new(`- &c "^echo \"it's\" a\\b"` + "\n", "a.yml")
  _ = screen.press(step_in + unquote)
  expect screen.file() == `- &c echo "it's" a\b` + "\n"
  expect screen.refuses_unquote().contains("has no quotes to take off")
  _ = screen.press(undo)
  expect screen.is_unchanged()
}

test "Ctrl-U is for the innermost pane, and a list item keeps the rules of its brackets" {
  var screen = Screen.new("test: [CMD, 'echo ''^hi''']\n", "a.yml")
  expect screen.press(step_in + step_in).text().contains("2: shell single quotes")
  expect screen.refuses_unquote().contains("isn't read as a YAML value")
  _ = screen.press(escape + unquote)
  expect screen.file() == "test: [CMD, echo 'hi']\n"
  expect screen.press(",").text().contains("can't hold ','")
}

test "Ctrl-U works in a block, and keeps its line endings" {
  var screen = Screen.new("app.yaml: |\r\n  image: \"ngin^x:1.25\"\r\n  user: 'web'\r\n", "a.yml")
  _ = screen.press(step_in + step_in + unquote)
  expect screen.file() == "app.yaml: |\r\n  image: nginx:1.25\r\n  user: 'web'\r\n"
}

test "Ctrl-U works wherever text is read as YAML" {
  (path, around, depth): (Path, Str, Int) = each(
    ("a.json", `{"a": "k: @\n"}`, 2),
    ("a.toml", `a = "- @"`, 2),
    ("a.sh", "cat <<'E'\nk: @\nE\n", 1),
    ("Dockerfile", "COPY <<'E' /a\nk: @\nE\n", 1),
    ("a.yml", "a: |\n  b: |-\n    k: [\n    @\n    ]\n", 3),
  )
  var screen = Screen.new(around.replace("@", "'^hi'"), path)
  _ = screen.press(step_in.repeat(depth) + unquote)
  expect screen.file() == around.replace("@", "hi") and screen.app().editor.depth() == depth
}

test "Ctrl-U takes off the quotes that an offer put on" {
  var screen = Screen.new(each("a: ^hi # c\n", "a: |- # c\n  ^hi\n"), "a.yml")
  _ = screen.press(step_in + " " + enter + backspace + unquote)
  expect screen.file() == "a: hi # c\n"
}

test "Ctrl-U changes nothing but a quoted YAML value, and says why" {
  (path, line, keys, reason): (Path, Str, Text, Str) = each(
    ("a.yml", "a: '^hi'", "", "Step into a quoted YAML value first"),
    ("a.yml", `"^hi": app`, step_in, "This is a key"),
    ("a.yml", "a: ^hi", step_in, "has no quotes"),
    ("a.yml", "a: |\n  ^hi", step_in, "has no quotes"),
    ("a.json", `{"a": "^hi"}`, step_in, "isn't read as a YAML value"),
    ("a.toml", "a = '^hi'", step_in, "isn't read as a YAML value"),
    ("Dockerfile", `ENV A="^hi"`, step_in, "isn't read as a YAML value"),
    ("a.txt", "a: '^hi'", step_in, "isn't read as a YAML value"),
    ("a.yml", "a: >\n  b: '^hi'", step_in, "isn't read as a YAML value"),
    ("a.yml", "a: |\n  \{\"b\": \"^hi\"}", step_in + step_in, "isn't read as a YAML value"),
    ("a.yml", "a: '^hi'", step_in + read_as, "isn't read as a YAML value"),
  )
  var screen = Screen.new("{line}\n", path)
  _ = screen.press(keys)
  expect screen.refuses_unquote().contains(reason)
}

test "Ctrl-U leaves the quotes that a value needs, and says why" {
  (line, reason) = each(
    ("a: '^no'", "A YAML plain value wouldn't be read as a string."),
    ("a: !!binary '^aaaa'", "A YAML plain value wouldn't be read as a string."),
    ("a: '^'", "A YAML plain value can't be without text."),
    ("a: '^b: c'", "A YAML plain value can't hold ': '."),
    ("a: ['^b,c']", "A YAML plain value can't hold ','."),
    (`a: "^b\n"`, "A YAML plain value can't hold a line break."),
    ("---\n'^--- b'", "A YAML plain value can't start with '-'."),
    ("a: '^b'#c", "The value would run into the text after it."),
  )
  var screen = Screen.new("{line}\n", "a.yml")
  _ = screen.press(step_in)
  expect screen.refuses_unquote().contains("The quotes stay. {reason}")
}

test "Ctrl-U leaves the quotes that the text around the YAML needs, and offers nothing" {
  (sample, depth, reason) = each(
    (`a 'k: "^hi\u0027"'`, 2, "Layer 1 (shell single quotes) can't hold an apostrophe."),
    (`a "k: '^hi $(b ''c'')'"`, 2, "The shell expands this."),
    ("cat <<'E'\nk: [\n^'E'\n]\nE\n", 1, "The here-document would misread that line"),
  )
  var screen = Screen.new(sample, "a.sh")
  _ = screen.press(step_in.repeat(depth))
  expect screen.refuses_unquote().contains(reason)
}

test "a refused Ctrl-U leaves redo alone, and a tag can let it through" {
  var screen = Screen.new("a: '^80'\nb: !!str '80'\n", "a.yml")
  _ = screen.press(step_in + "x" + undo + unquote + redo)
  _ = screen.press(escape + down + end + left + step_in + unquote)
  expect screen.file() == "a: 'x80'\nb: !!str 80\n"
}

test "Ctrl-U is ignored while an edit waits" {
  (sample, keys) = each(("a: '^hi'\n", enter), ("a: |\n  ^hi\n", end + enter))
  var screen = Screen.new(sample, "a.yml")
  before = screen.press(step_in + keys).text()
  expect screen.press(unquote).text() == before
  expect screen.app().mode is :waiting(_) and screen.is_unchanged()
}
