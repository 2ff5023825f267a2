// Editing TOML's strings.
import system { FakeDisk }
import ./driver { Screen }
import ./keys { down, enter, read_as, save, step_in }

with Fs, Disk, FileInfo, FileControl = FakeDisk.new()

test "an apostrophe in TOML's single quotes waits for a JSON string" {
  start = each("", "patch: |\n  [plugins.cri]\n  ")
  path: Path = if start.is_empty() { "config.toml" } else { "kind.yaml" }
  var screen = Screen.new(start + `a = 'c:\^hi'`, path)
  depth = if start.is_empty() { 1 } else { 2 }
  expect screen.press(step_in.repeat(depth) + "it's ")
    .text()
    .contains("▸ JSON string for layer {depth}")
  expect screen.file() == start + `a = 'c:\ithi'`
  _ = screen.press(enter + save)
  expect Fs.files[path.display()] == (start + `a = "c:\\it's hi"`).bytes
}

test "double quotes in a TOML file's inline table are a JSON string" {
  var screen = Screen.new(`a = { b = "^hi" }`, "config.toml")
  _ = screen.press(step_in + "$5 " + save)
  expect Fs.files["config.toml"] == `a = { b = "$5 hi" }`
}

test "nothing opens between TOML's triple quotes, but what follows them does" {
  var screen = Screen.new("a = \"\"\"\nsay \"^hi\"\n\"\"\"\nb = 'hi'", "config.toml")
  expect screen.press(step_in).text().contains("triple quotes can't be opened")
  expect screen.app().editor.depth() == 0
  expect screen.press(down + down + step_in).text().contains("1: TOML single quotes")
}

test "Ctrl-T needs an open string, and has no other style for a TOML file's own" {
  var screen = Screen.new("a = \"^hi\"\n", "a.toml")
  expect screen.press(read_as).text().contains("Step into a string first.")
  expect screen.press(step_in + read_as).text().contains("No other style can read this string.")
}
