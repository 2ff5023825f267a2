// Undo and redo.
import system { FakeDisk }
import ./driver { Picks, Screen, any_keys, nested, to_innermost }
import ./keys { backspace, delete, escape, redo, step_in, undo }

with Fs, Disk, FileInfo, FileControl = FakeDisk.new()

test "undo brings back an escape's own spelling, and the layer that it was in" {
  var screen = Screen.new(`"\u00E9^"`)
  _ = screen.press(step_in + backspace + escape + undo)
  expect screen.file() == `"\u00E9"`
    and screen.app().editor.depth() == 1
    and screen.app().editor.caret == 1
  _ = screen.press("x" + redo)
  expect screen.file() == `"\u00E9x"`
}

test "a key that changes nothing leaves redo alone" {
  var screen = Screen.new("echo '^'")
  _ = screen.press(step_in + "a" + undo)
  _ = screen.press(each(backspace, delete, "'" + backspace) + redo)
  expect screen.file() == "echo 'a'"
}

test "after any keys, undo goes back to the start and redo to the end, and nothing is saved" (
  picks: Picks,
) {
  var screen = Screen.new(nested)
  _ = screen.press(to_innermost + picks.map(pick => any_keys[pick % any_keys.size]).join(""))
  _ = screen.press(escape.repeat(screen.app().editor.depth() + 1))
  _ = screen.press("x")
  last = screen.file()

  _ = screen.press(undo.repeat(picks.size + 1))
  expect screen.is_unchanged()
  _ = screen.press(redo.repeat(picks.size + 1))
  expect screen.file() == last and Fs.files["sample"] == screen.original.bytes
}
