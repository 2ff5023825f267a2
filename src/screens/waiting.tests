// Edits that a style can't hold: the wait, the offers and the refusals.
import system { FakeDisk }
import ./driver { Screen, nested, to_innermost }
import ./keys { backspace, ctrl_c, ctrl_h, delete, down, enter, escape, left, paste, step_in, undo }

with Fs, Disk, FileInfo, FileControl = FakeDisk.new()

test "an apostrophe waits for another style, which the panes preview" {
  var screen = Screen.new("echo 'it^'")
  frame = screen.press(step_in + "'")
  expect frame.text().contains("Layer 1 (shell single quotes) can't hold an apostrophe.")
  expect frame.text().contains(`echo "it'"`) and screen.file() == "echo 'it'"

  expect screen.press(down + "s").text().contains(`echo 'it'\''s'`) and screen.file() == "echo 'it'"
  _ = screen.press(enter + "!")
  expect screen.file() == `echo 'it'\''s!'`
}

test "the offer that's accepted is the one that was shown, with all that was typed meanwhile" {
  var screen = Screen.new(`["x", 'a ''^b''', "y"]`)
  (keys, listed, file) = each(
    ("", "shell double quotes for layer 2", `["x", "a \"'\ncb\"", "y"]`),
    (down, `shell single quotes with '\'' for layer 2`, `["x", "a ''\\''\ncb'", "y"]`),
  )

  frame = screen.press(step_in + step_in + "'" + keys + paste("\rc"))
  expect frame.text().contains("▸ {listed}, and JSON string for layer 1")
  expect frame.text().contains(file) and not screen.app().is_modified()
  _ = screen.press(enter)
  expect screen.file() == file
}

test "declining the offer, or deleting what needed it, changes nothing" {
  var screen = Screen.new(nested)
  before = screen.press(to_innermost).text()
  expect screen.press("'s" + each(escape, backspace + backspace)).text() == before
    and screen.is_unchanged()
}

test "Ctrl-H takes back what's waiting, and then deletes" {
  var screen = Screen.new("echo 'a^b'\n", "a.sh")
  expect screen.press(step_in + "'").text().contains("Use another style?")
  expect not screen.press(ctrl_h).text().contains("Use another style?") and screen.is_unchanged()
  _ = screen.press(ctrl_h)
  expect screen.file() == "echo 'b'\n"
}

test "Ctrl-C drops a waiting edit, asks nothing, and leaves the pane open" {
  var screen = Screen.new("echo 'a^b'\n", "a.sh")
  before = screen.press(step_in).text()
  expect screen.press("'" + ctrl_c).text() == before and not screen.session.has_quit()
  _ = screen.press("$")
  expect screen.file() == "echo 'a$b'\n" and screen.app().editor.depth() == 1
}

test "Delete carries a waiting edit on, and Esc drops all of it" {
  (keys, file) = each((enter, `echo "'s"`), (backspace, "echo 's'"), (escape, "echo 'his'"))
  var screen = Screen.new("echo '^his'", "a.sh")
  expect screen.press(step_in + "'" + delete + delete).text().contains(`echo "'s"`)
  expect screen.file() == "echo 'his'"
  _ = screen.press(keys)
  expect screen.file() == file and screen.app().mode is :editing
  _ = screen.press(undo)
  expect screen.file() == "echo 'his'"
}

test "a waiting edit stops at the end of the text, and at an expansion" {
  (sample, file) = each((`a "'^hi'"`, `a "\"'\""`), (`a "'^hi$B'"`, `a "''\\''$B'"`))
  var screen = Screen.new(sample, "a.sh")
  _ = screen.press(step_in + step_in + "'" + delete.repeat(4) + enter)
  expect screen.file() == file
}

test "a paste that no style can hold is refused whole" {
  var screen = Screen.new(nested)
  expect screen.press(to_innermost + paste("a\0")).text().contains("can't hold U+0000")
  expect screen.is_unchanged() and screen.app().mode is :editing
}

test "a refusal names what no style can get past, and not what another style would hold" {
  (sample, typed, reason) = each(
    ("echo '^a'", "'" + paste("\0"), "can't hold U+0000"),
    ("# echo '^a'", paste("it's\r"), "would break the comment"),
  )
  var screen = Screen.new(sample)
  _ = screen.press(step_in + typed)
  expect screen.app().notice.contains(reason) and screen.is_unchanged()
}

test "a refusal stays on the screen until typing stops" {
  var screen = Screen.new("# '^a'")
  expect screen.press(step_in + "b" + enter + "c").text().contains("would break the comment")
  expect not screen.press(left).text().contains("would break") and screen.file() == "# 'bca'"
}
