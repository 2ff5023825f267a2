// Alt with a key, which a terminal sends as Esc and then that key.
import file_details
import system { FakeDisk }
import ../quoting
import ./driver { Picks, Screen, any_keys, nested, to_innermost }
import ./keys {
  alt_delete, alt_left, backspace, ctrl_h, delete, end, enter, escape, left, paste, quit, save,
  step_in, tab, text_end, undo,
}

with Fs, Disk, FileInfo, FileControl = FakeDisk.new()

test "after any keys, Alt with a character or Backspace changes nothing, and says so" (
  picks: Picks,
  char: Char,
) {
  var screen = Screen.new("a: |\n  b: c '^hi'\n", "a.yml")
  _ = screen.press(step_in.repeat(3))
  for pick in picks.first_items(20) { _ = screen.press(any_keys[pick % any_keys.size]) }

  before = copy screen.app()
  typed = if quoting.is_control(char) { [backspace, ctrl_h][Int(char) % 2] } else { "{char}" }
  expect screen.press(escape + typed).text().contains("does nothing here")
  expect screen.app().editor.document.value == before.editor.document.value
  expect screen.app().editor.caret == before.editor.caret and screen.app().mode == before.mode
}

test "Alt with any ASCII character keeps the panes, and an edit that's waiting" {
  (sample, keys) = each(("a: '^hi'\n", ""), ("a: ^hi\n", "#"), ("a: |\n  ^hi\n", end + enter))
  var screen = Screen.new(sample, "a.yml")
  _ = screen.press(step_in + keys)
  waiting = copy screen.app().mode
  for byte in u8(' ')..=0x7f {
    expect screen.press("{escape}{Char(byte)}").text().contains("does nothing here")
    expect screen.is_unchanged() and screen.app().editor.depth() == 1
    expect screen.app().mode == waiting
  }
}

test "at a question, Alt with a character or Backspace is a no" {
  var screen = Screen.new(`"^hi"`, "a.json")
  _ = screen.press(step_in + "x")
  if each(true, false) { file_details.chmod("a.json", 0o444) } else { Fs.write_file("a.json", "") }
  expect screen.press(each(save, quit)).text().contains("(y/n)")
  expect not screen.press(escape + each("y", "Y", "b", backspace)).text().contains("(y/n)")
  expect screen.file() == `"xhi"` and screen.app().editor.depth() == 1
  expect screen.app().is_modified() and not screen.session.has_quit()
}

test "Esc and any other key do the same at once as after a pause" {
  first = to_innermost + each("x", "'")
  next = each(escape, enter, tab, left, text_end, delete, undo, step_in, paste("b"))
  var quick = Screen.new(nested), slow = Screen.new(nested)
  _ = slow.press(first + escape)
  expect quick.press(first + escape + next).text() == slow.press(next).text()
}

test "an arrow or Delete that the terminal marks with Alt is just that key" {
  (marked, key) = each((alt_left, left), (alt_delete, delete))
  var with_alt = Screen.new(nested), without = Screen.new(nested)
  expect with_alt.press(to_innermost + marked).text() == without.press(to_innermost + key).text()
}
