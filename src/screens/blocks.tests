// Editing YAML's | blocks.
import system { FakeDisk }
import ../chars
import ./driver { Picks, Screen, any_keys, underlined }
import ./keys { backspace, delete, down, end, enter, escape, home, step_in, tab, undo, unquote }

with Fs, Disk, FileInfo, FileControl = FakeDisk.new()

test "a string in a block takes line breaks, which end as the file's lines do" {
  line_break = each("\n", "\r\n")
  var screen =
    Screen.new("args:\n- |\n  sh -c 'echo ^hi'\n  exit\n".replace("\n", line_break), "a.yml")
  _ = screen.press(step_in + step_in)
  for key in ["a", enter, enter, "b", " "] {
    _ = screen.press(key)
    expect screen.app().mode is :editing
  }

  expect screen.file()
    == "args:\n- |\n  sh -c 'echo a\n\n  b hi'\n  exit\n".replace("\n", line_break)
  expect screen.app().editor.document.layers.map(layer => chars.to_text(layer.text))
    == ["sh -c 'echo a\n\nb hi'\nexit\n", "echo a\n\nb hi"]
}

test "a new line in two blocks is indented for both, and an expansion there stays live" {
  var screen = Screen.new("app.yaml: |\n  run: |-\n    echo \"^hi $V\"\n", "a.yml")
  expect underlined(screen.press(step_in.repeat(3) + "$5" + enter)) == "$V"
  expect screen.app().editor.document.layers.map(layer => layer.opening.style)
    == [:yaml_block, :yaml_block, :shell_double]
  expect screen.file() == "app.yaml: |\n  run: |-\n    echo \"\\$5\n    hi $V\"\n"
}

test "a block with no text says so" {
  var screen = Screen.new("a: |+^\n\nb: 2\n", "a.yml")
  expect screen.press(step_in).text().contains("has no text") and screen.app().editor.depth() == 0
}

test "a space before a block's first text needs a JSON string, or a digit in the header" {
  var screen = Screen.new("a: ^|  # boot\n  one\n  two\nb: 2\n", "a.yml")
  expect screen.press(step_in).text().contains("1: YAML block")
  expect screen.app().editor.caret == 0
  _ = screen.press(" ")
  expect screen.offers() == ["JSON string for layer 1"]
  _ = screen.press(enter)
  expect screen.file() == "a: \" one\\ntwo\\n\"  # boot\nb: 2\n"

  screen = Screen.new("a: ^|2  # boot\n  one\n  two\nb: 2\n", "a.yml")
  _ = screen.press(step_in + " ")
  expect screen.file() == "a: |2  # boot\n   one\n  two\nb: 2\n" and screen.app().mode is :editing
}

test "a tab before a block's first text needs a JSON string, or a digit in the header" {
  var screen = Screen.new("a: |\n  ^one\n", "a.yml")
  expect screen.press(step_in + tab).text().contains("can't start with a tab")
  expect screen.file() == "a: |\n  one\n" and screen.offers() == ["JSON string for layer 1"]
  _ = screen.press(enter)
  expect screen.file() == `a: "\tone\n"` + "\n"

  screen = Screen.new("a: |2\n  ^one\n", "a.yml")
  _ = screen.press(step_in + tab)
  expect screen.file() == "a: |2\n  \tone\n" and screen.app().mode is :editing
}

test "a block that starts with a tab doesn't open, but its strings do" {
  var screen = Screen.new("a: |^\n  \techo 'b\n  hi'\n", "a.yml")
  expect screen.press(step_in).text().contains("can't start with a tab")
  expect screen.app().editor.depth() == 0

  screen = Screen.new("a: |\n  \techo 'b\n  ^hi'\n", "a.yml")
  expect screen.press(step_in + "c").text().contains("1: shell single quotes")
  expect screen.press(enter).text().contains("the YAML block would misread that")
  expect screen.file() == screen.original.replace("hi", "chi")
}

test "an edit waits with no offer if only a block's final line breaks don't suit it" {
  var screen = Screen.new("a: |\n  one^\n\nb: 2\n", "a.yml")
  _ = screen.press(step_in)
  expect screen.app().editor.text() == "one\n".char_list()

  frame = screen.press("\r\r")
  expect frame.text().contains("has to end with just one line break")
  expect not frame.text().contains("another style") and screen.is_unchanged()
  expect frame.text().lines()[11..16].map(line => line.trim())[1..] == ["one↵", "↵", "↵", ""]
  expect frame.cursor == (1, 14)

  (keys, file) = each(
    ("two", "a: |\n  one\n\n  two\n\nb: 2\n"),
    (escape, screen.original),
    (backspace + backspace, screen.original),
  )
  _ = screen.press(keys)
  expect screen.file() == file and screen.app().mode is :editing
}

test "text after a block's last line break waits for one of its own" {
  var screen = Screen.new("a: |^\n  one\nb: 2\n", "a.yml")
  expect screen.press(step_in + down + "two").text().contains(" two")
  expect not screen.app().is_modified()
  _ = screen.press(enter)
  expect screen.file() == "a: |\n  one\n  two\nb: 2\n"
  _ = screen.press(undo)
  expect not screen.app().is_modified()
}

test "a waiting edit gets an offer once more than its final line breaks are unfit" {
  var screen = Screen.new("a: |^\n  b\n", "a.yml")
  _ = screen.press(step_in + end + delete)
  expect screen.app().mode is :waiting(_) and screen.offers().is_empty()
  _ = screen.press(backspace)
  expect screen.offers() == ["JSON string for layer 1"]
  _ = screen.press("c")
  expect screen.app().mode is :waiting(_) and screen.offers().is_empty()
  _ = screen.press(enter)
  expect screen.file() == "a: |\n  c\n"
}

test "an outer block's final line breaks can make an edit wait" {
  var screen = Screen.new("a: |\n  b: |+\n    ^hi\n", "a.yml")
  expect screen.press(step_in + step_in + end + enter)
    .text()
    .contains("Layer 1 (YAML block) has to end")
  _ = screen.press("c")
  expect screen.file() == "a: |\n  b: |+\n    hi\n    c\n"
}

test "after any keys in YAML's values, the file has only changed in them, and undo goes back" (
  picks: Picks,
) {
  var screen = Screen.new("a: |\n  b: |-\n    c '^hi'\n\n  d: e\nf: g\n", "a.yml")
  _ = screen.press(step_in.repeat(3))
  choices = any_keys + [delete, home, end, ":", "#", tab, unquote]
  for pick in picks {
    key = choices[pick % choices.size]
    if key == escape and screen.app().editor.depth() == 1 and screen.app().mode is :editing {
      continue
    }

    before = screen.file()
    _ = screen.press(key)
    expect screen.app().mode is :editing or screen.file() == before
    expect screen.file().starts_with("a: ") and screen.file().ends_with("\nf: g\n")
  }

  _ = screen.press(escape + undo.repeat(picks.size))
  expect screen.is_unchanged()
}
