// Telling a command from data, and following a command's quotes.
import system { FakeDisk }
import ../chars
import ./driver { Screen }
import ./keys { enter, step_in, unquote }

with Fs, Disk, FileInfo, FileControl = FakeDisk.new()

test "a script that starts by giving a variable a default is a command" {
  var screen = Screen.new("run: |\n  : \"$\{A:=1}\"\n  echo \"^hi\"\n", "a.yml")
  expect screen.press(step_in + step_in).text().contains("2: shell double quotes")
  _ = screen.press("a: ")
  expect screen.app().mode is :editing and screen.file() == screen.original.replace("hi", "a: hi")

  screen = Screen.new("run: |\n  : \"$\{A:=^1}\"\n  echo \"hi\"\n", "a.yml")
  _ = screen.press(step_in + step_in)
  expect screen.press("$").text().contains("The shell expands this.")
  expect screen.refuses_unquote().contains("isn't read as a YAML value")
  expect screen.is_unchanged()
}

test "a script that starts with a banner or a test is a command" {
  first = each("echo === Go ===", `[ "a" = "$A" ]`)
  var screen =
    Screen.new("run: |\n  {first}\n  cat <<EOF\n  \{\"name\": \"^hi\"}\n  EOF\n", "a.yml")
  expect screen.press(step_in).text().contains("1: YAML block")
  expect screen.press(step_in).text().contains("an unquoted here-document can't be opened")
  expect screen.app().editor.depth() == 1
}

test "a test of one string is a command, but a list with blanks in it is JSON" {
  var screen = Screen.new(`{"c": "[ '^hi' ] && x"}`, "a.json")
  expect screen.press(step_in + step_in).text().contains("2: shell single quotes")
  expect screen.press("'").text().contains("Use another style?") and not screen.app().is_modified()

  screen = Screen.new(`{"c": "[ \"a\", \"^hi\" ]"}`, "a.json")
  expect screen.press(step_in + step_in + "$").text().contains("2: JSON string")
  expect screen.file() == `{"c": "[ \"a\", \"$hi\" ]"}`
}

test "a first line that could be data or a command decides a later string's style" {
  (first, last) = each(
    (`[ "$a" ]`, `"\$hi"`),
    (`[ "a" ]`, `"$hi"`),
    ("echo = Go", `"$hi"`),
    ("#!/bin/sh\n  echo = Go", `"\$hi"`),
  )
  var screen = Screen.new("r: |\n  {first}\n  \"^hi\"\n", "a.yml")
  _ = screen.press(step_in + step_in + "$")
  expect screen.file() == "r: |\n  {first}\n  {last}\n"
}

test "YAML in a block is read as YAML if its first key is in double quotes" {
  var screen = Screen.new("r: |\n  \"name\": \"up\"\n  \"run\": echo \"^hi\"\n", "a.yml")
  expect screen.press(step_in + step_in).text().contains("2: YAML plain value")
  expect chars.to_text(screen.app().editor.text()) == `echo "hi"`
  _ = screen.press("a #1 " + enter)
  expect screen.file() == screen.original.replace(`echo "hi"`, `'echo "a #1 hi"'`)

  screen = Screen.new("r: |\n  \"name\": \"^up\"\n  \"run\": echo \"hi\"\n", "a.yml")
  _ = screen.press(step_in + step_in + unquote)
  expect screen.file() == screen.original.replace(`"up"`, "up")

  screen = Screen.new("r: |\n  \"$TOOL\" -m '^hi'\n", "a.yml")
  expect screen.press(step_in + step_in).text().contains("2: shell single quotes")
}

test "quotes in an earlier line's expansion don't spoil a string" {
  first = each(`esc() { echo "${1//'"'/'\"'}"; }`, `echo "${A:-it's}"`)
  (line, text) = each((`echo "say '^hi'"`, "say 'hi'"), (`echo "^hi"`, "hi"))
  var screen = Screen.new("{first}\n{line}\n", "a.sh")
  expect screen.press(step_in).text().contains("1: shell double quotes")
  expect chars.to_text(screen.app().editor.text()) == text
  _ = screen.press("$(touch ran)")
  expect screen.file() == "{first}\n{line.replace("^", `\$(touch ran)`)}\n"
}

test "a string that sh and bash wouldn't both find says why it doesn't open" {
  var screen = Screen.new("echo \"$\{A:-it's}\"\necho '^hi'\n", "a.sh")
  expect screen.press(step_in).text().contains("sh and bash pair the quotes")
  expect screen.app().editor.depth() == 0
}

test "a string whose own expansions sh and bash would end differently says why it doesn't open" {
  var screen = Screen.new(`echo "${A:-it's} ${B:-it's} ^hi"` + "\n", "a.bash")
  shown = screen.press(step_in).text()
  expect shown.contains("This string has an expansion that's unclosed or has quotes of its own.")
  expect screen.app().editor.depth() == 0
}

test "single quotes open after an apostrophe that has double quotes of its own in an expansion" {
  first = `echo "${A:-"it's"}"`
  var screen = Screen.new("{first}\necho '^hi'\n", "a.bash")
  expect screen.press(step_in + "$").text().contains("1: shell single quotes")
  expect screen.file() == "{first}\necho '$hi'\n"
}
