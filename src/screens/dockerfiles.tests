// Editing a Dockerfile's strings.
import system { FakeDisk }
import ./driver { Screen, underlined }
import ./keys { down, save, step_in }

with Fs, Disk, FileInfo, FileControl = FakeDisk.new()

test "a backtick is plain text in Docker's double quotes, but not in the shell's" {
  (start, saved) =
    each(("LABEL d=", "\"`make` \\$5 hi $V\""), ("RUN echo ", "\"\\`make\\` \\$5 hi $V\""))
  var screen = Screen.new(start + `"^hi $V"`, "Dockerfile")
  expect underlined(screen.press(step_in + "`make` $5 " + save)) == "$V"
  expect Fs.files["Dockerfile"] == (start + saved).bytes
}

test "an edit inside an expansion is refused, and names what expands it" {
  (keyword, reader) = each(("ENV", "Docker"), ("RUN", "The shell"))
  var screen = Screen.new("{keyword} A=\"$H^OME\"\n", "Dockerfile")
  shown = screen.press(step_in + "x").text()
  expect shown.contains("{reader} expands this. Step out of layer 1 to change it.")
  expect screen.is_unchanged()
}

test "a label with a lone backtick opens" {
  var screen = Screen.new("LABEL d=\"^hi `\"", "Dockerfile")
  expect screen.press(step_in).text().contains("1: Docker double quotes")
}

test "if a Dockerfile's escape is the backtick, only its JSON lists open" {
  var screen = Screen.new("# escape=`\nENV A=\"^hi\"\nCMD [\"hi\"]", "Dockerfile")
  expect screen.press(step_in).text().contains("escape character is the backtick")
  expect screen.app().editor.depth() == 0
  expect screen.press(down + step_in).text().contains("1: JSON string")
}
