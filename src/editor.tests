import ./found_string { Obstacle }
import ./samples { cut_caret }

fn editing(sample: Str, name: Str = "sample") -> Editor {
  (text, caret) = cut_caret(sample)
  Editor { ..Editor.new(name, text), caret }
}

fn Editor.marked(self) -> Text {
  "{chars.to_text(@text()[..@caret])}^{chars.to_text(@text()[@caret..])}"
}

test "the caret keeps its place on the way in and out" {
  var editor = editing(`{"cmd": "sh -c \"echo \\\^"hi\\\"\""}`)
  editor.step_in()
  expect editor.marked() == `sh -c "echo \^"hi\""`
  editor.step_in()
  expect editor.marked() == `echo ^"hi"`
  editor.step_in()
  expect editor.marked() == "^hi"
  expect editor.step_in() fails NoString {}

  editor.apply(editor.typing("$"))
  for _ in 0..4 { editor.step_out() }
  expect editor.marked() == `{"cmd": "sh -c \"echo \\\"\\\\\\$^hi\\\"\""}`
}

test "a string isn't opened where the shell would expand what's typed in it" {
  var editor = editing(each("#!\ncat <<E\n'^a'\nE\n", "#!\nb=`echo '^a'`"))
  expect editor.step_in() fails Obstacle.in_expanded_text
}

test "an indented delimiter doesn't end a here-document" {
  var editor = editing("#!\ncat <<E\n  E\n'^a'\nE\n")
  expect editor.step_in() fails Obstacle.in_expanded_text
}

test "a script that begins with a test or a quoted command isn't taken for JSON" {
  first = each("[ -f b ] || exit", `[[ "$B" ]] || exit`, `"$B" c`)
  var editor = editing("k: |\n  {first}\n  cat <<E\n  b '^a'\n  E\n", "a.yaml")
  editor.step_in()
  expect editor.step_in() fails Obstacle.in_expanded_text
}

test "a string doesn't run out of its here-document" {
  var editor = editing("#!\ncat <<'E'\nit'^s\nE\necho 'a'")
  expect editor.step_in() fails Unreadable.unclosed
}

test "a string doesn't run out of its comment" {
  var editor = editing("# it's ^ok\necho 'a'", each("a.sh", "sample"))
  expect editor.step_in() fails _
}

test "an edit is refused if the unquoted text around the string wouldn't pass it on" {
  (name, sample, typed) = each(
    ("a.yaml", "k: echo\n  \"a^\"", " #1"),
    ("a.yaml", `echo "a^": k`, ": b"),
    ("a.yaml", "k: [echo\n  \"a^\"]", ", b"),
    ("a.yaml", "? |\n  echo \"a^\"", "\nprivileged: yes"),
    ("a.yaml", "k: >\n  echo \"a^\"", "\n  b"),
    ("a.yaml", "k: >\n  run: echo \"a^\"", " #1"),
    ("a.sh", `# echo "a^"`, "\nreboot #"),
    ("a.sh", "cat <<'E'\necho 'a^'\nE\n", "\nE\nreboot #"),
  )
  var editor = editing(sample, name)
  editor.step_in()
  expect editor.apply(editor.typing(typed)) fails document.Refusal.reserved_by(_)
}

test "a Dockerfile's lists are JSON, and its commands are the shell's" {
  (sample, saved) =
    each(("CMD [\"sh\", \"-c\", \\\n  \"echo ^\"]", "echo $A"), (`RUN echo Version: "^"`, `"\$A"`))
  var editor = editing(sample, "Dockerfile")
  editor.step_in()
  editor.apply(editor.typing("$A"))
  expect chars.to_text(editor.document.file).contains(saved)
}

test "Docker's double quotes are offered in place of the shell's, where Docker reads them" {
  (sample, depth, double) = each(
    ("ENV A='^'", 1, Style.docker_double),
    ("RUN A='^'", 1, Style.shell_double),
    (`ENV A="echo '^'"`, 2, Style.shell_double),
  )
  var editor = editing(sample, "Dockerfile")
  for _ in 0..depth { editor.step_in() }
  expect offers.for_edit(editor.document.value, editor.typing("'"))
      .map(offer => offer.switches[0].style)
    == [double, :shell_spliced]
}

test "a line break can't start a new instruction in a Dockerfile" {
  var editor = editing(`RUN echo "a^"`, "Dockerfile")
  editor.step_in()
  expect editor.apply(editor.typing("\nUSER root")) fails document.Refusal.reserved_by(_)
}

test "a name can't be lengthened from the next line of a Dockerfile" {
  start = each("ENV A=", "RUN echo ")
  var editor = editing("{start}\"$B\\\r\n^ c\"", "Dockerfile")
  editor.step_in()
  expect editor.apply(editor.typing("d")) fails document.Refusal.reserved_by(_)
}

test "a Dockerfile's string isn't opened where what's typed in it would be expanded" {
  sample = each(
    "RUN cat <<E\nb '^a'\nE\n",
    "RUN <<E sh\nb '^a'\nE\n",
    "COPY <<E /b\nb '^a'\nE\n",
    "RUN b=`echo '^a'`",
    "RUN b \"$\{A#'\"'}\" <<E\nb '^a'\nE\n",
  )
  var editor = editing(sample, "Dockerfile")
  expect editor.step_in() fails Obstacle.in_expanded_text
}

test "a wrong guess at the style can be corrected" {
  var editor = editing(`"a\n^"`)
  expect not editor.read_as_next_style()
  editor.step_in()
  expect editor.marked() == "a\n^"
  expect editor.read_as_next_style() and editor.marked() == `a\n^`
  expect editor.read_as_next_style() and editor.document.layers[0].opening.style == :docker_double
  expect editor.read_as_next_style() and editor.marked() == "a\n^"
}

test "TOML's single quotes can be picked, and a TOML file's own strings have no other style" {
  var editor = editing("b '^a'")
  editor.step_in()
  expect editor.read_as_next_style() and editor.read_as_next_style()
  expect editor.document.layers[0].opening.style == :toml_single

  editor = editing(`b = "c '^a'"`, "a.toml")
  editor.step_in()
  expect not editor.read_as_next_style()
  editor.step_in()
  expect editor.read_as_next_style()
}

test "Ctrl-T neither rereads nor picks a style without quotes" {
  var editor = editing(each(`k: a "^b"`, "k: |\n  a \"^b\""), "a.yml")
  editor.step_in()
  expect not editor.read_as_next_style()
  editor.step_in()
  for _ in Style.all {
    expect editor.read_as_next_style() and editor.document.layers[1].opening.style.has_quotes()
  }
}

test "only a value's own tag says whether it's a string" {
  var editor = editing(
    each(
      "k: !!str ^80",
      "k: !!str\n  ^80",
      "[!<tag:yaml.org,2002:str> ^80]",
      "!!map\nk: ^a",
      "k: !Ref ^a",
    ),
    "a.yml",
  )
  editor.step_in()
  editor =
    editing(each("!!str k: ^80", "[!!str a, ^80]", "k: !!binary ^aaaa", "k: !Ref ^80"), "a.yml")
  expect editor.step_in() fails Unreadable.misfit(:not_a_string)
}

test "a plain value can't become its here-document's delimiter" {
  var editor = editing("cat <<'E'\n---\nE^a\nE\n", "a.sh")
  editor.step_in()
  expect editor.apply(editor.deletion(:right)) fails document.Refusal.reserved_by(_)
}

test "from a block's header or indentation, the caret goes to the value's next character" {
  (outer, inner) = each(
    ("k: | #^ c\n  a\n", "^a\n"),
    ("k: |\n  a\n ^  b\n", "a\n^ b\n"),
    ("k: |-\r\n  a^\r\n", "a^"),
    ("k:\n- l: |1\n ^   a\n", "^ a\n"),
  )
  var editor = editing(outer, "a.yml")
  editor.step_in()
  expect editor.marked() == inner
}

test "a block in a here-document keeps that document's rules" {
  var editor = editing("cat <<'E'\nk: |\n  a^\nE\n", "a.sh")
  editor.step_in()
  expect editor.apply(editor.typing("\nE")) fails document.Refusal.reserved_by(_)
  editor.apply(editor.typing("\nb"))
  expect chars.to_text(editor.document.file) == "cat <<'E'\nk: |\n  a\n  b\nE\n"

  editor = editing("cat <<-'E'\n\tk: |2\n\t   a\n\t^\n\t  c\n\tE\n", "a.sh")
  editor.step_in()
  expect editor.marked() == " a\n^\nc\n"
  expect editor.apply(editor.typing("\n")) fails document.Refusal.reserved_by(_)
  editor.apply(editor.typing("b"))
  expect chars.to_text(editor.document.file) == "cat <<-'E'\n\tk: |2\n\t   a\n\t  b\n\t  c\n\tE\n"
}

test "a here-document in a block keeps its rules" {
  var editor = editing("k: |\n  sh <<'E'\n  echo 'a^'\n  E\n", "a.yml")
  editor.step_in()
  editor.step_in()
  expect editor.apply(editor.typing("\nE\n")) fails document.Refusal.reserved_by(_)
}

test "moving and deleting stop at the ends of the text" {
  var editor = editing(`["^"]`)
  editor.step_in()
  motion = each(Motion.all)
  editor.move(motion)
  editor.apply(editor.deletion(motion))
  editor.step_out()
  expect editor.marked() == `["^"]`
}

test "CR LF is one line break, and is kept up in the file but not in a string" {
  var editor = editing("^\"a\"\r\nb")
  editor.move(:line_end)
  editor.apply(editor.typing("\n"))
  expect editor.marked() == "\"a\"\r\n^\r\nb"
  editor.apply(editor.deletion(:left))
  expect editor.marked() == "\"a\"^\r\nb"

  editor.move(:left)
  editor.step_in()
  editor.apply(editor.typing("\n"))
  expect editor.marked() == "a\n^"
}

test "the column is remembered across a short line" {
  var editor = editing("abc^d\n\nefgh")
  editor.move_down(1, 80)
  editor.move_down(1, 80)
  expect editor.marked() == "abcd\n\nefg^h"
}

test "stepping in from a quote, a filler or the middle of an escape finds the nearest character" {
  (outer, inner) = each(
    (`^"a\u00e9b"`, "^aéb"),
    (`"a\u0^0e9b"`, "a^éb"),
    (`"a\u00e9b^"`, "aéb^"),
    (`echo "a"^"b"`, "a^b"),
    (`echo 'a'\^''b'`, "a^'b"),
  )
  var editor = editing(outer)
  editor.step_in()
  expect editor.marked() == inner
}
