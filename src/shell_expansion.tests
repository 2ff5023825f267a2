import ./chars
import ./document { Document, Refusal }
import ./opening { Opening }
import ./samples { file_of, opened, splice }

fn after_edit(file: Str, start: Size, end: Size, typed: Str) -> Text {
  file_of(opened(file, [:shell_double]).edited(splice(start, end, typed)))
}

fn expansions_in(sample: Document) -> List<Text> {
  find_all(sample.layers[0], sample.file)
    .map(span => chars.to_text(sample.file[span.start..span.end]))
}

test "expansions are found, but not escaped or lone dollars" {
  sample = opened(`"$A_1.\$B $12 $$x ${C:-$D} $(a ')' (b)) $ $"`, [:shell_double])
  expect expansions_in(sample) == ["$A_1", "$1", "$$", `${C:-$D}`, "$(a ')' (b))"]
  expect expansions_in(opened("\"`a $b` $\\\nA\\\nB\"\"c\"", [:shell_double]))
    == ["`a $b`", "$\\\nA\\\nB"]
}

test "an expansion doesn't end at a case's pattern or a quoted brace" {
  whole = each(
    "$(case a in a) b;; (c) d esac;; esac)",
    "$(a case b)",
    `${A#'}'}`,
    `${A:?it's}`,
    `${A:-'{}'}`,
    `${A/$'\'}'}`,
  )
  expect expansions_in(opened("\"{whole} c)\"", [:shell_double])) == [whole]
}

test "Docker expands only names and braces" {
  sample = opened("\"`a` $(b $[c $D1.$é$12e $\{F:-`$(} \\$G $$ $\"", [:docker_double])
  expect expansions_in(sample) == ["$D1", "$é", "$12", "$\{F:-`$(}", "$$"]
}

test "in Docker's double quotes, an edit is set apart only from what Docker would join it to" {
  (before, typed, after) = each(
    ("$", "(`", "$(`"),
    (`\`, "`", "\\`"),
    (`\`, "$", `\\\$`),
    ("$", `{A}`, `\${A}`),
    ("$A", "é", `$A""é`),
    ("$1", "2", `$1""2`),
    ("$1", "a", "$1a"),
  )
  sample = opened("\"{before}.\"", [:docker_double])
  expect file_of(sample.edited(splice(before.size, before.size, typed))) == "\"{after}.\""
}

test "an expansion stays live, and a typed one is plain text" {
  expect after_edit(`"$A "`, 3, 3, "$(b)") == `"$A \$(b)"`
}

test "a lone backslash is doubled only when it would become an escape" {
  expect after_edit(`"\d"`, 1, 1, "x") == `"\xd"`
  expect after_edit(`"\d"`, 1, 1, "$") == `"\\\$d"`
  expect after_edit(`"\d"`, 1, 1, "\n") == "\"\\\\\nd\""
  expect after_edit(`"\d"`, 1, 2, "") == `"\\"`
}

test "a lone dollar is escaped only when it would start an expansion" {
  expect after_edit(`"5$"`, 2, 2, " ") == `"5$ "`
  expect after_edit(`"5$"`, 2, 2, "(reboot)") == `"5\$(reboot)"`
  expect after_edit(`"$ x"`, 1, 2, "") == `"\$x"`
}

test "typing after a variable doesn't change its name" {
  expect after_edit(`"$A"`, 2, 2, "/") == `"$A/"`
  expect after_edit(`"$A"`, 2, 2, "b") == `"$A""b"`
  expect after_edit(`"$A b"`, 2, 3, "") == `"$A""b"`
  expect after_edit(`"$A""b"`, 2, 2, "c") == `"$A""cb"`
  expect after_edit(`"${A}"`, 4, 4, "b") == `"${A}b"`
}

test "an expansion can't be cut into, even from a deeper layer" {
  expect after_edit(`"$(date)"`, 3, 3, "x") fails Refusal.inside_expansion(1)
  expect after_edit(`"$HOME"`, 0, 1, "") fails Refusal.inside_expansion(1)
  expect opened(`"echo '$HOME'"`, [:shell_double, :shell_single])
    .edited(splice(4, 5, "")) fails Refusal.inside_expansion(1)
}

test "the check on every change tells a live sign from an escaped one" {
  live = each(`"$HOME"`, "\"`id`\"", `"$(id)"`)
  before = opened(live.replace("$", `\$`).replace("`", "\\`"), [:shell_double])
  after = opened(live, [:shell_double])
  expect before.text() == after.text() and before.expansions() != after.expansions()
}

test "a change that would drop a whole expansion is refused" {
  expect after_edit(`"a$HOME"`, 1, 6, "") fails Refusal.would_change_expansion
  expect opened(`"$HOME"`, [:shell_double])
    .restyled(1, :shell_single) fails Refusal.would_change_expansion
}

test "a string whose expansion has quotes of its own isn't opened" {
  var sample = Document.new(`"$(cat "a")"`.char_list())
  expect sample.enter(Opening { style: :shell_double, at: 0 }) fails Unreadable.ends_in_expansion
}

test "a string isn't opened if sh and bash would find its expansions in different places" {
  var sample = Document.new(each(`"${A:-it's} $(b '}' c)"`, `"${A:-'${B'}c}}"`).char_list())
  expect sample.enter(Opening { style: :shell_double, at: 0 }) fails Unreadable.disputed_expansion
}

test "whatever quotes a string's expansions have, it's refused or they're in order inside it" (
  picks: List<u8>,
) {
  pieces = [`${A:-`, `${A#`, `${A/`, "$(", ")", "}", "}", "'", "'", "$", `\`, `""`, "`"]
  body = picks.first_items(12).map(pick => pieces[pick % pieces.size]).join("")
  var sample = Document.new("\"{body}\" '}\"".char_list())
  sample.enter(Opening { style: :shell_double, at: 0 }) catch _ { return }

  var end: Size = 1
  for span in find_all(sample.layers[0], sample.file) {
    expect end <= span.start < span.end <= sample.layers[0].closing_at
    end = span.end
  }
}

const fragments: List<Text> = [
  "$",
  "a",
  " ",
  `\d`,
  `\\`,
  `\$`,
  "\\\n",
  `""`,
  "$(b)",
  `${c}`,
  "`d`",
  "(",
  ")",
  "1",
]

test "no edit adds or alters an expansion" (
  body: List<u8>,
  is_dockers: Bool,
  from: u8,
  deletes: Bool,
  typed: List<u8>,
) {
  file = "\"{body.map(pick => fragments[pick % fragments.size]).join("")}\""
  var before = Document.new(file.char_list())

  // The fragments can make a $( that's never closed.
  style: Style = if is_dockers { :docker_double } else { :shell_double }
  before.enter(Opening { style, at: 0 }) catch :ends_in_expansion { return }

  start = from % (before.text().size + 1)
  end = if deletes and start < before.text().size { start + 1 } else { start }
  change = Splice {
    span: Span { start, end },
    text: samples.awkward(typed).filter(char => char != '\0'),
  }

  after = before.edited(change) catch :inside_expansion(_) { return }
  expect expansions_in(after) == expansions_in(before)
}

test "two layers deep, only an edit that cuts into an expansion is refused" (
  body: List<u8>,
  is_single: Bool,
  from: u8,
  deletes: Bool,
  typed: List<u8>,
) {
  style: quoting.Style = if is_single { :shell_single } else { :shell_double }
  quote = if is_single { "'" } else { `\"` }
  inside = body.map(pick => fragments[pick % fragments.size]).join("")
  var before = Document.new("\"{quote}{inside}{quote}\"".char_list())

  // The fragments can leave either string unclosed.
  before.enter(Opening { style: :shell_double, at: 0 }) catch _ { return }
  before.enter(Opening { style, at: 0 }) catch _ { return }

  start = from % (before.text().size + 1)
  change = Splice {
    span: Span {
      start,
      end: if deletes and start < before.text().size { start + 1 } else { start },
    },
    text: samples.awkward(typed).filter(char => char is not '\0' | '\''),
  }

  after = before.edited(change) catch :inside_expansion(_) { return }
  expect expansions_in(after) == expansions_in(before)
}
