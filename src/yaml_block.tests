import ./document { Document, Refusal }
import ./patch { Splice }
import ./samples { file_of, offered_files, opened, splice }

// The block's key has to be in the first column.
fn first_block(file: Str) -> Document { opened(file, [:yaml_block]) }

fn value_of(file: Str) -> Text { chars.to_text(first_block(file).text()) }

test "a block's text is what YAML reads, with the final line breaks that its header keeps" {
  (header, value) = each(
    ("|", "\na\n\n  b\n \n"),
    ("|-  # c", "\na\n\n  b\n "),
    ("|+", "\na\n\n  b\n \n\n\n"),
    ("|1-", "\n a\n\n   b\n  \n "),
  )
  file = "k: {header}\n \n  a\n\n    b\n   \n  \n\n" + each("", "l: m\n", "# c\n", " ")
  expect value_of(file.replace("\n", each("\n", "\r\n"))) == value
}

test "a block at the very end may have no final line break" {
  expect value_of(each("k: |\n  a", "k: |+\n  a")) == "a"
}

test "a block with no text, or with a mistake, doesn't open" {
  expect value_of(each("k: |", "k: |+\n\n  \nl: m")) fails Unreadable.misfit(:no_text)
  mistake = each("k: |0\n  a", "k: | a\n  b", "k: |\n   \n  a", "k: |\n  a\n b", "k: |\n  a\rb")
  expect value_of(mistake) fails Unreadable.invalid(_)
}

test "a line is indented once it has text, and only then" {
  // The value is "a\n\nb\n", and its empty line has one space.
  (start, end, typed, lines) = each(
    (1, 1, "\n", "  a\n\n \n  b"),
    (1, 1, "\n\n c", "  a\n\n   c\n \n  b"),
    (0, 0, "\n", "\n  a\n \n  b"),
    (2, 2, "c", "  a\n  c\n  b"),
    (2, 2, "", "  a\n \n  b"),
    (0, 1, "", "\n \n  b"),
    (1, 3, "", "  ab"),
    (2, 3, "", "  a\n  b"),
    (5, 5, "c\n", "  a\n \n  b\n  c"),
  )
  line_break = each("\n", "\r\n")
  before = first_block("k: |\n  a\n \n  b\n\nl: m".replace("\n", line_break))
  expect file_of(before.edited(splice(start, end, typed)))
    == "k: |\n{lines}\n\nl: m".replace("\n", line_break)
}

test "a block refuses a control character, a first space, and being left without text" {
  before = first_block("k: |\n  a\n   b\n")
  expect before.edited(splice(1, 1, each("\x1b", "\r", "\u{2028}"))) fails Refusal.cannot_hold(1, _)
  expect before.edited(each(splice(0, 0, " \n"), splice(0, 1, ""))) fails Refusal.misfit(
    1,
    :first(' '),
  )
  expect before.edited(splice(0, 4, "")) fails Refusal.misfit(1, :no_text)
}

test "a block can't start with a tab, unless its header has a digit" {
  change = each(splice(0, 0, "\t"), splice(0, 0, "\n\t\n"), splice(0, 1, ""))
  expect first_block("k: |\n  a\n  \tb\n").edited(change) fails Refusal.misfit(1, :first('\t'))
  after = file_of(first_block("k: |2\n  a\n  \tb\n").edited(change))
  expect value_of(after).trim_chars("\n").starts_with("\t")
  expect value_of(after.replace("|2", "|")) fails Unreadable.misfit(:first('\t'))
}

test "the final line breaks have to suit the header" {
  (header, change) = each(
    ("|", splice(1, 1, "\n")),
    ("|", splice(2, 2, "b")),
    ("|-", splice(1, 1, "\n")),
    ("|+", splice(1, 2, "")),
  )
  expect first_block("k: {header}\n  a\n").edited(change) fails Refusal.final_breaks(1, _)
  expect file_of(first_block("k: |+\n  a\n").edited(splice(2, 2, "\n"))) == "k: |+\n  a\n\n"
  expect file_of(first_block("k: |\n  a").edited(splice(1, 1, "\nb"))) == "k: |\n  a\n  b"
}

test "a block is offered a JSON string, where its header stood" {
  (header, rest) =
    each(("|", `\n"` + "\n\n"), ("|-  # c", `"  # c` + "\n\n"), ("|+ # c", `\n\n" # c` + "\n"))
  line_break = each("\n", "\r\n")
  before = first_block("k: &a {header}\n\n  a\"\n \n   b\n\n# d".replace("\n", line_break))
  expect offered_files(before, splice(0, 0, " "))
    == [(`k: &a " \na\"\n\n b` + rest + "# d").replace("\n", line_break)]
}

test "a block in a block becomes one line of it" {
  var before = first_block("k: |\n  l: |+ # c\n    a\n\n     b\n\n  m: n\n")
  before.enter(Opening { style: :yaml_block, at: 3 })
  expect offered_files(before, splice(0, 0, " "))
    == ["k: |\n  l: \" a\\n\\n b\\n\\n\" # c\n  m: n\n"]
}

test "a block's change of style keeps an outer layer's escapes, or else isn't offered" {
  (comment, files): (Str, List<Text>) = each(("é", [`"k: \" \u00e9\\n\" #é\n"`]), (`\u00e9`, []))
  var before = opened(`"k: | #` + comment + `\n  \u00e9\n"`, [:json])
  before.enter(Opening { style: :yaml_block, at: 3 })
  expect offered_files(before, splice(0, 0, " ")) == files
}

// The plain way to write a block: indent the whole text again.
fn written(text: Str) -> Text {
  lines = text.split('\n').map(line => if line.is_empty() { Text() } else { "  {line}" })
  "k: |2+\n{lines.join("\n")}l: m\n"
}

test "edits give the same file as indenting the whole text again" (
  edits: List<(u8, u8, List<u8>)>,
) {
  var current = first_block(written("a\n"))
  for (from, count, picks) in edits {
    text = copy current.text()
    start = from % (text.size + 1)
    end = min(start + count % 4, text.size)
    typed = picks.first_items(4).map(pick => "\n\n a\t#".char_list()[pick % 6])
    wanted = chars.to_text(text[..start] + typed + text[end..])
    change = Splice { span: Span { start, end }, text: typed }
    if wanted.ends_with("\n") and wanted.replace("\n", "") != "" {
      current = current.edited(change)
      expect file_of(current) == written(wanted)
    } else {
      expect current.edited(change) fails _
    }
  }
}
