fn shown(sample: Str, caret: Size, columns: Columns, height: Size) -> List<Text> {
  text = sample.char_list()
  visible_rows(text, caret, columns, height).map(row => {
    var line = "", at = row.start
    while at < row.end {
      line.add(glyph_at(text, at).shown)
      at = next_stop(text, at)
    }

    line
  })
}

test "lines wrap by their width on the screen" {
  expect shown("abcde\r\nx🐳🐳", 0, 4, 9) == ["abcd", "e↵", "x🐳", "🐳 "]
  expect shown("", 0, 4, 9) == [" "]
}

test "a pane scrolls to keep the caret in the middle, and stays full" {
  expect shown("a\nb\nc\nd\ne", 0, 9, 3) == ["a↵", "b↵", "c↵"]
  expect shown("a\nb\nc\nd\ne", 4, 9, 3) == ["b↵", "c↵", "d↵"]
  expect shown("a\nb\nc\nd\ne", 9, 9, 3) == ["c↵", "d↵", "e "]
}

test "control and invisible characters have stand-ins, and accents stay with their letter" {
  expect shown("\u{301}\x1b[m\te\u{301}\u{202e}", 0, 40, 1) == ["◌\u{301}‹1b›[m→   e\u{301}‹202e› "]
  expect previous_stop("ae\u{301}".char_list(), 3) == 1
  expect previous_stop("a\r\n".char_list(), 3) == 1
}

test "moving by rows keeps the column where it can" {
  text = "abcdef\nx\n🐳🐳".char_list()
  expect column_of(text, 5, 4) == 1
  expect [-1, 1, 2, 3, 9].map(distance => position_below(text, 3, 4, distance, 3))
    == [3, 6, 8, 10, 11]
}

test "rows leave nothing out, and one has the caret" (
  text: List<Char>,
  pick: Size,
  width: u8,
  height: u8,
) {
  caret = pick % (text.size + 1)
  rows = visible_rows(text, caret, 1 + Int(width), 1 + Int(height))
  expect rows.count(row => row.start <= caret < row.end) == 1
  for index in 1..rows.size { expect rows[index - 1].end == rows[index].start }
}
