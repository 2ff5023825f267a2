// Wraps a text into the rows of a pane. A *glyph* is what's drawn, and stepped over, as one: a
// character with its accents, or CR LF. The end of the text is a blank glyph, to hold the caret.
import unicode
import ./chars
import ./span { Span }

pub type Columns = Size where it >= 1

// A stand-in is drawn for a character that couldn't be seen, or that would command the terminal.
pub data Glyph { shown: Text, is_stand_in: Bool }

fn is_visible(char: Char) -> Bool {
  char is ' '..='~' or (unicode.is_printable(char) and not unicode.is_default_ignorable(char))
}

fn is_mark(char: Char) -> Bool {
  char > '~' and unicode.char_width(char) == 0 and is_visible(char)
}

// Returns where the glyph after the one at `at` starts.
pub fn next_stop(text: [Char], at: Size) -> Size {
  claim result > at and (at >= text.size or result <= text.size)

  if at >= text.size { return at + 1 }
  if text[at..] is ['\r', '\n', ..] { return at + 2 }

  var end = at + 1
  while end < text.size and is_mark(text[end]) and is_visible(text[at]) { end += 1 }
  end
}

pub fn previous_stop(text: [Char], at: Size) -> Size {
  require 1 <= at <= text.size
  claim result < at

  if text[..at] is [.., '\r', '\n'] { return at - 2 }

  var start = at - 1
  while start > 0 and is_mark(text[start]) and is_visible(text[start - 1]) { start -= 1 }
  start
}

pub fn glyph_at(text: [Char], at: Size) -> Glyph {
  if at == text.size { return Glyph { shown: " ", is_stand_in: false } }
  if not is_visible(text[at]) {
    return Glyph { shown: stand_in(text[at..]), is_stand_in: true }
  }

  base = if is_mark(text[at]) { "◌" } else { "" }
  Glyph { shown: base + chars.to_text(text[at..next_stop(text, at)]), is_stand_in: false }
}

fn stand_in(rest: [Char]) -> Text {
  match rest {
    ['\n', ..] | ['\r', '\n', ..] => "↵"
    ['\t', ..] => "→   "
    else => "‹{Int(rest[0]).hex(2)}›"
  }
}

pub fn width_at(text: [Char], at: Size) -> Int {
  if at == text.size or text[at] is ' '..='~' { return 1 }
  if is_visible(text[at]) {
    max(unicode.char_width(text[at]), 1)
  } else {
    stand_in(text[at..]).char_count()
  }
}

// Returns the rows of the line that has this position.
fn line_rows(text: [Char], position: Size, columns: Columns) -> List<Span> {
  last = chars.line_end(text, position)
  var rows = List<Span>(), start = chars.line_start(text, position), at = start, used = 0
  while at <= last {
    width = width_at(text, at)
    if used > 0 and used + width > columns {
      rows.push(Span { start, end: at })
      (start, used) = (at, 0)
    }

    used += width
    at = next_stop(text, at)
  }

  rows.push(Span { start, end: at })
  rows
}

// Returns the caret's row with `reach` rows on each side, or as many as there are, and its index.
fn rows_around(text: [Char], caret: Size, columns: Columns, reach: Size) -> (List<Span>, Size) {
  var rows = line_rows(text, caret, columns), index = rows.partition_point(row => row.end <= caret)
  while index < reach and rows[0].start > 0 {
    above = line_rows(text, rows[0].start - 1, columns)
    index += above.size
    rows = above + rows
  }

  while rows.size <= index + reach and rows[rows.size - 1].end <= text.size {
    rows.append(line_rows(text, rows[rows.size - 1].end, columns))
  }

  first = max(index - reach, 0)
  (copy rows[first..min(index + reach + 1, rows.size)], index - first)
}

// Returns the rows for a pane of this height, with the caret's as near the middle as it can be.
pub fn visible_rows(text: [Char], caret: Size, columns: Columns, height: Size) -> List<Span> {
  (rows, index) = rows_around(text, caret, columns, height)
  first = max(min(index - height / 2, rows.size - height), 0)
  copy rows[first..].first_items(height)
}

pub fn column_of(text: [Char], caret: Size, columns: Columns) -> Int {
  (rows, index) = rows_around(text, caret, columns, 0)
  var at = rows[index].start, column = 0
  while at < caret {
    column += width_at(text, at)
    at = next_stop(text, at)
  }

  column
}

// Returns the position nearest to `column` in the row that's `distance` below the caret's.
pub fn position_below(
  text: [Char],
  caret: Size,
  columns: Columns,
  distance: Int,
  column: Int,
) -> Size {
  (rows, index) = rows_around(text, caret, columns, distance.abs())
  row = rows[(index + distance).clamp(0, rows.size - 1)]
  var at = row.start, used = width_at(text, at)
  while used <= column and next_stop(text, at) < row.end {
    at = next_stop(text, at)
    used += width_at(text, at)
  }

  at
}
