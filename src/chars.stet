// The editor keeps text as lists of characters, so that no position can be inside one.

pub fn to_text(chars: [Char]) -> Text {
  var text = Text()
  for char in chars { text.push_char(char) }
  text
}

pub fn line_start(text: [Char], at: Size) -> Size {
  if text[..at].find_last_where(char => char == '\n') is some(break_at) { break_at + 1 } else { 0 }
}

// Returns the position of the next line feed, or else the end of the text.
pub fn line_end(text: [Char], at: Size) -> Size {
  if text[at..].find('\n') is some(distance) { at + distance } else { text.size }
}

test "text is unchanged by a trip through characters" (text: Text) {
  expect to_text(text.char_list()) == text
}
