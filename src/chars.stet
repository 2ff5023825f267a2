// The editor keeps text as lists of characters, so that no position can be inside one.
import unicode

// `bytes` is these characters in UTF-8, and nothing else.
pub spec fn encodes(bytes: [u8], chars: [Char]) -> Bool {
  is_utf8(bytes) and utf8_chars(bytes) == chars.map(char => Int(u32(char)))
}

// No other bytes encode the same characters.
pub proof fn encoding_is_unique(a: [u8], b: [u8], chars: [Char]) {
  claim if encodes(a, chars) and encodes(b, chars) { a == b } by {
    unicode.utf8_round_trips_text(a)

    // So each is what encoding its own characters gives.
    unicode.utf8_round_trips_text(b)
  }
}

pub fn to_text(chars: [Char]) -> Text {
  claim encodes(result, chars)

  var text = Text()
  for index, char in chars {
    invariant encodes(text, chars[..index])

    text.push_char(char)
  }

  text
}

pub fn line_start(text: [Char], at: Size) -> Size {
  if text[..at].find_last_where(char => char == '\n') is some(break_at) { break_at + 1 } else { 0 }
}

// Returns the position of the next line feed, or else the end of the text.
pub fn line_end(text: [Char], at: Size) -> Size {
  if text[at..].find('\n') is some(distance) { at + distance } else { text.size }
}

pub fn uses_crlf(text: [Char]) -> Bool { text[..line_end(text, 0)].last() == '\r' }

pub fn is_blank(char: Char) -> Bool { char is ' ' | '\t' }

// To YAML and the shell, the rest of Unicode's spaces are text, so `Char.is_space` won't do.
pub fn is_spacing(char: Char) -> Bool { is_blank(char) or char is '\n' | '\r' }

// Returns how far the first line that isn't empty is indented.
pub fn first_indent(text: [Char]) -> Size {
  first = text.find_where(char => not is_spacing(char)) else return 0
  first - line_start(text, first)
}

pub fn trimmed(text: [Char]) -> [Char] {
  rest = text[text.find_where(char => not is_spacing(char)) else text.size..]
  rest[..(rest.find_last_where(char => not is_spacing(char)) else -1) + 1]
}

// Returns whether an odd number of backslashes comes just before this position.
pub fn is_escaped(text: [Char], at: Size) -> Bool {
  run_start = (text[..at].find_last_where(char => char != '\\') else -1) + 1
  (at - run_start) % 2 == 1
}

test "text is unchanged by a trip through characters" (text: Text) {
  expect to_text(text.char_list()) == text
}
