// The editor keeps text as lists of characters, so that no position can be inside one.
import unicode

// `bytes` is these characters in UTF-8, and nothing else.
pub spec fn encodes(bytes: [u8], chars: [Char]) -> Bool {
  is_utf8(bytes) and utf8_chars(bytes) == chars.map(char => Int(u32(char)))
}

// No other bytes encode the same characters.
pub proof fn encoding_is_unique(a: [u8], b: [u8], chars: [Char]) {
  claim if encodes(a, chars) and encodes(b, chars) { a == b } by {
    unicode.utf8_round_trips_text(a)

    // So each is what encoding its own characters gives.
    unicode.utf8_round_trips_text(b)
  }
}

pub fn to_text(chars: [Char]) -> Text {
  claim encodes(result, chars)

  var text = Text()
  for index, char in chars {
    invariant encodes(text, chars[..index])

    text.push_char(char)
  }

  text
}

// Returns the run of characters that a text starts with, which may be empty.
pub inline fn leading(text: [Char], is_in_run: fn(Char) -> Bool) -> [Char] {
  text[..text.find_where(char => not is_in_run(char)) else text.size]
}

pub inline fn without_leading(text: [Char], is_in_run: fn(Char) -> Bool) -> [Char] {
  text[leading(text, is_in_run).size..]
}

// Returns the run of characters that a text ends with, which may be empty.
pub inline fn trailing(text: [Char], is_in_run: fn(Char) -> Bool) -> [Char] {
  text[without_trailing(text, is_in_run).size..]
}

pub inline fn without_trailing(text: [Char], is_in_run: fn(Char) -> Bool) -> [Char] {
  text[..(text.find_last_where(char => not is_in_run(char)) else -1) + 1]
}

pub fn line_start(text: [Char], at: Size) -> Size {
  without_trailing(text[..at], char => char != '\n').size
}

// Returns the position of the next line feed, or else the end of the text.
pub fn line_end(text: [Char], at: Size) -> Size {
  if text[at..].find('\n') is some(distance) { at + distance } else { text.size }
}

pub fn uses_crlf(text: [Char]) -> Bool { text[..line_end(text, 0)].last() == '\r' }

pub fn is_blank(char: Char) -> Bool { char is ' ' | '\t' }

// To YAML and the shell, the rest of Unicode's spaces are text, so `Char.is_space` won't do.
pub fn is_spacing(char: Char) -> Bool { is_blank(char) or char is '\n' | '\r' }

// Returns how far the first line that isn't empty is indented.
pub fn first_indent(text: [Char]) -> Size {
  first = text.find_where(char => not is_spacing(char)) else return 0
  first - line_start(text, first)
}

pub fn trimmed(text: [Char]) -> [Char] {
  without_trailing(without_leading(text, is_spacing), is_spacing)
}

pub fn leading_word(text: [Char]) -> [Char] { leading(text, char => not is_spacing(char)) }

// Returns whether an odd number of backslashes comes just before this position.
pub fn is_escaped(text: [Char], at: Size) -> Bool {
  trailing(text[..at], char => char == '\\').size % 2 == 1
}

test "text is unchanged by a trip through characters" (text: Text) {
  expect to_text(text.char_list()) == text
}

test "a run at either end may be none, some or all of a text" {
  (sample, first, last) = each(("", 0, 0), ("a b", 0, 0), (" a b  ", 1, 2), ("  ", 2, 2))
  text = sample.char_list()
  expect leading(text, is_blank).size == first and trailing(text, is_blank).size == last
  expect leading(text, is_blank) + without_leading(text, is_blank) == text
  expect without_trailing(text, is_blank) + trailing(text, is_blank) == text
}
