// YAML's punctuation, and where a value ends.
import ./chars
import ./closing

// What decides how a value without quotes is read, apart from its own text.
pub data Place {
  is_in_brackets: Bool = false,
  starts_line: Bool = false,
  parent_indent: Size = 0,         // the column of a block's key or dash
  is_tagged_string: Bool? = none,  // none unless it has one of YAML's own tags, such as !!str
}

// Why a text can't be such a value.
pub type Misfit = no_text | not_a_string | first(Char) | last(Char) | within(List<Char>)

pub fn is_break(text: [Char], at: Size) -> Bool { at >= text.size or chars.is_spacing(text[at]) }

pub fn is_punctuation(char: Char) -> Bool { char is '[' | ']' | '{' | '}' | ',' }

pub fn starts_document(text: [Char], at: Size) -> Bool {
  text[at..] is ['-', '-', '-', ..] | ['.', '.', '.', ..]
    and is_break(text, at + 3)
    and (text[..at].last() else '\n') is '\n' | '\u{feff}'
}

// Returns the end of the string that the quote at `start` opens, or none if it's never closed.
pub fn quoted_end(text: [Char], start: Size) -> Size? {
  if text[start] == '"' { return closing.string_end(text, start, :backslash) }
  closing.string_end(text, start, :doubling)
}

// Returns where a plain value ends, with any blanks after it. It goes on in lines that are further
// in than `indent`, the column of its key or dash. If it has neither, or is between brackets, any
// line will do.
pub fn plain_end(text: [Char], start: Size, indent: Size?, is_in_brackets: Bool) -> Size {
  var at = start + 1
  while at < text.size {
    match text[at] {
      ':' if is_break(text, at + 1) => return at
      '#' if chars.is_spacing(text[at - 1]) => return at
      '\n' => at = continuation(text, at, if is_in_brackets { none } else { indent }) else return at
      char if is_in_brackets and is_punctuation(char) => return at
      else => at += 1
    }
  }

  text.size
}

// Returns the first character after a line's end that isn't a space, if it's further in than
// `indent` and in the same document.
pub fn continuation(text: [Char], line_end: Size, indent: Size?) -> Size? {
  next = line_end + chars.leading(text[line_end..], chars.is_spacing).size
  if next == text.size { return none }

  column = next - chars.line_start(text, next)
  is_further_in = if indent is some(parent) { column > parent } else { true }
  if is_further_in and not starts_document(text, next) { next } else { none }
}
