// The shell's here-documents, in whose lines a quote is just a character.
import ./chars
import ./enclosure { Enclosure }
import ./literal { Span }

// `body` includes the line that ends it. Unless the delimiter is quoted, the shell expands the body
// and takes a layer of backslashes off it.
pub data HereDocument { body: Span, is_expanded: Bool, enclosure: Enclosure }

// Returns the here-document that a << at this position opens. Its body starts on the next line, or
// at `earliest` if that's later. A << that no line ever ends is taken for a shift, as in $((1<<n)).
pub fn opened_at(text: [Char], at: Size, earliest: Size = 0) -> HereDocument? {
  claim if result is some(found) { at < found.body.start <= found.body.end <= text.size }

  if text[at..] is not ['<', '<', ..] or text[..at].last() == '<' { return none }

  strips_tabs = text.get(at + 2) == '-'
  word = first_word(text[if strips_tabs { at + 3 } else { at + 2 }..])
  delimiter = word.filter(char => char is not '"' | '\'' | '\\')
  if delimiter.is_empty() { return none }

  start = max(command_end(text, at) + 1, earliest)
  var line_start = start
  while line_start < text.size {
    line_end = chars.line_end(text, line_start)

    // A script in a YAML file has all of its lines indented.
    if chars.trimmed(text[line_start..line_end]) == delimiter {
      return HereDocument {
        body: Span { start, end: min(line_end + 1, text.size) },
        is_expanded: delimiter.size == word.size,
        enclosure: :here_document(delimiter, strips_tabs),
      }
    }

    line_start = line_end + 1
  }

  none
}

fn first_word(text: [Char]) -> [Char] {
  rest = text[text.find_where(char => not chars.is_blank(char)) else text.size..]
  rest[..rest.find_where(ends_word) else rest.size]
}

fn ends_word(char: Char) -> Bool {
  char.is_space() or char is ';' | '&' | '|' | '<' | '>' | '(' | ')'
}

// Returns the end of the line, or of the last line that continues it.
fn command_end(text: [Char], at: Size) -> Size {
  var end = chars.line_end(text, at)
  while end < text.size and chars.is_escaped(text, end) { end = chars.line_end(text, end + 1) }
  end
}
