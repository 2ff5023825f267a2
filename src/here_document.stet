// The shell's here-documents, in whose lines a quote is just a character.
import ./chars
import ./span { Span }

// `body` includes the line that ends it. Unless the delimiter is quoted, the shell expands the body
// and takes a layer of backslashes off it.
pub data HereDocument { body: Span, is_expanded: Bool, delimiter: List<Char>, strips_tabs: Bool }

// Returns the here-document that a << at this position opens. Its body starts on the next line, or
// at `earliest` if that's later. A << that no line ever ends is taken for a shift, as in $((1<<n)).
pub fn opened_at(text: [Char], at: Size, earliest: Size = 0) -> HereDocument? {
  claim if result is some(found) { at < found.body.start <= found.body.end <= text.size }

  if text[at..] is not ['<', '<', ..] or text[..at].last() == '<' { return none }

  strips_tabs = text.get(at + 2) == '-'
  word = first_word(text[if strips_tabs { at + 3 } else { at + 2 }..])
  delimiter = word.filter(char => char is not '"' | '\'' | '\\')
  if delimiter.is_empty() { return none }

  start = max(command_end(text, at) + 1, earliest)
  end = try body_end(text, start, delimiter, strips_tabs)
  HereDocument {
    body: Span { start, end },
    is_expanded: delimiter.size == word.size,
    delimiter,
    strips_tabs,
  }
}

// A script in a YAML file has all of its lines indented, so the delimiter may be as far in as the
// first line. If none is, the first line is no guide, and any indentation will do.
fn body_end(text: [Char], start: Size, delimiter: [Char], strips_tabs: Bool) -> Size? {
  claim if result is some(end) { start <= end <= text.size }

  indent = chars.first_indent(text)
  var line_start = start, indented_end: Size? = none
  while line_start < text.size {
    line_end = chars.line_end(text, line_start)
    line = text[line_start..line_end]
    if chars.trimmed(line) == delimiter {
      end = min(line_end + 1, text.size)
      margin = chars.leading(line, chars.is_spacing)
      is_flush = margin[min(indent, margin.size)..].all(char => strips_tabs and char == '\t')
      if is_flush and line[margin.size + delimiter.size..] is [] | ['\r'] { return end }
      indented_end = indented_end else end
    }

    line_start = line_end + 1
  }

  indented_end
}

fn first_word(text: [Char]) -> [Char] {
  chars.leading(chars.without_leading(text, chars.is_blank), char => not ends_word(char))
}

fn ends_word(char: Char) -> Bool {
  chars.is_spacing(char) or char is ';' | '&' | '|' | '<' | '>' | '(' | ')'
}

// Returns the end of the line, or of the last line that continues it.
fn command_end(text: [Char], at: Size) -> Size {
  var end = chars.line_end(text, at)
  while end < text.size and chars.is_escaped(text, end) { end = chars.line_end(text, end + 1) }
  end
}
