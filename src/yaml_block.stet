// YAML's | blocks: which lines are a block's value, and which texts it can hold.
import ./chars
import ./opening { Opening, Unreadable }
import ./span { Span }
import ./yaml { Misfit }

// What the header does with the final line breaks: | keeps one, |- none and |+ all.
pub type Chomping = clip | strip | keep

// `comment` is the rest of the header's line, with its blanks. `lines` spells the value, and ends
// with the last line break that's part of it.
pub data Block {
  chomping: Chomping,
  has_digit: Bool,
  indent: Size,
  uses_crlf: Bool,
  comment: Span,
  lines: Span,
}

pub spec fn Block.is_at(self, source: [Char], at: Int) -> Bool {
  source.get(at) == '|'
    and at < @comment.start <= @comment.end < @lines.start < @lines.end <= source.size
}

pub fn read(source: [Char], opening: Opening) -> Block {
  claim if succeeds { result.is_at(source, opening.at) }

  (chomping, digit, comment) = read_header(source, opening.at)
  if opening.place.is_tagged_string == false { fail Unreadable.misfit(:not_a_string) }

  parent = opening.place.parent_indent
  start = chars.line_end(source, opening.at) + 1
  var at = start, indent: Size? = digit.map(extra => parent + extra), widest_empty: Size = 0
  var end: Size? = none
  while at < source.size {
    line = Span { start: past_tabs(source, at, opening), end: text_end(source, at) }
    first = line.start + chars.leading(source[line.start..line.end], char => char == ' ').size
    spaces = first - line.start
    next = chars.line_end(source, at) + 1
    if first == line.end and spaces <= (indent else spaces) {
      widest_empty = max(widest_empty, spaces)
      if chomping == :keep and end is not none and next <= source.size { end = next }
    } else if spaces >= (indent else max(parent + 1, widest_empty)) {
      if indent is none and source[first] == '\t' { fail Unreadable.misfit(:first('\t')) }
      opening.check_readable(source, line)
      indent = indent else spaces
      end = if chomping == :strip { line.end } else { min(next, source.size) }
    } else {
      // Only a comment may be further in than the block's key, and not as far as its text.
      is_mistake = source[first] == '\t' or (spaces > parent and source[first] != '#')
      if is_mistake { fail Unreadable.invalid(first) }
      break
    }

    at = next
  }

  (some(found_indent), some(found_end)) = (indent, end) else fail Unreadable.misfit(:no_text)
  lines = Span { start, end: found_end }
  Block {
    chomping,
    has_digit: digit is not none,
    indent: found_indent,
    uses_crlf: chars.uses_crlf(source),
    comment,
    lines,
  }
}

fn read_header(source: [Char], start: Size) -> (Chomping, Size?, Span) {
  claim if succeeds {
    source.get(start) == '|'
      and start < result.2.start <= result.2.end <= chars.line_end(source, start)
  }

  if source.get(start) != '|' { fail Unreadable.invalid(start) }

  end = text_end(source, start)
  var chomping = Chomping.clip, digit: Size? = none, at = start + 1
  while at < end and not chars.is_blank(source[at]) {
    match source[at] {
      '-' if chomping == :clip => chomping = :strip
      '+' if chomping == :clip => chomping = :keep
      '1'..='9' if digit is none => digit = Int(source[at]) - Int('0')
      else => fail Unreadable.invalid(at)
    }

    at += 1
  }

  next = at + chars.leading(source[at..end], chars.is_blank).size
  if next < end and source[next] != '#' { fail Unreadable.invalid(next) }

  (chomping, digit, Span { start: at, end })
}

// Returns where the line ends, before its LF or CR LF.
fn text_end(source: [Char], at: Size) -> Size {
  end = chars.line_end(source, at)
  if end < source.size and source[at..end].last() == '\r' { end - 1 } else { end }
}

// After <<-, the shell takes the tabs off the start of each line before YAML sees it.
fn past_tabs(source: [Char], line_start: Size, opening: Opening) -> Size {
  if not opening.enclosures.any(around => around is :here_document(_, true)) { return line_start }
  line_start + chars.leading(source[line_start..], char => char == '\t').size
}

// The stretch is blank, and has as many spaces as the block's indentation, or else all that are
// there.
pub spec fn is_indentation(source: [Char], start: Int, end: Int, indent: Int) -> Bool {
  0 <= start <= end <= source.size
    and (every at in start..end {
      source[at] == '\t' or (source[at] == ' ' and at >= end - indent)
    })
    and (source.get(end) != ' '
      or (start <= end - indent and every at in end - indent..end { source[at] == ' ' }))
}

// Returns where a line's part of the value starts.
pub fn Block.past_indentation(self, source: [Char], line_start: Size, opening: Opening) -> Size {
  claim is_indentation(source, line_start, result, @indent)

  start = past_tabs(source, line_start, opening)
  start + chars.leading(source[start..].first_items(@indent), char => char == ' ').size
}

// Returns why this text can't be the block's value, whatever its final line breaks. Without a
// digit, YAML takes a first space for indentation, and libyaml rejects a first tab.
pub fn Block.misfit(self, text: [Char]) -> Misfit? {
  first = text.first_where(char => char != '\n') else return :no_text
  if chars.is_blank(first) and not @has_digit { :first(first) } else { none }
}

// A block at the very end of a file may have no line break to keep. Readers disagree about that, so
// it's allowed only if it was already so.
pub fn Block.suits_final_breaks(self, before: [Char], after: [Char]) -> Bool {
  match after {
    [.., '\n', '\n'] => @chomping == :keep
    [.., '\n'] => @chomping != :strip
    else => before.last() != '\n'
  }
}
