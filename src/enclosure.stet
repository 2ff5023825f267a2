// The unquoted text that a string may stand in, such as a YAML block or a comment.
//
// Its reader sees the string before the shell does, and pays no regard to the quotes. It has no
// escapes either, so the editor leaves whatever it would act on as it is, and adds no more.
import ./chars
import ./dockerfile
import ./quoting
import ./shell
import ./span { Span }

pub type Enclosure =
  | comment
  | block_comment
  | docker_instruction(has_own_quotes: Bool)
  | here_document(delimiter: List<Char>, strips_tabs: Bool)
  | yaml_plain(is_in_brackets: Bool)
  | yaml_literal_block(indent: Size)
  | yaml_folded_block

// Returns the text that decides how a string is read. In a here-document that's its whole lines,
// since a value without quotes could become the delimiter.
pub fn Enclosure.context(self, source: [Char], string: Span) -> [Char] {
  if self is not :here_document(_, _) { return source[string.start..string.end] }

  // It starts at the line break before them, as a here-document is never on the first line.
  source[chars.line_start(source, string.start) - 1..chars.line_end(source, string.end - 1)]
}

// Returns each stretch of a string that the enclosure's reader wouldn't pass on as it is.
// Stretches may overlap.
pub fn Enclosure.reserved(self, string: [Char]) -> List<List<Char>> {
  var found = List<List<Char>>()
  for at in 0..string.size {
    stretch = if string[at] == '\n' {
      @reserved_at_break(string, at)
    } else {
      @reserved_at(string, at)
    }

    if not stretch.is_empty() { found.push(copy stretch) }
  }

  found
}

fn Enclosure.reserved_at(self, string: [Char], at: Size) -> [Char] {
  size = match (self, string[at..]) {
    (:block_comment, ['*', '/', ..]) => 2
    // From here on, the style misreads the string, so all the rest has to stay as it is.
    (:docker_instruction(_), ['$' | '\\', ..]) if is_split_by_join(string, at) => string.size - at
    (:block_comment | :docker_instruction(_) | :here_document(_, _), _) => 0
    (:yaml_plain(_), [':', ' ' | '\r' | '\n', ..] | [' ', '#', ..]) => 2
    // PyYAML takes no tab in a plain value, and no ? between brackets.
    (:yaml_plain(_), ['\t', ..]) => 1
    (:yaml_plain(true), [',' | '[' | ']' | '{' | '}' | '?', ..]) => 1
    (_, ['\r', '\n', ..]) => 2
    else => if quoting.is_control(string[at]) and string[at] != '\t' { 1 } else { 0 }
  }

  string[at..at + size]
}

// Double quotes skip only a bare backslash and LF, but Docker also joins lines over blanks, CR and
// comments. Returns whether such a join is inside the escape or expansion that starts at `at`.
fn is_split_by_join(string: [Char], at: Size) -> Bool {
  if string[0] != '"' { return false }
  if string[at] == '\\' {
    return dockerfile.past_join(string, at + 1) is not none and not chars.is_escaped(string, at)
  }

  var next = at + 1, has_name = false, is_joined = false
  while next < string.size {
    if dockerfile.past_join(string, next) is some(end) {
      (next, is_joined) = (end, is_joined or end > next + 2)
      continue
    }

    is_name = shell.is_name_char(:docker_double, string[next])
    if is_joined or not is_name {
      goes_on =
        is_name or (not has_name and shell.expands_after_dollar(:shell_double, string[next]))
      return is_joined and goes_on and not chars.is_escaped(string, at)
    }

    (next, has_name) = (next + 1, true)
  }

  false
}

// A line break is taken together with as much of its two lines as decides how it's read.
fn Enclosure.reserved_at_break(self, string: [Char], at: Size) -> [Char] {
  line = string[chars.line_start(string, at)..at]
  line_end = at - chars.trailing(line, chars.is_spacing).size
  next_line = string[at + 1..chars.line_end(string, at + 1)]
  margin = chars.leading(next_line, chars.is_spacing)

  // Folding treats an empty line differently, so that counts with its own break.
  folded_end = min(at + 1 + margin.size + (if margin == next_line { 1 } else { 0 }), string.size)
  match self {
    :comment => string[at..at + 1]
    :block_comment => []
    :docker_instruction(_) => {
      start = chars.without_trailing(string[..line_end], char => char == '\\').size
      dropped = if dockerfile.is_dropped(next_line) { next_line.size + 1 } else { 0 }
      string[start..min(at + 1 + dropped, string.size)]
    }
    :here_document(delimiter, strips_tabs) => if chars.trimmed(next_line) == delimiter {
      next_line
    } else if strips_tabs {
      string[at..at + 1 + chars.without_trailing(margin, char => char != '\t').size]
    } else {
      []
    }
    :yaml_plain(_) => string[line_end..if next_line is ['#', ..] { at + 2 } else { folded_end }]
    :yaml_literal_block(indent) => string[at..at + 1 + min(indent, next_line.size)]
    :yaml_folded_block => string[at..folded_end]
  }
}
