// A string that has been found in a text, and how it opens or why it can't.
import ./chars
import ./enclosure { Enclosure }
import ./quoting { Style }
import ./span { Span }
import ./yaml { Place }
import ./yaml_structure { Role }

pub type Obstacle =
  | dollar_quotes  // bash's $'…'
  // It's in backticks or an unquoted here-document, which the shell unescapes before the string is
  // read. No style allows for that.
  | in_expanded_text
  | triple_quotes
  | disputed_quotes  // sh and bash wouldn't both find it.
  | backtick_escape  // No style has a Dockerfile's other escape character.

pub type Reading = opens_as(Style) | blocked(Obstacle)

// `span` includes the quotes. A string has a `role` only if its quotes are YAML's, in text where a
// plain value would open.
pub data Found {
  span: Span,
  reading: Reading,
  enclosures: List<Enclosure> = [],
  place: Place = Place {},
  role: Role? = none,
}

// A string that's never closed has no `end`, and is taken to end with its line.
pub fn Found.quoted(text: [Char], start: Size, end: Size?, reading: Reading) -> Found {
  Found { span: Span { start, end: end else chars.line_end(text, start) }, reading }
}

// Stands for the character at the caret, where an obstacle hides where the strings are.
pub fn Found.blocked_at(caret: Size, obstacle: Obstacle) -> Found {
  Found { span: Span.of_one(caret), reading: :blocked(obstacle) }
}

pub fn Found.moved(self, distance: Size) -> Found {
  Found { ..self, span: Span { start: @span.start + distance, end: @span.end + distance } }
}

pub fn Found.inside(self, around: [Enclosure]) -> Found { Found { ..self, enclosures: around } }

// A caret on either quote counts as in the string, as does one just after a value that has none.
pub spec fn Found.is_at(self, caret: Int) -> Bool {
  @span.start <= caret
    and (caret < @span.end
      or (caret == @span.end and @reading is :opens_as(:yaml_plain | :yaml_block)))
}
