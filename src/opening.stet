// Where a string starts and how it's to be read, and why it may not be readable.
import ./enclosure { Enclosure }
import ./quoting { Style }
import ./span { Span }
import ./yaml { Misfit, Place }
import ./yaml_plain

// Where a string's opening quote is, how to read what follows it, and what unquoted text it's in.
// A plain value has no quotes, and is `at` its first character. A block is at its |.
pub data Opening {
  style: Style,
  at: Size,
  enclosures: List<Enclosure> = [],
  place: Place = Place {},
}

pub type Unreadable =
  | unclosed
  | invalid(at: Size)
  | ends_in_expansion   // It goes on past the quote where it seems to end, as "$(cat "a")" does.
  | disputed_expansion  // sh and bash would end one of its expansions in different places.
  | misfit(Misfit)

// Where the string goes on after its opening quote, if it has one.
pub fn Opening.inside_at(self) -> Int {
  if @style == :yaml_plain { @at } else { @at + 1 }
}

pub fn Opening.can_take(self, char: Char) -> Bool {
  @style.can_hold(char) and not (@style == :yaml_plain and yaml_plain.is_unportable(char, @place))
}

pub fn Opening.may_become(self, style: Style) -> Bool {
  quoting.may_become(@style, style, @enclosures.has(:docker_instruction(true)))
}

// A value without quotes has no escapes, so its style has to hold each character of its source.
pub fn Opening.check_readable(self, source: [Char], span: Span) {
  if source[span.start..span.end].find_where(char => not @style.can_hold(char)) is some(index) {
    fail Unreadable.invalid(span.start + index)
  }
}
