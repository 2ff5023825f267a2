// What the editor does where sh and bash pair quotes differently, as they do in "${A:-it's}".
//
// Between a script's strings, a `Pairing` says which of the later ones may still open. Within one
// string, `widest_reading` settles where an expansion ends if it can, and `is_disputed` says if it
// couldn't, in which case the string doesn't open.
import ./quoting { Style }
import ./shell
import ./shell_nesting { Dialect }
import ./span { Span }

fn end_for(dialect: Dialect, style: Style, source: [Char], opener_at: Size) -> Size? {
  shell_nesting.closing_position(style, source, opener_at, dialect).map(at => at + 1)
}

// Whether sh and bash have paired a script's quotes alike so far. In a dispute, the editor follows
// the one that was the first to end a string. `until` is where the other ends it, if it ever does.
pub type Pairing = agreed | disputed(followed: Dialect, until: Size?)

// Returns the end of the double quotes, or an expansion's brackets, that open at this position.
pub fn Pairing.end_of(edit self, source: [Char], opener_at: Size) -> Size? {
  if self is :disputed(followed, _) { return end_for(followed, :shell_double, source, opener_at) }

  for_sh = end_for(:sh, :shell_double, source, opener_at)
  if not source[opener_at..for_sh else source.size].has('\'') { return for_sh }

  for_bash = end_for(:bash, :shell_double, source, opener_at)
  if for_bash == for_sh { return for_sh }

  is_sh_first = (for_sh else Size.largest()) < (for_bash else Size.largest())
  self = if is_sh_first { :disputed(:sh, for_bash) } else { :disputed(:bash, for_sh) }
  if is_sh_first { for_sh } else { for_bash }
}

// A dispute is over if both shells are outside all quotes at the same place.
pub fn Pairing.note_unquoted(edit self, at: Size) {
  if self is :disputed(_, until) and until == at { self = :agreed }
}

// A shell that never ends a string can't run the script, unless an edit ends it. What's typed in
// double quotes is escaped for that shell too.
pub fn Pairing.lets_open(self, style: Style) -> Bool {
  match self {
    :agreed => true
    :disputed(_, until) => until is none and style == :shell_double
  }
}

// bash may end an expansion later than sh, as in ${A:-'{}'}. The text between counts as part of it,
// unless sh could start another expansion there.
pub fn widest_reading(style: Style, source: [Char], span: Span) -> Span {
  claim result.start == span.start and result.end >= span.end

  end = max(as_bash_reads(style, source, span).end, span.end)
  if source[span.end..end].any(char => char is '$' | '`') { span } else { Span { ..span, end } }
}

// Returns whether bash would end an expansion somewhere other than where this span does.
pub fn is_disputed(style: Style, source: [Char], span: Span) -> Bool {
  as_bash_reads(style, source, span) != span
}

// Reads an expansion again as bash does. The span stays as it is if bash doesn't end it in
// `source`, which stops at the string's closing quote.
fn as_bash_reads(style: Style, source: [Char], span: Span) -> Span {
  if source[span.start] != '$' or not source[span.start..span.end].has('\'') { return span }

  opener_at = shell.skip_continuations(source, span.start + 1)
  Span { ..span, end: end_for(:bash, style, source, opener_at) else span.end }
}
