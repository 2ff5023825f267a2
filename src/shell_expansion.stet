// The expansions in a string, and the separators that keep an edit apart from them.
//
// In double quotes, the shell expands $NAME, ${…}, $(…) and `…`. The editor leaves those as they
// are written, and sees to it that an edit never starts one, lengthens one or cuts into one.
//
// Docker's double quotes follow the same rules, but have only $NAME and ${…}, and a name there may
// be in any script.
import unicode
import ./literal { Literal }
import ./opening { Unreadable }
import ./patch { Splice }
import ./quoting { Style }
import ./shell
import ./shell_dispute
import ./shell_nesting
import ./span { Span }

// Fails if it isn't certain where a string's expansions are.
pub fn check_unambiguous(layer: Literal, source: [Char]) {
  style = layer.opening.style
  if not style.expands() { return }

  if shell_nesting.closing_position(style, source, layer.opening.at) != layer.closing_at {
    fail Unreadable.ends_in_expansion
  }

  // Only an apostrophe can start a dispute.
  if not layer.text.has('\'') { return }
  for span in find_all(layer, source) {
    if shell_dispute.is_disputed(style, source[..layer.closing_at], span) {
      fail Unreadable.disputed_expansion
    }
  }
}

// Whether something is expanded at a place where a character's spelling begins.
pub spec fn starts_expansion(style: Style, source: [Char], at: Int) -> Bool {
  if not (0 <= at < source.size and quoting.is_bare_sign(style, source[at])) { return false }
  source[at] == '`'
    or (source.get(shell.past_continuations(source, at + 1)) is some(next)
      and is_expanded_after_dollar(style, next))
}

// For the shell this is POSIX's rule, with bash's $[…].
pub spec fn is_expanded_after_dollar(style: Style, char: Char) -> Bool {
  char is 'a'..='z' | 'A'..='Z' | '0'..='9' | '_' | '{'
    or char is '@' | '*' | '#' | '?' | '-' | '$' | '!'
    or (style is :shell_double and char is '(' | '[')
    or (style is :docker_double and (unicode.is_letter(char) or unicode.is_digit(char)))
}

pub spec fn covers(spans: [Span], at: Int) -> Bool {
  any span in spans { span.start <= at < span.end }
}

// Returns where the source has each of a string's expansions, in order. The string has to close all
// that it opens.
pub fn find_all(layer: Literal, source: [Char]) -> List<Span> {
  claim every expansion in result {
    starts_expansion(layer.opening.style, source, expansion.start)
  }

  // None is missed, though one may be part of another, as in ${A:-$B}.
  claim if layer.is_in_order() {
    every span in layer.spans {
      if starts_expansion(layer.opening.style, source, span.start) { covers(result, span.start) }
    }
  }

  style = layer.opening.style
  var found = List<Span>()
  if not style.expands() { return found }

  for index, span in layer.spans {
    invariant if layer.is_in_order() and found.last() is some(previous) {
      index > 0 and previous.start <= layer.spans[index - 1].start
    }

    // Each expansion that starts before this character has been found.
    invariant if layer.is_in_order() {
      every done in layer.spans[..index] {
        if starts_expansion(style, source, done.start) { covers(found, done.start) }
      }
    }

    if found.last() is some(previous) and span.start < previous.end { continue }
    if expansion_end(style, source, span.start) is some(end) {
      found.push(shell_dispute.widest_reading(style, source[..layer.closing_at], Span {
        start: span.start,
        end,
      }))
    }
  }

  found
}

fn expansion_end(style: Style, source: [Char], start: Size) -> Size? {
  require style.expands()
  claim (result is not none) == starts_expansion(style, source, start)
  claim if result is some(end) { start < end }

  if source[start] == '`' and style == :shell_double { return nested_end(style, source, start) }
  if source[start] != '$' { return none }

  var last = shell.skip_continuations(source, start + 1)
  first = source[last]
  if not shell.expands_after_dollar(style, first) { return none }
  if shell.is_bracket(style, first) { return nested_end(style, source, last) }
  while shell.lengthens_name(style, first, source[shell.skip_continuations(source, last + 1)]) {
    last = shell.skip_continuations(source, last + 1)
  }

  last + 1
}

fn nested_end(style: Style, source: [Char], opener_at: Size) -> Size {
  closer_at = shell_nesting.closing_position(style, source, opener_at, is_in_double_quotes: true)
    else panic("an open string closes all that it opens")

  closer_at + 1
}

// Returns the expansion that has characters on both sides of this position.
pub fn around(found: [Span], at: Size) -> Span? {
  next = try found.get(found.partition_point(span => span.end <= at))
  if next.start < at { next } else { none }
}

// The two things that an edit may add just before itself: a backslash for a lone \ or $ that it
// would give a meaning, and "" ahead of what could lengthen a name.
pub spec fn is_separator(
  layer: Literal,
  source: [Char],
  start: Int,
  spelled: Splice,
  added: Splice,
) -> Bool {
  style = layer.opening.style
  if not (style.expands() and 1 <= start <= layer.spans.size) { return false }

  before = layer.spans[start - 1]
  adjacent = spelled.text.first() else source.get(spelled.span.end) else '"'
  next = spelled.text.first()
    else source.get(shell.past_continuations(source, spelled.span.end))
    else '"'
  is_escapable = adjacent is '"' | '\\' | '\n' or quoting.is_bare_sign(style, adjacent)
  gains_meaning = (is_lone(source, before, '\\') and is_escapable)
    or (is_lone(source, before, '$') and is_expanded_after_dollar(style, next))

  added.span.start == added.span.end
    and ((added.text == ['\\'] and added.span.start == before.start and gains_meaning)
      or (added.text == ['"', '"']
        and added.span.start == before.end
        and could_be_in_name(style, next)))
}

// This repeats `shell.is_name_char` on purpose, so that a slip there can't change the claims too.
spec fn could_be_in_name(style: Style, char: Char) -> Bool {
  char is 'a'..='z' | 'A'..='Z' | '0'..='9' | '_'
    or (style is :docker_double and (unicode.is_letter(char) or unicode.is_digit(char)))
}

pub spec fn is_lone(source: [Char], span: Span, char: Char) -> Bool {
  span.end == span.start + 1 and source.get(span.start) == char
}

// Returns what has to be inserted so that the character before an edit doesn't combine with its new
// neighbor. `start` is where the edit begins in the text, and `spelled` is the edit to the source.
pub fn separator(
  layer: Literal,
  source: [Char],
  found: [Span],
  start: Size,
  spelled: Splice,
) -> Splice? {
  claim if result is some(added) { is_separator(layer, source, start, spelled, added) }

  style = layer.opening.style
  if not style.expands() or start == 0 { return none }

  before = layer.spans[start - 1]
  if shell.skip_continuations(source, before.end) != spelled.span.start { return none }

  adjacent = spelled.text.first() else source[spelled.span.end]
  next = spelled.text.first() else source[shell.skip_continuations(source, spelled.span.end)]
  if around(found, before.start) is some(expansion) {
    first = source[shell.skip_continuations(source, expansion.start + 1)]

    // Writing ${NAME} would end the name too, but would change the decoded text.
    return if source[expansion.start] == '$' and shell.lengthens_name(style, first, next) {
      patch.insertion(before.end, ['"', '"'])
    } else {
      none
    }
  }

  combines = match source[before.start..before.end] {
    ['\\'] => style.is_special(adjacent) or adjacent == '\n'
    ['$'] => shell.expands_after_dollar(style, next)
    else => false
  }

  if combines { patch.insertion(before.start, ['\\']) } else { none }
}
