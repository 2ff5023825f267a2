// The parts of the shell's quoting that depend on a character's neighbors.
//
// In double quotes, the shell expands $NAME, ${…}, $(…) and `…`. The editor leaves those as they
// are written, and sees to it that an edit never starts one, lengthens one or cuts into one.
//
// Docker's double quotes follow the same rules, but have only $NAME and ${…}, and a name there may
// be in any script.
import unicode
import ./chars
import ./here_document
import ./literal { Literal }
import ./patch { Splice }
import ./quoting { Style }
import ./span { Span }

// In a default value in double quotes, as in "${A:-it's}", an apostrophe is text to POSIX's sh, but
// a quote to bash. And only bash has $'…'.
pub type Dialect = sh | bash

pub fn is_name_char(style: Style, char: Char) -> Bool {
  char is 'a'..='z' | 'A'..='Z' | '0'..='9' | '_'
    or (style == :docker_double and (unicode.is_letter(char) or unicode.is_digit(char)))
}

// Returns whether `next` would be part of a name that begins with `first`. The shell reads $12 as
// $1 and a 2, but Docker takes all the digits.
fn lengthens_name(style: Style, first: Char, next: Char) -> Bool {
  if style == :docker_double and unicode.is_digit(first) { return unicode.is_digit(next) }
  is_name_char(style, next) and is_name_char(style, first) and not first.is_digit()
}

fn is_bracket(style: Style, char: Char) -> Bool {
  char == '{' or (style == :shell_double and char is '(' | '[')
}

pub fn expands_after_dollar(style: Style, char: Char) -> Bool {
  is_name_char(style, char)
    or is_bracket(style, char)
    or char is '@' | '*' | '#' | '?' | '-' | '$' | '!'
}

// Skips line continuations, which the shell removes before it looks for expansions.
fn skip_continuations(source: [Char], from: Size) -> Size {
  claim result == past_continuations(source, from) and result >= from

  var at = from
  while source[at..] is ['\\', '\n', ..] { at += 2 }
  at
}

// A # starts a comment only where a word could start.
pub fn starts_comment(source: [Char], at: Size) -> Bool {
  if source[at] != '#' { return false }

  var start = at
  while start > 0 and source[start - 1] == '\n' and chars.is_escaped(source, start - 1) {
    start -= 2
  }

  previous = source[..start].last() else return true
  (chars.is_spacing(previous) or previous is ';' | '&' | '|' | '(')
    and not chars.is_escaped(source, start - 1)
}

// A word such as `case` is a keyword only where a command could start.
fn has_keyword(source: [Char], at: Size, keyword: Str) -> Bool {
  is_whole_word = source[at..].first_items(keyword.size) == keyword.char_list()
    and (source.get(at + keyword.size) else ' ') is ' ' | '\t' | '\n' | ';' | '&' | '|' | ')' | '>'

  if not is_whole_word { return false }

  before = chars.without_trailing(source[..at], chars.is_blank)
  if before.last() is some('\n' | ';' | '&' | '|' | '(' | ')') { return true }

  word = chars.trailing(before, char => not chars.is_spacing(char) and char is not ';' | '(')
  before.size < at
    and chars.to_text(word) is "\{" | "!" | "if" | "then" | "elif" | "else" | "while" | "until"
      | "do"
}

// What an apostrophe can be: just text, the start of '…', or also that of bash's $'…'.
type Apostrophe = text | quote | any_quote

// A quote or bracket that's open, and how the text in it is read.
data Nest {
  closer: Char,
  apostrophe: Apostrophe = :text,
  is_in_double_quotes: Bool = false,
  has_escapes: Bool = true,
}

fn nest_at(source: [Char], at: Size, dialect: Dialect, is_in_double_quotes: Bool) -> Nest {
  usual: Apostrophe = if dialect == :bash { :any_quote } else { :quote }
  match source[at] {
    '"' => Nest { closer: '"', is_in_double_quotes: true }
    '\'' => Nest { closer: '\'', has_escapes: false }
    '(' => Nest { closer: ')', apostrophe: usual }
    '[' => Nest { closer: ']' }
    '{' => {
      apostrophe: Apostrophe = match operator_of(source[at..]) {
        some('#' | '%') => usual
        some('/' | '^' | ',') => :any_quote  // Only bash has these patterns.
        else => if dialect == :sh and is_in_double_quotes { :text } else { usual }
      }

      Nest { closer: '}', apostrophe, is_in_double_quotes }
    }
    else => Nest { closer: source[at] }
  }
}

// Returns the first sign after the name in {…}. The name may itself be one sign, as in ${#}.
fn operator_of(braces: [Char]) -> Char? {
  braces[min(2, braces.size)..].first_where(
    char => char is '#' | '%' | '/' | '^' | ',' | ':' | '-' | '=' | '?' | '+' | '{' | '}'
  )
}

// Finds what closes the quote or bracket at `opener_at`, looking past any that are nested in it.
pub fn closing_position(
  style: Style,
  source: [Char],
  opener_at: Size,
  dialect: Dialect = :sh,
  is_in_double_quotes: Bool = false,
) -> Size? {
  claim if result is some(at) { opener_at < at < source.size }

  var awaited: List<Nest> = [nest_at(source, opener_at, dialect, is_in_double_quotes)]
  var at = opener_at + 1, open_cases = List<Size>()  // how much was awaited where each began
  while at < source.size {
    char = source[at]
    innermost = awaited[awaited.size - 1]
    match (innermost.closer, char) {
      ('"', '"') if source.get(at + 1) == '"' => at += 1
      (')', ')') if open_cases.last() == awaited.size => {}  // This ends a pattern.
      _ if char == innermost.closer => {
        awaited.truncate(awaited.size - 1)
        if awaited.is_empty() { return at }
      }
      (_, '\\') if innermost.has_escapes => at += 1
      ('\'' | '`', _) => {}
      (_, '`') if style == :docker_double => {}
      (_, '\'') if innermost.apostrophe == :text => {}
      (_, '"' | '`' | '\'') | (')', '(') | (']', '[') =>
        awaited.push(nest_at(source, at, dialect, innermost.is_in_double_quotes))
      (')', 'c') if has_keyword(source, at, "case") => open_cases.push(awaited.size)
      (')', 'e') if has_keyword(source, at, "esac") => _ = open_cases.pop()
      (')', '#') if starts_comment(source, at) => at = chars.line_end(source, at)
      (')', '<') => if here_document.opened_at(source, at) is some(here) { at = here.body.end - 1 }
      (_, '$') => {
        next_at = skip_continuations(source, at + 1)
        next = try source.get(next_at)
        if is_bracket(style, next) {
          awaited.push(nest_at(source, next_at, dialect, innermost.is_in_double_quotes))
          at = next_at
        } else if next == '\'' and innermost.apostrophe == :any_quote {
          awaited.push(Nest { closer: '\'', has_escapes: true })
          at = next_at
        } else if next == '$' {
          at = next_at
        }
      }
      else => {}
    }

    at += 1
  }

  none
}

// Whether sh and bash have paired a script's quotes alike so far. In a dispute, the editor follows
// the one that was the first to end a string. `until` is where the other ends it, if it ever does.
pub type Pairing = agreed | disputed(followed: Dialect, until: Size?)

// Returns the end of the double quotes, or an expansion's brackets, that open at this position.
pub fn Pairing.end_of(edit self, source: [Char], opener_at: Size) -> Size? {
  if self is :disputed(followed, _) { return end_for(followed, source, opener_at) }

  for_sh = end_for(:sh, source, opener_at)
  if not source[opener_at..for_sh else source.size].has('\'') { return for_sh }

  for_bash = end_for(:bash, source, opener_at)
  if for_bash == for_sh { return for_sh }

  is_sh_first = (for_sh else Size.largest()) < (for_bash else Size.largest())
  self = if is_sh_first { :disputed(:sh, for_bash) } else { :disputed(:bash, for_sh) }
  if is_sh_first { for_sh } else { for_bash }
}

fn end_for(dialect: Dialect, source: [Char], opener_at: Size) -> Size? {
  closing_position(:shell_double, source, opener_at, dialect).map(at => at + 1)
}

// A dispute is over if both shells are outside all quotes at the same place.
pub fn Pairing.note_unquoted(edit self, at: Size) {
  if self is :disputed(_, until) and until == at { self = :agreed }
}

// A shell that never ends a string can't run the script, unless an edit ends it. What's typed in
// double quotes is escaped for that shell too.
pub fn Pairing.lets_open(self, style: Style) -> Bool {
  match self {
    :agreed => true
    :disputed(_, until) => until is none and style == :shell_double
  }
}

// Returns false for a string such as "$(cat "a")", which goes on past the quote where it seems to
// end, and for one whose expansions sh and bash would find in different places.
pub fn is_whole(layer: Literal, source: [Char]) -> Bool {
  style = layer.opening.style
  if not style.expands() { return true }
  if closing_position(style, source, layer.opening.at) != layer.closing_at { return false }

  not layer.text.has('\'') or expansions(layer, source).all(span => {
    (end_for_bash(style, source[..layer.closing_at], span) else span.end) == span.end
  })
}

// Returns where bash ends an expansion that sh would read as `span`, if it does in this source.
fn end_for_bash(style: Style, source: [Char], span: Span) -> Size? {
  if source[span.start] != '$' or not source[span.start..span.end].has('\'') { return span.end }
  closing_position(style, source, skip_continuations(source, span.start + 1), :bash)
    .map(at => at + 1)
}

// Whether something is expanded at a place where a character's spelling begins.
pub spec fn starts_expansion(style: Style, source: [Char], at: Int) -> Bool {
  if not (0 <= at < source.size and quoting.is_bare_sign(style, source[at])) { return false }
  source[at] == '`'
    or (source.get(past_continuations(source, at + 1)) is some(next)
      and is_expanded_after_dollar(style, next))
}

// For the shell this is POSIX's rule, with bash's $[…].
pub spec fn is_expanded_after_dollar(style: Style, char: Char) -> Bool {
  char is 'a'..='z' | 'A'..='Z' | '0'..='9' | '_' | '{'
    or char is '@' | '*' | '#' | '?' | '-' | '$' | '!'
    or (style is :shell_double and char is '(' | '[')
    or (style is :docker_double and (unicode.is_letter(char) or unicode.is_digit(char)))
}

pub spec fn past_continuations(source: [Char], at: Int) -> Int {
  decreases source.size - at

  is_continued = 0 <= at < source.size - 1 and source[at] == '\\' and source[at + 1] == '\n'
  if is_continued { past_continuations(source, at + 2) } else { at }
}

pub spec fn covers(spans: [Span], at: Int) -> Bool {
  any span in spans { span.start <= at < span.end }
}

// Returns where the source has each of a whole string's expansions, in order.
pub fn expansions(layer: Literal, source: [Char]) -> List<Span> {
  claim every expansion in result {
    starts_expansion(layer.opening.style, source, expansion.start)
  }

  // None is missed, though one may be part of another, as in ${A:-$B}.
  claim if layer.is_in_order() {
    every span in layer.spans {
      if starts_expansion(layer.opening.style, source, span.start) { covers(result, span.start) }
    }
  }

  style = layer.opening.style
  var found = List<Span>()
  if not style.expands() { return found }

  for index, span in layer.spans {
    invariant if layer.is_in_order() and found.last() is some(previous) {
      index > 0 and previous.start <= layer.spans[index - 1].start
    }

    // Each expansion that starts before this character has been found.
    invariant if layer.is_in_order() {
      every done in layer.spans[..index] {
        if starts_expansion(style, source, done.start) { covers(found, done.start) }
      }
    }

    if found.last() is some(previous) and span.start < previous.end { continue }
    if expansion_end(style, source, span.start) is some(end) {
      found.push(widened(style, source[..layer.closing_at], Span { start: span.start, end }))
    }
  }

  found
}

fn expansion_end(style: Style, source: [Char], start: Size) -> Size? {
  require style.expands()
  claim (result is not none) == starts_expansion(style, source, start)
  claim if result is some(end) { start < end }

  if source[start] == '`' and style == :shell_double { return nested_end(style, source, start) }
  if source[start] != '$' { return none }

  var last = skip_continuations(source, start + 1)
  first = source[last]
  if not expands_after_dollar(style, first) { return none }
  if is_bracket(style, first) { return nested_end(style, source, last) }
  while lengthens_name(style, first, source[skip_continuations(source, last + 1)]) {
    last = skip_continuations(source, last + 1)
  }

  last + 1
}

fn nested_end(style: Style, source: [Char], opener_at: Size) -> Size {
  closer_at = closing_position(style, source, opener_at, is_in_double_quotes: true)
    else panic("a whole string closes all that it opens")

  closer_at + 1
}

// bash may end an expansion later than sh, as in ${A:-'{}'}. The text between counts as part of it,
// unless sh could start another expansion there.
fn widened(style: Style, source: [Char], span: Span) -> Span {
  claim result.start == span.start and result.end >= span.end

  end = max(end_for_bash(style, source, span) else return span, span.end)
  if source[span.end..end].any(char => char is '$' | '`') { span } else { Span { ..span, end } }
}

// Returns the expansion that has characters on both sides of this position.
pub fn expansion_around(found: [Span], at: Size) -> Span? {
  next = try found.get(found.partition_point(span => span.end <= at))
  if next.start < at { next } else { none }
}

// The two things that an edit may add just before itself: a backslash for a lone \ or $ that it
// would give a meaning, and "" ahead of what could lengthen a name.
pub spec fn is_separator(
  layer: Literal,
  source: [Char],
  start: Int,
  spelled: Splice,
  added: Splice,
) -> Bool {
  style = layer.opening.style
  if not (style.expands() and 1 <= start <= layer.spans.size) { return false }

  before = layer.spans[start - 1]
  adjacent = spelled.text.first() else source.get(spelled.span.end) else '"'
  next = spelled.text.first() else source.get(past_continuations(source, spelled.span.end)) else '"'
  is_escapable = adjacent is '"' | '\\' | '\n' or quoting.is_bare_sign(style, adjacent)
  gains_meaning = (is_lone(source, before, '\\') and is_escapable)
    or (is_lone(source, before, '$') and is_expanded_after_dollar(style, next))

  added.span.start == added.span.end
    and ((added.text == ['\\'] and added.span.start == before.start and gains_meaning)
      or (added.text == ['"', '"']
        and added.span.start == before.end
        and is_name_char(style, next)))
}

pub spec fn is_lone(source: [Char], span: Span, char: Char) -> Bool {
  span.end == span.start + 1 and source.get(span.start) == char
}

// Returns what has to be inserted so that the character before an edit doesn't combine with its new
// neighbor. `start` is where the edit begins in the text, and `spelled` is the edit to the source.
pub fn separator(
  layer: Literal,
  source: [Char],
  found: [Span],
  start: Size,
  spelled: Splice,
) -> Splice? {
  claim if result is some(added) { is_separator(layer, source, start, spelled, added) }

  style = layer.opening.style
  if not style.expands() or start == 0 { return none }

  before = layer.spans[start - 1]
  if skip_continuations(source, before.end) != spelled.span.start { return none }

  adjacent = spelled.text.first() else source[spelled.span.end]
  next = spelled.text.first() else source[skip_continuations(source, spelled.span.end)]
  if expansion_around(found, before.start) is some(expansion) {
    first = source[skip_continuations(source, expansion.start + 1)]

    // Writing ${NAME} would end the name too, but would change the decoded text.
    return if source[expansion.start] == '$' and lengthens_name(style, first, next) {
      patch.insertion(before.end, ['"', '"'])
    } else {
      none
    }
  }

  combines = match source[before.start..before.end] {
    ['\\'] => style.is_special(adjacent) or adjacent == '\n'
    ['$'] => expands_after_dollar(style, next)
    else => false
  }

  if combines { patch.insertion(before.start, ['\\']) } else { none }
}
