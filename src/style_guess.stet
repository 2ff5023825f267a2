// Guesses the style of the string that a quote opens, from what stands around it, and finds its
// end.
import ./chars
import ./closing
import ./found_string { Found, Reading }
import ./quoting { Style }
import ./shell_nesting
import ./span { Span }
import ./syntax_guess { Syntax }
import ./toml
import ./yaml

// Returns the string that the quote at `start` opens. One that's never closed ends with its line.
pub fn string_from(text: [Char], syntax: Syntax, start: Size) -> Found? {
  if syntax == :toml { return toml_string(text, start) }

  is_double = text[start] == '"'
  if syntax == :json and not is_double { return none }

  if syntax is not :shell | :docker_words {
    // JSON's strings end as YAML's double quotes do.
    value_end = yaml.quoted_end(text, start)
    if syntax == :json or (value_end is some(end) and stands_as_value(text[..start], text[end..])) {
      style: Style = if is_double { :json } else { :yaml_single }
      found = Found.quoted(text, start, value_end, :opens_as(style))
      return if is_double { found } else { as_toml_value(text, found.span) else found }
    }
  }

  (end, reading) = shell_string(text, syntax, start)
  if syntax == :mixed and is_prose(text, start, end) { return none }
  Found.quoted(text, start, end, reading)
}

// Returns whether a string is a whole key or value of a config file, and not a word of a command.
fn stands_as_value(before: [Char], after: [Char]) -> Bool {
  next = after.first_where(char => not chars.is_blank(char)) else '\n'
  ends_line = next is '\n' | '\r' | '#'
  if not (ends_line or next is ',' | ':' | ']' | '}') { return false }

  previous = chars.without_trailing(before, chars.is_blank)
  is_spaced = previous.size < before.size
  match previous {
    [.., '\\', '\n'] | [.., '\\', '\r', '\n'] => false
    [] | [.., '\n' | '\u{feff}' | '[' | '{' | ','] | [.., '"', ':'] => true
    [.., ':'] | ['-'] | [.., ' ' | '\n', '-'] => is_spaced
    [.., ' ', '='] => is_spaced and ends_line
    else => false
  }
}

// Prose has quotes that open nothing, as in "don't".
fn is_prose(text: [Char], start: Size, end: Size?) -> Bool {
  follows_word = text[..start].last() is some('a'..='z' | 'A'..='Z' | '0'..='9')
  closes_on_its_line = end is some(position) and not text[start..position].has('\n')
  follows_word and not closes_on_its_line
}

fn toml_string(text: [Char], start: Size) -> Found? {
  end = toml.string_end(text, start)
  if toml.starts_triple_quotes(text, start) {
    span = Span { start, end: end else text.size }
    return Found { span, reading: :blocked(:triple_quotes) }
  }

  if is_prose(text, start, end) { return none }
  Found.quoted(text, start, end, :opens_as(if text[start] == '"' { :json } else { :toml_single }))
}

// A value in single quotes after an = is TOML's, unless TOML would end it sooner, as in 'it''s'.
fn as_toml_value(text: [Char], value: Span) -> Found? {
  if text[..value.start].last_where(char => not chars.is_blank(char)) != '=' { return none }

  found = try toml_string(text, value.start)
  if found.span == value { found } else { none }
}

fn shell_string(text: [Char], syntax: Syntax, start: Size) -> (Size?, Reading) {
  if text[start] == '"' {
    style: Style = if syntax == :docker_words { :docker_double } else { :shell_double }
    return (shell_nesting.closing_position(style, text, start).map(at => at + 1), :opens_as(style))
  }

  if syntax != :docker_words
      and text[..start].last() == '$'
      and not chars.is_escaped(text, start - 1) {
    return (closing.string_end(text, start, :backslash), :blocked(:dollar_quotes))
  }

  plain_end = closing.string_end(text, start, :nothing)
  spliced_end = closing.string_end(text, start, :splice)
  if spliced_end is none or spliced_end == plain_end {
    (plain_end, :opens_as(:shell_single))
  } else {
    (spliced_end, :opens_as(:shell_spliced))
  }
}
