// Finds the string that the caret is in, and guesses its style from what stands around it.
import ./chars
import ./closing
import ./dockerfile
import ./enclosure { Enclosure }
import ./found_string { Found, Reading }
import ./here_document { HereDocument }
import ./literal
import ./opening { Opening }
import ./quoting { Style }
import ./shell
import ./shell_dispute
import ./shell_nesting
import ./span { Span }
import ./syntax_guess { Syntax }
import ./toml
import ./yaml
import ./yaml_structure

// `around` is the unquoted text that all of `text` stands in, from the outside in.
pub fn string_at(text: [Char], syntax: Syntax, caret: Size, around: [Enclosure] = []) -> Found? {
  require caret <= text.size
  claim if result is some(found) { found.is_at(caret) }
  claim if result is some(found) and syntax == :mixed { found.span.has(caret) }

  if syntax == :yaml { return string_in_yaml(text, caret, around) }
  if syntax == :plain_value {
    return string_in_plain_value(text, Span { start: 0, end: text.size }, caret, around)
  }

  if syntax == :dockerfile { return string_in_dockerfile(text, caret) }

  var pairing = shell_dispute.Pairing.agreed
  found = try scan(text, syntax, caret, around, edit pairing)
  if found.reading is :opens_as(style) and not pairing.lets_open(style) {
    return Found.blocked_at(caret, :disputed_quotes)
  }

  found
}

// Directly `inside` the ${…} that has the caret, # and << are just text. Once one is `unclosed`,
// the script can't run, and it would be slow to look for the end of each later one.
type Braces = outside | inside | unclosed

// Follows the quotes from the start of the text, as far as the caret.
fn scan(
  text: [Char],
  syntax: Syntax,
  caret: Size,
  around: [Enclosure],
  edit pairing: shell_dispute.Pairing,
) -> Found? {
  require caret <= text.size
  claim if result is some(found) { found.is_at(caret) }
  claim if result is some(found) and syntax == :mixed { found.span.has(caret) }

  var at: Size = 0, bodies = Span { start: 0, end: 0 }  // of the latest line's here-documents
  var braces = Braces.outside
  while at <= caret and at < text.size {
    char = text[at]
    if at >= bodies.end { pairing.note_unquoted(at) }
    if bodies.has(at) {
      at = bodies.end
    } else if syntax == :shell and char == '"' {
      found = Found.quoted(text, at, pairing.end_of(text, at), :opens_as(:shell_double))
      if caret < found.span.end { return found.inside(around) }
      at = found.span.end
    } else if syntax == :shell
        and (braces, text[at..]) is (:outside, ['$', '{', ..]) | (:inside, ['$', '(', ..]) {
      match pairing.end_of(text, at + 1) {
        some(end) if end <= caret => at = end
        some(_) => (at, braces) = (at + 2, if braces == :inside { :outside } else { :inside })
        none => (at, braces) = (at + 2, :unclosed)
      }
    } else if char is '"' | '\'' and string_from(text, syntax, at) is some(found) {
      if caret < found.span.end { return found.inside(around) }
      at = found.span.end
    } else if braces != :inside and comment_end(text, syntax, at) is some(end) {
      if caret < end {
        return string_in_comment(text, Span { start: at, end }, syntax, caret, around)
      }

      at = end
    } else if syntax == :shell and char == '`' and closing.backslashed_end(text, at) is some(end) {
      if caret < end {
        return string_in_expanded(text, Span { start: at, end }, caret)
      }

      at = end
    } else if syntax == :shell
        and char == '<'
        and braces != :inside
        and here_document.opened_at(text, at, bodies.end) is some(here) {
      if here.body.has(caret) { return string_in_here_document(text, here, caret, around) }

      bodies = Span {
        start: if at < bodies.start { bodies.start } else { here.body.start },
        end: here.body.end,
      }

      at += 2
    } else {
      at += if char == '\\' { 2 } else { 1 }
    }
  }

  none
}

fn string_in_yaml(text: [Char], caret: Size, around: [Enclosure]) -> Found? {
  claim if result is some(found) { found.is_at(caret) }

  part = try yaml_structure.part_at(text, caret)
  if part.layer is some(layer) and passes_yaml_on(around) {
    opening = Opening { ..copy layer, enclosures: around }
    value = Found {
      span: Span { start: layer.at, end: max(part.span.end, caret) },
      reading: :opens_as(layer.style),
      enclosures: around,
      place: layer.place,
    }

    span = literal.unquoted_span(text, opening) catch _ {
      // Opening the value will say what's wrong with it.
      return string_in_part(text, part, caret, around) else value
    }

    if caret <= span.end { return Found { ..value, span } }
  }

  string_in_part(text, part, caret, around)
}

// Any other enclosure, such as a > block, changes the lines before they're read as YAML.
fn passes_yaml_on(around: [Enclosure]) -> Bool {
  around.all(outer => outer is :here_document(_, _))
}

fn string_in_part(
  text: [Char],
  part: yaml_structure.Part,
  caret: Size,
  around: [Enclosure],
) -> Found? {
  claim if result is some(found) { found.is_at(caret) }

  span = part.span
  if not span.has(caret) { return none }
  match part.kind {
    :quoted => Found {
      span,
      reading: :opens_as(if text[span.start] == '"' { :json } else { :yaml_single }),
      role: if passes_yaml_on(around) { part.role } else { none },
    }.inside(around)
    :plain(value) => string_in_plain_value(text, span, caret, around + [value])
    :block(block) => string_in_contents(text, span, caret, around + [block])
    :comment => string_in_comment(text, span, :mixed, caret, around)
  }
}

// A YAML value without quotes is a command, apart from the JSON in one such as CFG={"a":"b"}.
fn string_in_plain_value(text: [Char], value: Span, caret: Size, around: [Enclosure]) -> Found? {
  word = chars.leading_word(text[value.start..value.end])
  if word.find('=') is some(at) and word[at..] is ['=', '{' | '[', '"', ..] {
    json = Span { start: value.start + at + 1, end: value.end }
    if json.has(caret) { return string_in(text, json, :json, caret, around) }
  }

  string_in(text, value, :shell, caret, around)
}

fn string_in_dockerfile(text: [Char], caret: Size) -> Found? {
  escape = dockerfile.escape_char(text)
  part = try dockerfile.part_at(text, escape, caret)
  is_list = part is :instruction(_, instruction) and dockerfile.has_list(instruction, escape)
  if escape == '`' and not is_list { return Found.blocked_at(caret, :backtick_escape) }

  match part {
    :comment(span) => string_in_comment(text, span, :mixed, caret, [])
    :here_document(here) => string_in_here_document(text, here, caret, [])
    :instruction(start, instruction) => {
      has_own_quotes = dockerfile.has_own_quotes(instruction)
      syntax: Syntax = if is_list { :json } else if has_own_quotes { :docker_words } else { :shell }
      found =
        try string_at(instruction, syntax, caret - start, [:docker_instruction(has_own_quotes)])
      found.moved(start)
    }
  }
}

fn string_in_comment(
  text: [Char],
  comment: Span,
  syntax: Syntax,
  caret: Size,
  around: [Enclosure],
) -> Found? {
  kind: Enclosure = if text[comment.start..] is ['/', '*', ..] { :block_comment } else { :comment }

  var at = comment.start
  while at <= caret {
    if text[at] is '"' | '\'' and string_from(text[..comment.end], syntax, at) is some(found) {
      if caret < found.span.end { return found.inside(around + [kind]) }
      at = found.span.end
    } else {
      at += if text[at] == '\\' { 2 } else { 1 }
    }
  }

  none
}

fn string_in_here_document(
  text: [Char],
  here: HereDocument,
  caret: Size,
  around: [Enclosure],
) -> Found? {
  claim if result is some(found) { found.is_at(caret) }

  if here.is_expanded { return string_in_expanded(text, here.body, caret) }

  // YAML would take the delimiter for a value, or for more of one.
  syntax = syntax_guess.for_contents(text[here.body.start..here.body.end])
  end = if syntax == :yaml { chars.line_start(text, here.body.end - 1) } else { here.body.end }
  if caret >= end { return none }

  body = Enclosure.here_document(here.delimiter, here.strips_tabs)
  string_in(text, Span { ..here.body, end }, syntax, caret, around + [body])
}

// Looks in just the part of the text that has the caret.
fn string_in(text: [Char], part: Span, syntax: Syntax, caret: Size, around: [Enclosure]) -> Found? {
  (try string_at(text[part.start..part.end], syntax, caret - part.start, around)).moved(part.start)
}

fn string_in_contents(text: [Char], part: Span, caret: Size, around: [Enclosure]) -> Found? {
  string_in(text, part, syntax_guess.for_contents(text[part.start..part.end]), caret, around)
}

fn string_in_expanded(text: [Char], part: Span, caret: Size) -> Found? {
  claim if result is some(found) { found.span.has(caret) }

  Found { ..try string_in(text, part, :mixed, caret, []), reading: :blocked(:in_expanded_text) }
}

// Returns the end of the comment that starts at this position, if one does.
fn comment_end(text: [Char], syntax: Syntax, at: Size) -> Size? {
  if syntax == :json and text[at..] is ['/', '*', ..] {
    for end in at + 4..text.size {
      if text[..end] is [.., '*', '/'] { return end }
    }

    return text.size
  }

  is_comment = match (syntax, text[at..]) {
    (:shell, _) => shell.starts_comment(text, at)
    (:json, ['/', '/', ..]) => true
    (:toml, _) => text[at] == '#'
    (:docker_words, _) => false
    (_, ['#', ..] | ['/', '/', ..]) => at == 0 or chars.is_spacing(text[at - 1])
    else => false
  }

  if is_comment { chars.line_end(text, at) } else { none }
}

// Returns the string that the quote at `start` opens. One that's never closed ends with its line.
fn string_from(text: [Char], syntax: Syntax, start: Size) -> Found? {
  if syntax == :toml { return toml_string(text, start) }

  is_double = text[start] == '"'
  if syntax == :json and not is_double { return none }

  if syntax is not :shell | :docker_words {
    value_end = yaml.quoted_end(text, start)
    if syntax == :json or (value_end is some(end) and stands_as_value(text[..start], text[end..])) {
      style: Style = if is_double { :json } else { :yaml_single }
      found = Found.quoted(text, start, value_end, :opens_as(style))
      return if is_double { found } else { as_toml_value(text, found.span) else found }
    }
  }

  (end, reading) = shell_string(text, syntax, start)
  if syntax == :mixed and is_prose(text, start, end) { return none }
  Found.quoted(text, start, end, reading)
}

// Prose has quotes that open nothing, as in "don't".
fn is_prose(text: [Char], start: Size, end: Size?) -> Bool {
  follows_word = text[..start].last() is some('a'..='z' | 'A'..='Z' | '0'..='9')
  closes_on_its_line = end is some(position) and not text[start..position].has('\n')
  follows_word and not closes_on_its_line
}

fn toml_string(text: [Char], start: Size) -> Found? {
  end = toml.string_end(text, start)
  if toml.starts_triple_quotes(text, start) {
    span = Span { start, end: end else text.size }
    return Found { span, reading: :blocked(:triple_quotes) }
  }

  if is_prose(text, start, end) { return none }
  Found.quoted(text, start, end, :opens_as(if text[start] == '"' { :json } else { :toml_single }))
}

// A value in single quotes after an = is TOML's, unless TOML would end it sooner, as in 'it''s'.
fn as_toml_value(text: [Char], value: Span) -> Found? {
  if text[..value.start].last_where(char => not chars.is_blank(char)) != '=' { return none }

  found = try toml_string(text, value.start)
  if found.span == value { found } else { none }
}

fn shell_string(text: [Char], syntax: Syntax, start: Size) -> (Size?, Reading) {
  if text[start] == '"' {
    style: Style = if syntax == :docker_words { :docker_double } else { :shell_double }
    return (shell_nesting.closing_position(style, text, start).map(at => at + 1), :opens_as(style))
  }

  if syntax != :docker_words
      and text[..start].last() == '$'
      and not chars.is_escaped(text, start - 1) {
    return (closing.backslashed_end(text, start), :blocked(:dollar_quotes))
  }

  plain_end = closing.single_quoted_end(text, start, :shell_single)
  spliced_end = closing.single_quoted_end(text, start, :shell_spliced)
  if spliced_end is none or spliced_end == plain_end {
    (plain_end, :opens_as(:shell_single))
  } else {
    (spliced_end, :opens_as(:shell_spliced))
  }
}

// Returns whether a string is a whole key or value of a config file, and not a word of a command.
fn stands_as_value(before: [Char], after: [Char]) -> Bool {
  next = after.first_where(char => not chars.is_blank(char)) else '\n'
  ends_line = next is '\n' | '\r' | '#'
  if not (ends_line or next is ',' | ':' | ']' | '}') { return false }

  previous = chars.without_trailing(before, chars.is_blank)
  is_spaced = previous.size < before.size
  match previous {
    [.., '\\', '\n'] | [.., '\\', '\r', '\n'] => false
    [] | [.., '\n' | '\u{feff}' | '[' | '{' | ','] | [.., '"', ':'] => true
    [.., ':'] | ['-'] | [.., ' ' | '\n', '-'] => is_spaced
    [.., ' ', '='] => is_spaced and ends_line
    else => false
  }
}
