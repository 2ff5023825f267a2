// Finds the string that the caret is in. The modules for YAML, scripts and Dockerfiles say which
// part of a text has the caret, and this one looks in that part, which may have a syntax of its
// own.
import ./chars
import ./dockerfile
import ./enclosure { Enclosure }
import ./found_string { Found }
import ./here_document { HereDocument }
import ./literal
import ./opening { Opening }
import ./shell_script
import ./span { Span }
import ./style_guess
import ./syntax_guess { Syntax }
import ./yaml_structure

// `around` is the unquoted text that all of `text` stands in, from the outside in.
pub fn string_at(text: [Char], syntax: Syntax, caret: Size, around: [Enclosure] = []) -> Found? {
  require caret <= text.size
  claim if result is some(found) { found.is_at(caret) }
  claim if result is some(found) and syntax == :mixed { found.span.has(caret) }

  match syntax {
    :yaml => string_in_yaml(text, caret, around)
    :plain_value => string_in_plain_value(text, Span { start: 0, end: text.size }, caret, around)
    :shell => string_in_script(text, caret, around)
    :dockerfile => string_in_dockerfile(text, caret)
    :json | :toml | :docker_words | :mixed => scan(text, syntax, caret, around)
  }
}

// Follows a text that has only strings and comments to look out for, as far as the caret.
fn scan(text: [Char], syntax: Syntax, caret: Size, around: [Enclosure]) -> Found? {
  require caret <= text.size
  claim if result is some(found) { found.is_at(caret) }
  claim if result is some(found) and syntax == :mixed { found.span.has(caret) }

  var at: Size = 0
  while at <= caret and at < text.size {
    char = text[at]
    if char is '"' | '\'' and style_guess.string_from(text, syntax, at) is some(found) {
      if caret < found.span.end { return found.inside(around) }
      at = found.span.end
    } else if comment_end(text, syntax, at) is some(end) {
      if caret < end {
        return string_in_comment(text, Span { start: at, end }, syntax, caret, around)
      }

      at = end
    } else {
      at += if char == '\\' { 2 } else { 1 }
    }
  }

  none
}

// Returns the end of the comment that starts at this position, if one does.
fn comment_end(text: [Char], syntax: Syntax, at: Size) -> Size? {
  if syntax == :json and text[at..] is ['/', '*', ..] {
    for end in at + 4..text.size {
      if text[..end] is [.., '*', '/'] { return end }
    }

    return text.size
  }

  is_comment = match (syntax, text[at..]) {
    (:json, ['/', '/', ..]) => true
    (:toml, _) => text[at] == '#'
    (:docker_words, _) => false
    (_, ['#', ..] | ['/', '/', ..]) => at == 0 or chars.is_spacing(text[at - 1])
    else => false
  }

  if is_comment { chars.line_end(text, at) } else { none }
}

fn string_in_script(text: [Char], caret: Size, around: [Enclosure]) -> Found? {
  claim if result is some(found) { found.is_at(caret) }

  (part, pairing) = try shell_script.part_at(text, caret)
  found = match part {
    :string(string) => string.inside(around)
    :comment(span) => try string_in_comment(text, span, :shell, caret, around)
    :backticks(span) => try string_in_expanded(text, span, caret)
    :here_document(here) => try string_in_here_document(text, here, caret, around)
  }

  if found.reading is :opens_as(style) and not pairing.lets_open(style) {
    return Found.blocked_at(caret, :disputed_quotes)
  }

  found
}

fn string_in_yaml(text: [Char], caret: Size, around: [Enclosure]) -> Found? {
  claim if result is some(found) { found.is_at(caret) }

  part = try yaml_structure.part_at(text, caret)
  if part.layer is some(layer) and passes_yaml_on(around) {
    opening = Opening { ..copy layer, enclosures: around }
    value = Found {
      span: Span { start: layer.at, end: max(part.span.end, caret) },
      reading: :opens_as(layer.style),
      enclosures: around,
      place: layer.place,
    }

    span = literal.unquoted_span(text, opening) catch _ {
      // Opening the value will say what's wrong with it.
      return string_in_part(text, part, caret, around) else value
    }

    if caret <= span.end { return Found { ..value, span } }
  }

  string_in_part(text, part, caret, around)
}

// Any other enclosure, such as a > block, changes the lines before they're read as YAML.
fn passes_yaml_on(around: [Enclosure]) -> Bool {
  around.all(outer => outer is :here_document(_, _))
}

fn string_in_part(
  text: [Char],
  part: yaml_structure.Part,
  caret: Size,
  around: [Enclosure],
) -> Found? {
  claim if result is some(found) { found.is_at(caret) }

  span = part.span
  if not span.has(caret) { return none }
  match part.kind {
    :quoted => Found {
      span,
      reading: :opens_as(if text[span.start] == '"' { :json } else { :yaml_single }),
      role: if passes_yaml_on(around) { part.role } else { none },
    }.inside(around)
    :plain(value) => string_in_plain_value(text, span, caret, around + [value])
    :block(block) => string_in_contents(text, span, caret, around + [block])
    :comment => string_in_comment(text, span, :mixed, caret, around)
  }
}

// A YAML value without quotes is a command, apart from the JSON in one such as CFG={"a":"b"}.
fn string_in_plain_value(text: [Char], value: Span, caret: Size, around: [Enclosure]) -> Found? {
  word = chars.leading_word(text[value.start..value.end])
  if word.find('=') is some(at) and word[at..] is ['=', '{' | '[', '"', ..] {
    json = Span { start: value.start + at + 1, end: value.end }
    if json.has(caret) { return string_in(text, json, :json, caret, around) }
  }

  string_in(text, value, :shell, caret, around)
}

fn string_in_dockerfile(text: [Char], caret: Size) -> Found? {
  escape = dockerfile.escape_char(text)
  part = try dockerfile.part_at(text, escape, caret)
  is_list = part is :instruction(_, instruction) and dockerfile.has_list(instruction, escape)
  if escape == '`' and not is_list { return Found.blocked_at(caret, :backtick_escape) }

  match part {
    :comment(span) => string_in_comment(text, span, :mixed, caret, [])
    :here_document(here) => string_in_here_document(text, here, caret, [])
    :instruction(start, instruction) => {
      has_own_quotes = dockerfile.has_own_quotes(instruction)
      syntax: Syntax = if is_list { :json } else if has_own_quotes { :docker_words } else { :shell }
      found =
        try string_at(instruction, syntax, caret - start, [:docker_instruction(has_own_quotes)])
      found.moved(start)
    }
  }
}

fn string_in_comment(
  text: [Char],
  comment: Span,
  syntax: Syntax,
  caret: Size,
  around: [Enclosure],
) -> Found? {
  kind: Enclosure = if text[comment.start..] is ['/', '*', ..] { :block_comment } else { :comment }

  var at = comment.start
  while at <= caret {
    if text[at] is '"' | '\''
        and style_guess.string_from(text[..comment.end], syntax, at) is some(found) {
      if caret < found.span.end { return found.inside(around + [kind]) }
      at = found.span.end
    } else {
      at += if text[at] == '\\' { 2 } else { 1 }
    }
  }

  none
}

fn string_in_here_document(
  text: [Char],
  here: HereDocument,
  caret: Size,
  around: [Enclosure],
) -> Found? {
  claim if result is some(found) { found.is_at(caret) }

  if here.is_expanded { return string_in_expanded(text, here.body, caret) }

  // YAML would take the delimiter for a value, or for more of one.
  syntax = syntax_guess.for_contents(text[here.body.start..here.body.end])
  end = if syntax == :yaml { chars.line_start(text, here.body.end - 1) } else { here.body.end }
  if caret >= end { return none }

  body = Enclosure.here_document(here.delimiter, here.strips_tabs)
  string_in(text, Span { ..here.body, end }, syntax, caret, around + [body])
}

// Looks in just the part of the text that has the caret.
fn string_in(text: [Char], part: Span, syntax: Syntax, caret: Size, around: [Enclosure]) -> Found? {
  (try string_at(text[part.start..part.end], syntax, caret - part.start, around)).moved(part.start)
}

fn string_in_contents(text: [Char], part: Span, caret: Size, around: [Enclosure]) -> Found? {
  string_in(text, part, syntax_guess.for_contents(text[part.start..part.end]), caret, around)
}

fn string_in_expanded(text: [Char], part: Span, caret: Size) -> Found? {
  claim if result is some(found) { found.span.has(caret) }

  Found { ..try string_in(text, part, :mixed, caret, []), reading: :blocked(:in_expanded_text) }
}
