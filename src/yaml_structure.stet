// Follows a YAML file's structure, just far enough to tell what kind of text the caret is in.
import ./chars
import ./enclosure { Enclosure }
import ./opening { Opening }
import ./span { Span }
import ./yaml { Place }

// The span of a `quoted` value includes its quotes, and that of a `block` is the lines below its |
// or >.
pub type Kind = quoted | plain(Enclosure) | block(Enclosure) | comment

// What a quoted string is to YAML. A `value` or list item has the place that it would have without
// its quotes. One that `runs_on` is set apart from the text after it only by its closing quote.
pub type Role = key | value(Place) | runs_on

// `layer` is how to open a | block or a plain value on one line, unless it's a key. Only a quoted
// part has a `role`.
pub data Part { kind: Kind, span: Span, layer: Opening? = none, role: Role? = none }

// Returns none if the caret is on punctuation or between values, unless it's in the header of one
// that may be a layer, or just after one.
pub fn part_at(text: [Char], caret: Size) -> Part? {
  claim if result is some(part) {
    part.span.end <= text.size and match part.layer {
      some(layer) => layer.at <= caret and layer.style is :yaml_plain | :yaml_block
      none => part.span.has(caret)
    }
  }

  // A value may go on in lines that are indented further than its key or its dash, at `indent`.
  var at: Size = 0, brackets = List<Char>(), indent: Size? = none, node_start: Size? = none
  var is_key = false, tag: [Char] = []  // of the next node
  while at <= caret and at < text.size {
    char = text[at]
    is_in_brackets = not brackets.is_empty()
    if chars.is_spacing(char) or char == '\u{feff}' {
      if char == '\n' { node_start = none }
      at += 1
    } else if yaml.starts_document(text, at) {
      (at, brackets, indent, is_key, tag) = (at + 3, [], none, false, [])
    } else if char is '[' | '{' {
      brackets.push(char)
      (at, node_start, is_key, tag) = (at + 1, node_start else at, char == '{', [])
    } else if is_in_brackets and char is ']' | '}' | ',' | ':' {
      if char is ']' | '}' { _ = brackets.pop() }
      is_key = if char == ':' { not ends_key(text, at) } else { brackets.last() == '{' }
      (at, tag) = (at + 1, [])
    } else if char is '-' | '?' | ':' and yaml.is_break(text, at + 1) {
      // A key that began on an earlier line has no column in this one.
      if not is_in_brackets {
        indent = Size.of((node_start else at) - chars.line_start(text, at))
      }

      (at, node_start, is_key, tag) = (at + 1, none, char == '?', [])
    } else if char is '&' | '*' | '!' {
      end = property_end(text, at, is_in_brackets)
      if char == '!' { tag = text[at..end] }
      (at, node_start) = (end, node_start else at)
    } else {
      part = part_from(text, at, indent, is_in_brackets)
      if reaches(text, part, caret) {
        if part.kind is :quoted and part.span.has(caret) {
          place = plain_place(text, at, is_in_brackets, tag)
          role: Role = if is_key { :key } else { role_of(text, part.span, indent, place) }
          return Part { ..part, role }
        }

        layer = if is_key { none } else { layer_of(text, part, at, indent, tag) }
        if part.span.has(caret) or layer is not none { return Part { ..part, layer } }
      }

      (at, node_start) = (part.span.end, node_start else at)
    }
  }

  none
}

// Returns whether a colon between brackets is a key's, and not the start of a word such as :a.
fn ends_key(text: [Char], at: Size) -> Bool {
  yaml.is_break(text, at + 1)
    or text[..at].last_where(char => not chars.is_spacing(char)) is some('"' | '\'' | ']' | '}')
}

// Returns the end of an anchor, an alias or a tag. A tag such as !<tag:a,b> may have a comma.
fn property_end(text: [Char], start: Size, is_in_brackets: Bool) -> Size {
  stops_at_punctuation = is_in_brackets and text[start..] is not ['!', '<', ..]
  var at = start + 1
  while not yaml.is_break(text, at)
      and not (stops_at_punctuation and yaml.is_punctuation(text[at])) {
    at += 1
  }

  at
}

// Returns whether the caret isn't past a part, which for a block includes the blank lines after it.
fn reaches(text: [Char], part: Part, caret: Size) -> Bool {
  if caret <= part.span.end { return true }
  if part.kind is not :block(_) { return false }

  next = part.span.end + chars.leading(text[part.span.end..], chars.is_spacing).size
  next == text.size or caret < chars.line_start(text, next)
}

// `start` is where the part starts, or else its header.
fn layer_of(text: [Char], part: Part, start: Size, indent: Size?, tag: [Char]) -> Opening? {
  match part.kind {
    :plain(:yaml_plain(is_in_brackets)) => {
      end = part.span.end
      if text.get(end) == ':' or chars.trimmed(text[start..end]).has('\n') { return none }
      Opening {
        style: :yaml_plain,
        at: start,
        place: plain_place(text, start, is_in_brackets, tag),
      }
    }
    :block(:yaml_literal_block(_)) => {
      // A here-document may take tabs off the start of a line.
      before = text[chars.line_start(text, start)..start]
      tabs = chars.leading(before, char => char == '\t').size
      Opening {
        style: :yaml_block,
        at: start,
        place: Place {
          parent_indent: max((indent else 0) - tabs, 0),
          is_tagged_string: is_string_tag(tag),
        },
      }
    }
    else => none
  }
}

fn plain_place(text: [Char], start: Size, is_in_brackets: Bool, tag: [Char]) -> Place {
  // Tabs before it may be a here-document's.
  starts_line = (text[..start].last_where(char => char != '\t') else '\n') == '\n'
  Place { is_in_brackets, starts_line, is_tagged_string: is_string_tag(tag) }
}

// Goes by what follows a quoted string.
fn role_of(text: [Char], quoted: Span, indent: Size?, place: Place) -> Role {
  if text[quoted.end..].first_where(char => not chars.is_blank(char)) == ':' { return :key }

  end = yaml.plain_end(text, quoted.end - 1, indent, place.is_in_brackets)
  is_apart = text[quoted.end..end].all(chars.is_spacing) and text.get(end) != ':'
  if is_apart { :value(place) } else { :runs_on }
}

fn is_string_tag(tag: [Char]) -> Bool? {
  name = chars.to_text(tag).replace("!<tag:yaml.org,2002:", "!!")
  if name.starts_with("!!") { name is "!!str" | "!!str>" } else { none }
}

fn part_from(text: [Char], start: Size, indent: Size?, is_in_brackets: Bool) -> Part {
  claim result.span.end <= text.size

  match text[start] {
    '#' => Part { kind: :comment, span: Span { start, end: chars.line_end(text, start) } }
    '"' | '\'' => {
      // A string that's never closed ends with its line.
      end = yaml.quoted_end(text, start) else chars.line_end(text, start)
      Part { kind: :quoted, span: Span { start, end } }
    }
    '|' | '>' if not is_in_brackets => {
      header_end = chars.line_end(text, start)
      var end = header_end
      while yaml.continuation(text, end, indent) is some(next) { end = chars.line_end(text, next) }
      around: Enclosure = if text[start] == '>' {
        :yaml_folded_block
      } else {
        :yaml_literal_block(block_indent(text[header_end..end]))
      }

      Part { kind: :block(around), span: Span { start: header_end, end } }
    }
    else => Part {
      kind: :plain(:yaml_plain(is_in_brackets)),
      span: Span { start, end: yaml.plain_end(text, start, indent, is_in_brackets) },
    }
  }
}

// A tab after the spaces is the block's text. One before them is a here-document's.
fn block_indent(lines: [Char]) -> Size {
  for at, char in lines {
    if not chars.is_spacing(char) { break }
    if lines[at..] is [' ', '\t', ..] { return at + 1 - chars.line_start(lines, at) }
  }

  chars.first_indent(lines)
}
