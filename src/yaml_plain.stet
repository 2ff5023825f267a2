// YAML's plain values, on one line. They have no escapes, so some texts can't be written as one.
import ./chars
import ./yaml { Misfit, Place }
import ./yaml_types

// The text is all of one value: nothing in it starts a key, a comment or the next item, and YAML
// wouldn't trim it.
pub spec fn is_one_value(text: [Char], is_in_brackets: Bool) -> Bool {
  text.size > 0
    and text[0] is not ' ' | '#' | '&' | '*' | '!' | '|' | '>' | '\'' | '"' | '[' | '{'
    and text[text.size - 1] is not ' ' | ':'
    and (every i in 1..text.size { (text[i - 1], text[i]) is not (':', ' ') | (' ', '#') })
    and every char in text { not (is_in_brackets and char is ',' | '[' | ']' | '{' | '}') }
}

// Returns why YAML wouldn't read this text as itself, given that the style can hold its characters.
pub fn misfit(text: [Char], place: Place) -> Misfit? {
  claim if result is none { is_one_value(text, place.is_in_brackets) }

  first = text.first() else return :no_text
  if is_indicator(text, place) { return :first(first) }
  for at, char in text {
    if place.is_in_brackets and yaml.is_punctuation(char) { return :within([char]) }
    if at > 0 and (text[at - 1], char) is (':', ' ' | '\t') | (' ' | '\t', '#') {
      return :within([text[at - 1], char])
    }
  }

  last = text[text.size - 1]
  if last is ' ' | '\t' | ':' { return :last(last) }

  is_string = place.is_tagged_string else yaml_types.is_string(chars.to_text(text))
  if is_string { none } else { :not_a_string }
}

// Returns whether YAML would act on the first character.
fn is_indicator(text: [Char], place: Place) -> Bool {
  match text[0] {
    ' ' | '\t' | ',' | '[' | ']' | '{' | '}' | '#' | '&' | '*' | '!' | '|' | '>' => true
    '\'' | '"' | '%' | '@' | '`' => true
    '?' | ':' if place.is_in_brackets => true
    '-' | '?' | ':' if yaml.is_break(text, 1) => true
    else => place.starts_line and yaml.starts_document(text, 0)
  }
}

// PyYAML takes no tab in a plain value, and no ? between brackets. Other readers do, so a value
// may keep those that it has, but can't gain one.
pub fn is_unportable(char: Char, place: Place) -> Bool {
  char == '\t' or (char == '?' and place.is_in_brackets)
}

// Returns where the value that starts at this position ends, before any blanks or comment. Only its
// own line is searched, so the indentation doesn't matter.
pub fn end(source: [Char], start: Size, place: Place) -> Size {
  require start <= source.size
  claim start <= result <= source.size

  line = source[start..chars.line_end(source, start)]
  value = line[..yaml.plain_end(line, 0, indent: none, is_in_brackets: place.is_in_brackets)]
  start + chars.without_trailing(value, chars.is_spacing).size
}
