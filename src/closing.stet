// Finds where a string ends without decoding it. Both searches go past line breaks and anything
// invalid, so that one bad string doesn't hide those after it. Both take the position of the
// opening quote, and return the one after the closing quote, or none if there isn't one.
//
// Two kinds of string need more. TOML's stop at a line's end or have triple quotes (`toml`), and
// the shell's double quotes may have others nested in them (`shell_nesting`).
import ./quoting { Style }

// For quotes in which a backslash escapes whatever follows it, as in JSON, backticks and $'…'.
pub fn backslashed_end(text: [Char], start: Size) -> Size? {
  quote = text[start]
  var at = start + 1
  while at < text.size {
    if text[at] == quote { return at + 1 }
    at += if text[at] == '\\' { 2 } else { 1 }
  }

  none
}

// For single quotes, in which a backslash is just text. They end at the first apostrophe that isn't
// part of the style's spelling of one, such as YAML's ''.
pub fn single_quoted_end(text: [Char], start: Size, style: Style) -> Size? {
  var at = start + 1
  loop {
    at += try text[at..].find('\'')
    :char(_, size) = style.token_at(text, at) else return at + 1
    at += size
  }
}

test "a backslash hides the next character, but not in single quotes" {
  text = `'a\'' b'`.char_list()
  expect backslashed_end(text, 0) == 5 and single_quoted_end(text, 0, :shell_single) == 4
  expect single_quoted_end(text, 0, :yaml_single) == text.size
}

test "a string may have line breaks and invalid characters, but needs its closing quote" {
  text = "'\n\0'".char_list()
  expect backslashed_end(text, 0) == 4 and single_quoted_end(text, 0, :yaml_single) == 4
  expect backslashed_end(text, 3) is none and single_quoted_end(text, 3, :yaml_single) is none
}
