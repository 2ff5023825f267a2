// Where TOML's strings end.
import ./chars

pub fn starts_triple_quotes(text: [Char], at: Size) -> Bool {
  text[at..] is ['"', '"', '"', ..] | ['\'', '\'', '\'', ..]
}

// Returns the end of the string that the quote at `start` opens, or none if it's never closed.
pub fn string_end(text: [Char], start: Size) -> Size? {
  quote = text[start]
  is_triple = starts_triple_quotes(text, start)
  var at = start + if is_triple { 3 } else { 1 }
  while at < text.size and (is_triple or text[at] != '\n') {
    if text[at] == quote {
      if not is_triple { return at + 1 }

      // The text may end with quotes of its own, just before the three that close it.
      run = chars.leading(text[at..], char => char == quote).size
      if run >= 3 { return at + run }
    }

    at += if quote == '"' and text[at..] is ['\\', '"' | '\\', ..] { 2 } else { 1 }
  }

  none
}
