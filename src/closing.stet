// Finds where a string ends without decoding it. The search goes past line breaks and anything
// invalid, so that one bad string doesn't hide those after it.
//
// Two kinds of string need more. TOML's stop at a line's end or have triple quotes (`toml`), and
// the shell's double quotes may have others nested in them (`shell_nesting`).

// What keeps a quote inside a string from closing it.
pub type Escape =
  | backslash  // This hides any character, as in JSON, backticks and $'…'.
  | doubling   // YAML's ''
  | splice     // the shell's '\'' or '"'"'
  | nothing

// Returns the end of the string that the quote at `start` opens, or none if it's never closed. Each
// key runs this on every string before the caret, and `Style.token_at` would be too slow for that.
pub inline fn string_end(text: [Char], start: Size, escape: Escape) -> Size? {
  quote = text[start]
  var at = start + 1
  while at < text.size {
    at += match (escape, text[at..]) {
      (:backslash, ['\\', ..]) | (:doubling, ['\'', '\'', ..]) => 2
      (:splice, ['\'', '\\', '\'', '\'', ..]) => 4
      (:splice, ['\'', '"', '\'', '"', '\'', ..]) => 5
      _ if text[at] == quote => return at + 1
      else => 1
    }
  }

  none
}
