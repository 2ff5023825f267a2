// The shell's rules for names, line continuations, comments and keywords.
import unicode
import ./chars
import ./quoting { Style }

// A name in Docker's double quotes may be in any script.
pub fn is_name_char(style: Style, char: Char) -> Bool {
  char is 'a'..='z' | 'A'..='Z' | '0'..='9' | '_'
    or (style == :docker_double and (unicode.is_letter(char) or unicode.is_digit(char)))
}

// Returns whether `next` would be part of a name that begins with `first`. The shell reads $12 as
// $1 and a 2, but Docker takes all the digits.
pub fn lengthens_name(style: Style, first: Char, next: Char) -> Bool {
  if style == :docker_double and unicode.is_digit(first) { return unicode.is_digit(next) }
  is_name_char(style, next) and is_name_char(style, first) and not first.is_digit()
}

// Returns whether this opens an expansion's brackets, if it follows a $.
pub fn is_bracket(style: Style, char: Char) -> Bool {
  char == '{' or (style == :shell_double and char is '(' | '[')
}

pub fn expands_after_dollar(style: Style, char: Char) -> Bool {
  is_name_char(style, char)
    or is_bracket(style, char)
    or char is '@' | '*' | '#' | '?' | '-' | '$' | '!'
}

// Skips line continuations, which the shell removes before it looks for expansions.
pub fn skip_continuations(source: [Char], from: Size) -> Size {
  claim result == past_continuations(source, from) and result >= from

  var at = from
  while source[at..] is ['\\', '\n', ..] { at += 2 }
  at
}

// A # starts a comment only where a word could start.
pub fn starts_comment(source: [Char], at: Size) -> Bool {
  if source[at] != '#' { return false }

  var start = at
  while start > 0 and source[start - 1] == '\n' and chars.is_escaped(source, start - 1) {
    start -= 2
  }

  previous = source[..start].last() else return true
  (chars.is_spacing(previous) or previous is ';' | '&' | '|' | '(')
    and not chars.is_escaped(source, start - 1)
}

// A word such as `case` is a keyword only where a command could start.
pub fn has_keyword(source: [Char], at: Size, keyword: Str) -> Bool {
  is_whole_word = source[at..].first_items(keyword.size) == keyword.char_list()
    and (source.get(at + keyword.size) else ' ') is ' ' | '\t' | '\n' | ';' | '&' | '|' | ')' | '>'

  if not is_whole_word { return false }

  before = chars.without_trailing(source[..at], chars.is_blank)
  if before.last() is some('\n' | ';' | '&' | '|' | '(' | ')') { return true }

  word = chars.trailing(before, char => not chars.is_spacing(char) and char is not ';' | '(')
  before.size < at
    and chars.to_text(word) is "\{" | "!" | "if" | "then" | "elif" | "else" | "while" | "until"
      | "do"
}

pub spec fn past_continuations(source: [Char], at: Int) -> Int {
  decreases source.size - at

  is_continued = 0 <= at < source.size - 1 and source[at] == '\\' and source[at + 1] == '\n'
  if is_continued { past_continuations(source, at + 2) } else { at }
}
