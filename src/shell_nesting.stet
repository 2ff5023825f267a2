// Matches the shell's quotes and brackets, which nest, as in "$(cat "${A}")".
import ./chars
import ./here_document
import ./quoting { Style }
import ./shell

// In a default value in double quotes, as in "${A:-it's}", an apostrophe is text to POSIX's sh, but
// a quote to bash. And only bash has $'…'.
pub type Dialect = sh | bash

// What an apostrophe can be: just text, the start of '…', or also that of bash's $'…'.
type Apostrophe = text | quote | any_quote

// A quote or bracket that's open, and how the text in it is read.
data Nest {
  closer: Char,
  apostrophe: Apostrophe = :text,
  is_in_double_quotes: Bool = false,
  has_escapes: Bool = true,
}

fn nest_at(source: [Char], at: Size, dialect: Dialect, is_in_double_quotes: Bool) -> Nest {
  usual: Apostrophe = if dialect == :bash { :any_quote } else { :quote }
  match source[at] {
    '"' => Nest { closer: '"', is_in_double_quotes: true }
    '\'' => Nest { closer: '\'', has_escapes: false }
    '(' => Nest { closer: ')', apostrophe: usual }
    '[' => Nest { closer: ']' }
    '{' => {
      apostrophe: Apostrophe = match operator_of(source[at..]) {
        some('#' | '%') => usual
        some('/' | '^' | ',') => :any_quote  // Only bash has these patterns.
        else => if dialect == :sh and is_in_double_quotes { :text } else { usual }
      }

      Nest { closer: '}', apostrophe, is_in_double_quotes }
    }
    else => Nest { closer: source[at] }
  }
}

// Returns the first sign after the name in {…}. The name may itself be one sign, as in ${#}.
fn operator_of(braces: [Char]) -> Char? {
  braces[min(2, braces.size)..].first_where(
    char => char is '#' | '%' | '/' | '^' | ',' | ':' | '-' | '=' | '?' | '+' | '{' | '}'
  )
}

// Finds what closes the quote or bracket at `opener_at`, looking past any that are nested in it.
pub fn closing_position(
  style: Style,
  source: [Char],
  opener_at: Size,
  dialect: Dialect = :sh,
  is_in_double_quotes: Bool = false,
) -> Size? {
  claim if result is some(at) { opener_at < at < source.size }

  var awaited: List<Nest> = [nest_at(source, opener_at, dialect, is_in_double_quotes)]
  var at = opener_at + 1, open_cases = List<Size>()  // how much was awaited where each began
  while at < source.size {
    char = source[at]
    innermost = awaited[awaited.size - 1]
    match (innermost.closer, char) {
      ('"', '"') if source.get(at + 1) == '"' => at += 1
      (')', ')') if open_cases.last() == awaited.size => {}  // This ends a pattern.
      _ if char == innermost.closer => {
        awaited.truncate(awaited.size - 1)
        if awaited.is_empty() { return at }
      }
      (_, '\\') if innermost.has_escapes => at += 1
      ('\'' | '`', _) => {}
      (_, '`') if style == :docker_double => {}
      (_, '\'') if innermost.apostrophe == :text => {}
      (_, '"' | '`' | '\'') | (')', '(') | (']', '[') =>
        awaited.push(nest_at(source, at, dialect, innermost.is_in_double_quotes))
      (')', 'c') if shell.has_keyword(source, at, "case") => open_cases.push(awaited.size)
      (')', 'e') if shell.has_keyword(source, at, "esac") => _ = open_cases.pop()
      (')', '#') if shell.starts_comment(source, at) => at = chars.line_end(source, at)
      (')', '<') => if here_document.opened_at(source, at) is some(here) { at = here.body.end - 1 }
      (_, '$') => {
        next_at = shell.skip_continuations(source, at + 1)
        next = try source.get(next_at)
        if shell.is_bracket(style, next) {
          awaited.push(nest_at(source, next_at, dialect, innermost.is_in_double_quotes))
          at = next_at
        } else if next == '\'' and innermost.apostrophe == :any_quote {
          awaited.push(Nest { closer: '\'', has_escapes: true })
          at = next_at
        } else if next == '$' {
          at = next_at
        }
      }
      else => {}
    }

    at += 1
  }

  none
}
