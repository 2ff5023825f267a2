// Guesses what kind of text a file or a string holds. README.md gives the rule and its limits.
import ./chars
import ./dockerfile
import ./yaml

// `plain_value` is for the inside of one of YAML's, and `docker_words` for an instruction whose
// quotes Docker reads itself. `mixed` is for any other text, where values and shell commands may
// share a file.
pub type Syntax = json | yaml | plain_value | toml | shell | dockerfile | docker_words | mixed

pub fn for_file(name: Str, text: [Char]) -> Syntax {
  if name.ends_with(".json") or name.ends_with(".jsonc") { return :json }
  if name.ends_with(".yaml") or name.ends_with(".yml") { return :yaml }
  if name.ends_with(".toml") { return :toml }
  if name.ends_with(".sh") or name.ends_with(".bash") or text is ['#', '!', ..] { return :shell }
  if dockerfile.is_named(name) { :dockerfile } else { :mixed }
}

// A string's contents are taken for a command, unless their first word is punctuated as JSON, YAML
// or TOML would have it. A quoted string counts as one word.
pub fn for_contents(text: [Char]) -> Syntax {
  if chars.trimmed(text) is ['#', '!', ..] { return :shell }

  start = past_comments(text)
  first = chars.leading_word(start)
  inside = past_comments(start[first.size..])
  match (first, inside) {
    (['-'] | ['-', '-', '-'], _) => :yaml
    // These are empty, as [ ] is, or go on with one of JSON's comments.
    (['['] | ['[', '['] | ['{'], [] | [']' | '}', ..] | ['/', '/' | '*', ..]) => :mixed
    // The shell's tests and groups begin with the same brackets, and a blank.
    (['['] | ['[', '['], _) => if is_test(inside) { :shell } else { :mixed }
    (['{'], _) => if first_word_syntax(inside) == :shell { :shell } else { :mixed }
    (['[' | '{', ..], _) => :mixed
    else => first_word_syntax(start)
  }
}

fn past_comments(text: [Char]) -> [Char] {
  var rest = chars.trimmed(text)
  while rest is ['#', ..] { rest = chars.trimmed(rest[chars.line_end(rest, 0)..]) }
  rest
}

fn first_word_syntax(text: [Char]) -> Syntax {
  (word, after) = cut_first_word(text)
  match (word, after) {
    // The colon in A="b: c" isn't a key's.
    _ if assigns_string(word) => :shell
    // Only YAML needs a blank after a key's colon, as in name: up.
    (_, [':'] | [':', ' ' | '\t', ..]) => :yaml
    // This is a piece of JSON, such as "a":1 or "a", "b".
    (_, [':', ..]) | (['"', ..], [',', ..]) => :mixed
    // A variable such as "$TOOL" names a command, even if it's alone on its line.
    (['"', '$', ..], _) => :shell
    // Any other string that's alone on its line, such as "a", is a whole JSON value.
    (['"', ..], [] | ['#', ..]) => :mixed
    else => match chars.trimmed(after) {
      ['=', '=', ..] => :shell  // a banner, as in echo === Go ===
      ['=', ..] => :mixed       // TOML, as in a = 1
      else => :shell
    }
  }
}

// Returns whether a word starts as A=" or A=' does.
fn assigns_string(word: [Char]) -> Bool {
  chars.without_leading(word, char => char is not '=' | '"' | '\'') is ['=', '"' | '\'', ..]
}

// Tells what follows the shell's [ from a list's items, which have commas between them.
fn is_test(inside: [Char]) -> Bool {
  (word, after) = cut_first_word(inside)
  rest = chars.without_leading(after, char => char is ']' | ' ' | '\t')
  match (word, rest) {
    // A list's first item is nested, as in [ [1] ], or punctuated, as in [ a, b ] or [ a: b ].
    (['[' | '{', ..], _) | (_, [',', ..] | [':'] | [':', ' ', ..]) => false
    // [ "$a" ] is a test, but a "$a" that ends its line is an item of a list.
    (['$', ..] | ['"', '$', ..], _) => not after.is_empty()
    // Any other lone word is a list's only item, as in [ "a" ], even with a comment after it.
    (_, [] | ['#', ..] | ['/', '/' | '*', ..]) => false
    // More words make a test, as in [ a = b ], unless a comma ends the second, as in [ a b, c ].
    else => cut_first_word(rest).1 is not [',', ..]
  }
}

// Returns the quoted string that a text starts with, or else the word without a last comma or
// colon, and then the rest of the line. Blanks after a quoted string are left out.
fn cut_first_word(text: [Char]) -> ([Char], [Char]) {
  line = chars.trimmed(text[..chars.line_end(text, 0)])
  if line is ['"' | '\'', ..] {
    var end = yaml.quoted_end(line, 0) else line.size
    if line.get(end) == '.' { end += chars.leading_word(line[end..]).size }  // as in TOML's "a".b
    return (line[..end], chars.trimmed(line[end..]))
  }

  word = chars.leading_word(line)
  size = if word is [_, .., ',' | ':'] { word.size - 1 } else { word.size }
  (line[..size], line[size..])
}
