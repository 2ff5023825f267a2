// The quoting styles: which characters each can hold, and how it writes and reads one of them.

pub table Style | quote: Char? | title: Str {
  json          | '"'          | "JSON string"
  yaml_single   | '\''         | "YAML single quotes"
  shell_single  | '\''         | "shell single quotes"
  shell_double  | '"'          | "shell double quotes"
  docker_double | '"'          | "Docker double quotes"
  shell_spliced | '\''         | `shell single quotes with '\''`
  toml_single   | '\''         | "TOML single quotes"
  yaml_plain    | none         | "YAML plain value"
  yaml_block    | none         | "YAML block"
}

// A string may change its style only for one that holds more, and that whatever reads the text
// around it understands too.
pub table may_become(current: Style, next: Style, is_read_by_docker: Bool) -> Bool {
  :yaml_single or :toml_single | :json                 | _     => true
  :yaml_plain                  | :yaml_single or :json | _     => true
  :yaml_block                  | :json                 | _     => true
  :shell_single                | :shell_double         | false => true
  :shell_single                | :docker_double        | true  => true
  :shell_single                | :shell_spliced        | _     => true
  _                            | _                     | _     => false
}

pub fn Style.has_quotes(self) -> Bool { @quote is not none }

// Whether a string in this style can have expansions, such as $NAME.
pub fn Style.expands(self) -> Bool { self is :shell_double | :docker_double }

// What a reader finds at one place in a quoted string.
pub type Token =
  | char(value: Char, size: Size)
  | filler  // Two characters that stand for nothing: a line continuation, or the shell's "".
  | closing_quote
  | invalid

// The characters that JSON or YAML forbids, or that YAML reads as a line break.
pub fn is_control(char: Char) -> Bool {
  Int(char) is 0..=0x1f | 0x7f..=0x9f | 0x2028 | 0x2029 | 0xfeff | 0xfffe | 0xffff
}

// The characters that a backslash escapes in a style that expands.
pub fn Style.is_special(self, char: Char) -> Bool {
  char is '"' | '\\' | '$' or (char == '`' and self == :shell_double)
}

pub fn Style.can_hold(self, char: Char) -> Bool {
  match self {
    :json => true
    :yaml_single | :yaml_plain => char == '\t' or not is_control(char)
    :yaml_block => char is '\t' | '\n' or not is_control(char)
    :toml_single => char != '\'' and (char == '\t' or not is_control(char))
    :shell_single => char != '\'' and char != '\0'
    :shell_double | :docker_double | :shell_spliced => char != '\0'
  }
}

// Returns how a newly typed character is written between this style's quotes. A block adds its
// own indentation and line endings.
pub fn Style.spell(self, char: Char) -> List<Char> {
  match self {
    :json => spell_json(char)
    :yaml_single => if char == '\'' { ['\'', '\''] } else { [char] }
    :shell_single | :toml_single | :yaml_plain | :yaml_block => [char]
    :shell_double | :docker_double => if @is_special(char) { ['\\', char] } else { [char] }
    :shell_spliced => if char == '\'' { ['\'', '\\', '\'', '\''] } else { [char] }
  }
}

fn spell_json(char: Char) -> List<Char> {
  code = Int(char)
  match char {
    '"' | '\\' => ['\\', char]
    '\n' => ['\\', 'n']
    '\r' => ['\\', 'r']
    '\t' => ['\\', 't']
    _ if is_control(char) => [
      '\\',
      'u',
      hex_digit(code / 4096),
      hex_digit(code / 256 % 16),
      hex_digit(code / 16 % 16),
      hex_digit(code % 16),
    ]
    else => [char]
  }
}

fn hex_digit(value: Int) -> Char {
  require 0 <= value < 16

  Char(if value < 10 { '0' + u8(value) } else { 'a' + u8(value - 10) })
}

// Reads the token that starts at `at`, in any of the spellings that the style allows.
pub fn Style.token_at(self, source: [Char], at: Size) -> Token {
  require at < source.size
  claim never panics
  claim if result is :char(char, size) { 1 <= size <= source.size - at and @can_hold(char) }
  claim if result is :filler { at + 2 <= source.size }
  claim if result is :closing_quote { source[at] == @quote }

  match (self, source[at..]) {
    (:json, ['\\', 'u', ..]) => unicode_escape_at(source, at)
    (:json, ['\\', letter, ..]) => if json_escape(letter) is some(char) {
      :char(char, 2)
    } else {
      :invalid
    }
    (:json, [char, ..]) if char < ' ' => :invalid
    (:yaml_block, ['\r', '\n', ..]) => :char('\n', 2)
    (:yaml_single, ['\'', '\'', ..]) => :char('\'', 2)
    (:shell_double | :docker_double, ['\\', '\n', ..] | ['"', '"', ..]) => :filler
    (:shell_double | :docker_double, ['\\', char, ..]) if @is_special(char) => :char(char, 2)
    (:shell_spliced, ['\'', '\\', '\'', '\'', ..]) => :char('\'', 4)
    (:shell_spliced, ['\'', '"', '\'', '"', '\'', ..]) => :char('\'', 5)
    _ if source[at] == @quote => :closing_quote
    _ if @can_hold(source[at]) => :char(source[at], 1)
    else => :invalid
  }
}

table json_escape(letter: Char) -> Char? {
  '"' or '\\' or '/' => letter
  'b'                => '\x08'
  'f'                => '\x0c'
  'n'                => '\n'
  'r'                => '\r'
  't'                => '\t'
  else               => none
}

// Reads \uXXXX, or two of those that are a surrogate pair. Half of a pair isn't a character.
fn unicode_escape_at(source: [Char], at: Size) -> Token {
  first = code_unit_at(source, at) else return :invalid
  if Char.of(u32(first)) is some(char) { return :char(char, 6) }

  second = code_unit_at(source, at + 6) else return :invalid
  if not (0xd800 <= first < 0xdc00 and 0xdc00 <= second < 0xe000) { return :invalid }
  char = Char.of(u32(0x10000 + (first - 0xd800) * 0x400 + second - 0xdc00))
    else panic("a surrogate pair is always a character")
  :char(char, 12)
}

fn code_unit_at(source: [Char], at: Size) -> Int? {
  claim if result is some(code) { 0 <= code <= 0xffff and at + 6 <= source.size }

  ['\\', 'u', a, b, c, d, ..] = source[at..] else return none
  (try a.to_digit(16)) * 4096
    + (try b.to_digit(16)) * 256
    + (try c.to_digit(16)) * 16
    + (try d.to_digit(16))
}

// The shell acts on a $ or a backtick in double quotes, and Docker on a $, unless it's escaped.
// Both ways decode to the same character, so only the spelling tells them apart. `first` is the
// spelling's first character.
pub spec fn is_bare_sign(style: Style, first: Char) -> Bool {
  (style is :shell_double and first is '$' | '`') or (style is :docker_double and first == '$')
}

// A character that was written reads back as itself, whatever follows it, and is never left bare
// for the shell or Docker to expand.
pub proof fn spelling_reads_back(style: Style, char: Char, source: [Char], at: Size, end: Size) {
  require style.can_hold(char), at <= end <= source.size, source[at..end] == style.spell(char)
  claim at < end and style.token_at(source, at) == :char(char, end - at)
  claim not is_bare_sign(style, source[at])
}
