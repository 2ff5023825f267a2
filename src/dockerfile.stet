// Follows a Dockerfile's instructions, just far enough to tell what kind of text the caret is in.
import ./chars
import ./here_document { HereDocument }
import ./shell_nesting
import ./span { Span }

pub type Part =
  | comment(Span)
  // `text` has spaces in place of the comments between its lines, which Docker drops.
  | instruction(start: Size, text: List<Char>)
  | here_document(HereDocument)

const takes_list: List<Text> = ["add", "cmd", "copy", "entrypoint", "run", "shell", "volume"]

pub fn is_named(path: Str) -> Bool {
  name = (path.split('/').last() else path).lower_ascii()
  name.contains("dockerfile") or name.contains("containerfile")
}

// Returns the character that continues a line. Docker looks for directives only until the first
// line that isn't one.
pub fn escape_char(text: [Char]) -> Char {
  var at: Size = 0
  while at < text.size {
    end = chars.line_end(text, at)
    line = unindented(text[at..end])
    if line is not ['#', ..] { break }

    directive = chars.to_text(line[1..]).lower_ascii()
    (name, some(value)) = directive.cut('=') else break
    if name.trim() == "escape" and value.trim() == "`" { return '`' }
    if name.trim() is not "syntax" | "check" { break }
    at = end + 1
  }

  '\\'
}

// Returns none if the caret is between instructions.
pub fn part_at(text: [Char], escape: Char, caret: Size) -> Part? {
  var at: Size = 0
  while at <= caret and at < text.size {
    line = Span { start: at, end: chars.line_end(text, at) }
    if is_dropped(text[at..line.end]) {
      if line.has(caret) { return :comment(line) }
      at = line.end + 1
      continue
    }

    instruction = instruction_from(text, escape, at)
    end = at + instruction.size
    if caret < end {
      caret_line = Span { start: chars.line_start(text, caret), end: chars.line_end(text, caret) }
      if is_dropped(text[caret_line.start..caret_line.end]) { return :comment(caret_line) }
      return :instruction(at, instruction)
    }

    var next = end + 1
    for offset in redirections(instruction) {
      here = here_document.opened_at(text, at + offset, next) else continue
      if here.body.has(caret) {
        // If it's all that a RUN has, the body is the script itself.
        is_script = keyword_of(instruction[..offset], escape) == "run"
          and not chars.trimmed(instruction[offset..]).any(chars.is_blank)

        return :here_document(HereDocument {
          ..here,
          is_expanded: here.is_expanded and not is_script,
        })
      }

      next = here.body.end
    }

    at = next
  }

  none
}

// Docker drops blank lines and comments, even in the middle of an instruction or a string.
pub fn is_dropped(line: [Char]) -> Bool { unindented(line) is [] | ['#', ..] }

// Docker takes any kind of space off the start of a line.
fn unindented(line: [Char]) -> [Char] { chars.without_leading(line, char => char.is_space()) }

// If a backslash at this position joins two lines, returns where the instruction goes on.
pub fn past_join(text: [Char], at: Size) -> Size? {
  if text.get(at) != '\\' { return none }

  var end = at + 1 + chars.leading(text[at + 1..], char => char is ' ' | '\t' | '\r').size
  if text.get(end) != '\n' { return none }
  while end < text.size and is_dropped(text[end + 1..chars.line_end(text, end + 1)]) {
    end = chars.line_end(text, end + 1)
  }

  min(end + 1, text.size)
}

fn instruction_from(text: [Char], escape: Char, start: Size) -> List<Char> {
  var instruction = List<Char>()
  loop {
    at = start + instruction.size
    line = text[at..chars.line_end(text, at)]
    if is_dropped(line) { instruction.grow_by(line.size, ' ') } else { instruction.extend(line) }

    goes_on = is_dropped(line) or chars.trimmed(line).last() == escape
    if not goes_on or at + line.size == text.size { return instruction }
    instruction.push('\n')
  }
}

// Returns where an instruction has a < that isn't quoted.
fn redirections(instruction: [Char]) -> List<Size> {
  var found = List<Size>(), quote: Char? = none, at: Size = 0
  while at < instruction.size {
    char = instruction[at]
    match (quote, char) {
      (none, '<') => found.push(at)
      (none, '"') if shell_nesting.closing_position(:shell_double, instruction, at) is some(end) =>
        at = end
      (none, '"' | '\'') => quote = char
      (none | some('"'), '\\') => at += 1
      else => if quote == char { quote = none }
    }

    at += 1
  }

  found
}

// Returns the keyword that an instruction's arguments follow, if its start has nothing else but
// flags, or the HEALTHCHECK or ONBUILD that leads up to it.
fn keyword_of(start: [Char], escape: Char) -> Text? {
  lower = chars.to_text(start).lower_ascii()
  words = lower.words()
    .map(word => word.trim_suffix("{escape}"))
    .filter(word => not word.starts_with("--") and word is not "" | "healthcheck" | "onbuild")

  if words is [only] { copy only } else { none }
}

// Returns whether Docker reads an instruction's quotes itself, and runs no shell.
pub fn has_own_quotes(instruction: [Char]) -> Bool {
  start = instruction[..instruction.find_where(char => char is '"' | '\'') else 0]
  lower = chars.to_text(start).lower_ascii().replace(`\`, " ")
  lower.words().first_where(word => word != "onbuild") is some("arg" | "env" | "label")
}

// Returns whether an instruction's arguments are a JSON list of strings, or the start of one.
pub fn has_list(instruction: [Char], escape: Char) -> Bool {
  start = instruction.find('[') else return false
  keyword = keyword_of(instruction[..start], escape) else return false
  var at = start + 1, is_in_string = false
  while at < instruction.size {
    char = instruction[at]
    if char == '"' {
      is_in_string = not is_in_string
    } else if is_in_string {
      if char == '\\' { at += 1 }
    } else if not (char.is_space() or char is ',' | ']' or char == escape) {
      return false
    }

    at += 1
  }

  takes_list.has(keyword)
}
