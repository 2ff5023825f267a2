// Follows a script's quotes, just far enough to tell what kind of text the caret is in.
import ./chars
import ./closing
import ./found_string { Found }
import ./here_document { HereDocument }
import ./shell
import ./shell_dispute { Pairing }
import ./span { Span }
import ./style_guess

pub type Part = string(Found) | comment(Span) | backticks(Span) | here_document(HereDocument)

// Directly `inside` the ${…} that has the caret, # and << are just text. Once one is `unclosed`,
// the script can't run, and it would be slow to look for the end of each later one.
type Braces = outside | inside | unclosed

// Returns the part that has the caret, and whether sh and bash would both come to it. Returns none
// if the caret is among a command's unquoted words.
pub fn part_at(text: [Char], caret: Size) -> (Part, Pairing)? {
  var at: Size = 0, bodies = Span { start: 0, end: 0 }  // of the latest line's here-documents
  var braces = Braces.outside, pairing = Pairing.agreed
  while at <= caret and at < text.size {
    char = text[at]
    if at >= bodies.end { pairing.note_unquoted(at) }
    if bodies.has(at) {
      at = bodies.end
    } else if char == '"' {
      found = Found.quoted(text, at, pairing.end_of(text, at), :opens_as(:shell_double))
      if caret < found.span.end { return (:string(found), pairing) }
      at = found.span.end
    } else if char == '\'' and style_guess.string_from(text, :shell, at) is some(found) {
      if caret < found.span.end { return (:string(found), pairing) }
      at = found.span.end
    } else if (braces, text[at..]) is (:outside, ['$', '{', ..]) | (:inside, ['$', '(', ..]) {
      match pairing.end_of(text, at + 1) {
        some(end) if end <= caret => at = end
        some(_) => (at, braces) = (at + 2, if braces == :inside { :outside } else { :inside })
        none => (at, braces) = (at + 2, :unclosed)
      }
    } else if braces != :inside and shell.starts_comment(text, at) {
      end = chars.line_end(text, at)
      if caret < end { return (:comment(Span { start: at, end }), pairing) }
      at = end
    } else if char == '`' and closing.string_end(text, at, :backslash) is some(end) {
      if caret < end { return (:backticks(Span { start: at, end }), pairing) }
      at = end
    } else if char == '<'
        and braces != :inside
        and here_document.opened_at(text, at, bodies.end) is some(here) {
      if here.body.has(caret) { return (:here_document(here), pairing) }

      bodies = Span {
        start: if at < bodies.start { bodies.start } else { here.body.start },
        end: here.body.end,
      }

      at += 2
    } else {
      at += if char == '\\' { 2 } else { 1 }
    }
  }

  none
}
