// Documents for the tests of several modules.
import ./chars
import ./document { Document }
import ./literal { Opening, Span }
import ./patch { Splice }
import ./quoting { Style }

pub fn quote_of(style: Style) -> Char { style.quote else panic("a {style.title} has no quotes") }

// Opens the first string of each style in turn.
pub fn opened(file: Str, styles: [Style]) -> Document {
  var sample = Document.new(file.char_list())
  for style in styles {
    at = sample.text().find(quote_of(style)) else panic("there's no {style.title}")
    sample.enter(Opening { style, at }) catch _ { panic("the {style.title} can't be opened") }
  }

  sample
}

pub fn splice(start: Size, end: Size, text: Str) -> Splice {
  Splice { span: Span { start, end }, text: text.char_list() }
}

pub fn file_of(sample: Document) -> Text { chars.to_text(sample.file) }

// Maps generated bytes to the characters that quoting is likeliest to get wrong.
pub fn awkward(picks: [u8]) -> List<Char> {
  alphabet = "\\\"'$a\n `(n)u\{}0/é🐳\t\0".char_list()
  picks.map(pick => alphabet[pick % alphabet.size])
}
