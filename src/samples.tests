// Documents for the tests of several modules.
import ./chars
import ./document { Document }
import ./offers
import ./opening { Opening }
import ./patch { Splice }
import ./quoting { Style }
import ./span { Span }

pub fn quote_of(style: Style) -> Char { style.quote else panic("a {style.title} has no quotes") }

// In a sample, ^ marks the caret. Returns the text without the mark, and the caret's position.
pub fn cut_caret(sample: Str) -> (List<Char>, Size) {
  caret = sample.char_list().find('^') else panic("the sample has no caret")
  (sample.replace("^", "").char_list(), caret)
}

// Opens the first string or block of each style in turn.
pub fn opened(file: Str, styles: [Style]) -> Document {
  var sample = Document.new(file.char_list())
  for style in styles {
    first = if style == :yaml_block { '|' } else { quote_of(style) }
    at = sample.text().find(first) else panic("there's no {style.title}")
    sample.enter(Opening { style, at })
  }

  sample
}

pub fn splice(start: Size, end: Size, text: Str) -> Splice {
  Splice { span: Span { start, end }, text: text.char_list() }
}

pub fn file_of(sample: Document) -> Text { chars.to_text(sample.file) }

// Returns the file that each way of making an edit leads to.
pub fn offered_files(before: Document, change: Splice) -> List<Text> {
  offers.for_edit(before, change).map(offer => file_of(offer.outcome.value))
}

// Maps generated bytes to the characters that quoting is likeliest to get wrong.
pub fn awkward(picks: [u8]) -> List<Char> {
  alphabet = "\\\"'$a\n `(n)u\{}0/é🐳\t\0".char_list()
  picks.map(pick => alphabet[pick % alphabet.size])
}
