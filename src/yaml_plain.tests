import ./document { Document }
import ./opening { Opening, Unreadable }
import ./samples { cut_caret, file_of, offered_files, splice }

fn value_at_caret(sample: Str, place: Place = Place {}) -> Document {
  (text, at) = cut_caret(sample)
  var file = Document.new(text)
  file.enter(Opening { style: :yaml_plain, at, place })
  file
}

// The files that replacing the whole value can lead to.
fn outcomes(sample: Str, text: Str, place: Place = Place {}) -> List<Text> {
  before = value_at_caret(sample, place)
  offered_files(before, splice(0, before.text().size, text))
}

const in_brackets = Place { is_in_brackets: true }

test "a value ends before its blanks, its comment or its line break" {
  rest = each("", "\n", " \t\r\nb: c", "  # d")
  expect chars.to_text(value_at_caret("a: ^b#c, 'd':e" + rest).text()) == "b#c, 'd':e"
  expect chars.to_text(value_at_caret(each("[^a b , c]", "[^a b]"), in_brackets).text()) == "a b"
}

test "a value takes whatever YAML leaves alone" {
  text = each("-a", "?a", ":a", "a:b", "a#", "a, [b]?", `a "\' *`, "--- a", "1.2.3", "é")
  expect outcomes("k: ^b # c", text) == ["k: {text} # c"]
}

test "a text that YAML would misread is offered single quotes, and then a JSON string" {
  text = each("", "a: b", "a #", " a", "a ", "a:", "*a", "-", "- a", "? a", "@a", "a\tb", "no")
  expect outcomes("k: ^b # c", text) == ["k: '{text}' # c", "k: \"{text.replace("\t", `\t`)}\" # c"]
}

test "single quotes are left out if they can't hold the text" {
  expect outcomes("k: ^b", "\t\n") == [`k: "\t\n"`]
}

test "more is misread between brackets, or at the start of a line" {
  text = each("a,b", "a]", "a?", ":a")
  expect outcomes("[^b]", text, in_brackets) == ["['{text}']", "[\"{text}\"]"]
  expect outcomes("^b", "--- a", Place { starts_line: true })[0] == "'--- a'"
}

test "a value keeps a tab or a question mark that it has" {
  expect file_of(value_at_caret("[^a\t?b]", in_brackets).edited(splice(0, 1, "c"))) == "[c\t?b]"
}

test "a tag decides whether a value is a string" {
  expect outcomes("^80", "no", Place { is_tagged_string: true }) == ["no"]
  expect value_at_caret("^a", Place { is_tagged_string: false }) fails Unreadable.misfit(
    :not_a_string
  )
}
