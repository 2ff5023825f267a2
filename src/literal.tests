import ./chars

fn decode_text(style: Style, source: Str) -> Literal {
  decode(source.char_list(), Opening { style, at: 0 })
}

fn contents(style: Style, source: Str) -> Text { chars.to_text(decode_text(style, source).text) }

test "a string is decoded as far as its closing quote" {
  expect contents(:json, `"a\"b\\", "c"`) == `a"b\`
  expect contents(:yaml_single, "'it''s' 'x'") == "it's"
  expect contents(:yaml_single, "''") == ""
  expect contents(:shell_single, `'a\' 'b'`) == `a\`
  expect contents(:shell_double, `"\$a \q \"" "b"`) == `$a \q "`
  expect contents(:shell_double, "\"a\\\nb\"") == "ab"
  expect contents(:shell_spliced, `'it'\''s'"'"'' x`) == "it's'"
}

test "a broken string says what's wrong" {
  expect contents(:json, `"abc\"`) fails Unreadable.unclosed
  expect contents(:json, `"abc\`) fails Unreadable.unclosed
  expect contents(:json, `"ab\q"`) fails Unreadable.invalid(3)
  expect contents(:json, `'a"`) fails Unreadable.invalid(0)
  expect contents(:yaml_single, "'a\nb'") fails Unreadable.invalid(2)
}

test "carets match across an escape" {
  literal = decode_text(:json, `"a\nb"`)
  expect [0, 1, 2, 3].map(caret => literal.outer_position(caret)) == [1, 2, 4, 5]
  expect [0, 1, 2, 3, 4, 5, 6].map(caret => literal.inner_position(caret)) == [0, 0, 1, 1, 2, 3, 3]
}

test "any text that a style can hold reads back, and so does every caret" (
  style: Style,
  typed: List<Char>,
) {
  quote = style.quote else return
  text = typed.filter(char => style.can_hold(char))
  var source: List<Char> = [quote]
  for char in text { source.append(style.spell(char)) }
  source.push(quote)

  literal = decode(source, Opening { style, at: 0 })
  expect literal.text == text and literal.closing_at == source.size - 1
  for caret in 0..=text.size {
    expect literal.inner_position(literal.outer_position(caret)) == caret
  }
}
