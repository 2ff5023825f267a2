// The editor keeps text as lists of characters, so that no position can be inside one.

pub fn to_text(chars: [Char]) -> Text {
  var text = Text()
  for char in chars { text.push_char(char) }
  text
}

test "text is unchanged by a trip through characters" (text: Text) {
  expect to_text(text.char_list()) == text
}
