import ./literal
import ./opening { Opening }
import ./quoting { Style }
import ./samples { quote_of }

test "a backslash hides the next character only where it's the escape" {
  text = `'a\'' b'`.char_list()
  expect string_end(text, 0, :backslash) == 5 and string_end(text, 0, :nothing) == 4
  expect string_end(text, 0, :doubling) == text.size
}

test "a string may have line breaks and invalid characters, but needs its closing quote" {
  text = "'\n\0'".char_list()
  escape = each(Escape.all)
  expect string_end(text, 0, escape) == 4 and string_end(text, 3, escape) is none
}

test "a string ends where decoding it does" (picks: List<u8>) {
  pairs: List<(Style, Escape)> = [
    (:json, :backslash),
    (:yaml_single, :doubling),
    (:shell_spliced, :splice),
    (:shell_single, :nothing),
  ]
  pieces = ["a", "'", "''", `"`, `\`, `\"`, `'\''`, `'"'"'`]
  body = picks.map(pick => pieces[pick % pieces.size]).join("").char_list()
  for (style, escape) in pairs {
    text = [quote_of(style)] + body
    layer = literal.decode(text, Opening { style, at: 0 }) catch _ { continue }
    expect string_end(text, 0, escape) == layer.span().end
  }
}
