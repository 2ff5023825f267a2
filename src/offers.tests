import ./samples { file_of, offered_files, opened, splice }

test "an apostrophe in the shell's single quotes has two ways in" {
  expect offered_files(opened(`'its $5'`, [:shell_single]), splice(2, 2, "'"))
    == [`"it's \$5"`, `'it'\''s $5'`]
}

test "a line break in YAML's single quotes needs double ones" {
  expect offered_files(opened(`'a''"b'`, [:yaml_single]), splice(0, 0, "\n")) == [`"\na'\"b"`]
}

test "what TOML's single quotes can't hold needs a JSON string, and never YAML's quotes" {
  (typed, file) = each(("'", `"'\\"`), ("\n", `"\n\\"`), ("\x7f", `"\u007f\\"`), ("\t", "'\t\\'"))
  expect offered_files(opened(`'\'`, [:toml_single]), splice(0, 0, typed)) == [file]
}

test "a switch keeps the outer layer's escapes" {
  expect offered_files(opened(`"'\u0041\/'"`, [:json, :shell_single]), splice(1, 1, "'"))
    == [`"\"\u0041'\/\""`, `"'\u0041'\\''\/'"`]
}

test "one paste can need a switch at two layers" {
  found = for_edit(opened("'a ''b'''", [:yaml_single, :shell_single]), splice(1, 1, "'\n"))
  expect found.map(offer => file_of(offer.outcome.value)) == [`"a \"b'\n\""`, `"a 'b'\\''\n'"`]
  expect found[0].switches
    == [Switch { depth: 2, style: :shell_double }, Switch { depth: 1, style: :json }]
}

test "a switch that would change the meaning isn't offered" {
  expect offered_files(opened(`'a'"$b"`, [:shell_single]), splice(0, 0, "'")) == [`''\''a'"$b"`]
  expect offered_files(opened(`"'$A'"`, [:shell_double, :shell_single]), splice(0, 0, "'"))
    == [`"''\\''$A'"`]
}

test "nothing is offered for a NUL in the shell" {
  expect offered_files(opened("'a'", [:shell_single]), splice(0, 0, "\0")).is_empty()
}

test "any other text gets in, through any layers" (any_styles: List<Style>, picks: List<u8>) {
  var current = Document.new([])
  for style in any_styles.filter(style => style.has_quotes()).first_items(4) {
    quote = samples.quote_of(style)
    current = copy for_edit(current, patch.insertion(0, [quote, quote]))[0].outcome.value
    current.enter(Opening { style, at: 0 })
  }

  typed = samples.awkward(picks).filter(char => char != '\0')
  found = for_edit(current, patch.insertion(0, typed))
  expect not found.is_empty()
  for offer in found {
    styles = offer.outcome.value.path().map(opening => opening.style)
    expect opened(file_of(offer.outcome.value), styles).text() == typed
  }
}

test "a switch doesn't swallow an expansion whose every character it would respell" {
  expect offered_files(opened(`"'$$'"`, [:shell_double, :shell_single]), splice(0, 0, "'"))
    == [`"''\\''$$'"`]
}

test "a switch keeps a line continuation between two characters that it respells" {
  expect offered_files(
    opened("\"'\\\n\\$'\"", [:shell_double, :shell_single]),
    splice(1, 1, "'"),
  )[0] == "\"\\\"\\\n\\\\\\$'\\\"\""
}
