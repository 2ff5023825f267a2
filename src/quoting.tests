import ./chars

fn spelled(style: Style, char: Char) -> Text { chars.to_text(style.spell(char)) }
fn first_token(style: Style, source: Str) -> Token { style.token_at(source.char_list(), 0) }

test "each style escapes only what it has to" {
  expect spelled(:json, '"') == `\"` and spelled(:json, '\n') == `\n`
  expect spelled(:json, '\x1b') == `\u001b` and spelled(:json, '\u{2028}') == `\u2028`
  expect spelled(:json, '/') == "/" and spelled(:json, '🐳') == "🐳"
  expect spelled(:yaml_single, '\'') == "''" and spelled(:yaml_single, '\\') == `\`
  expect spelled(:shell_single, '$') == "$" and spelled(:toml_single, '\\') == `\`
  expect spelled(:shell_double, '$') == `\$` and spelled(:shell_double, '\n') == "\n"
  expect spelled(:shell_spliced, '\'') == `'\''`
}

test "some styles can't hold some characters" {
  expect Style.all.filter(style => not style.can_hold('\'')) == [:shell_single, :toml_single]
  expect Style.all.filter(style => not style.can_hold('\n'))
    == [:yaml_single, :toml_single, :yaml_plain]
  expect Style.all.filter(style => style.can_hold('\0')) == [:json]
}

test "spellings that the editor never writes are read too" {
  expect first_token(:json, `\/`) == :char('/', 2)
  expect first_token(:json, `\b`) == :char('\x08', 2)
  expect first_token(:json, `\f`) == :char('\x0c', 2)
  expect first_token(:json, `\u00E9`) == :char('é', 6)
  expect first_token(:json, `\ud83d\uDC33`) == :char('🐳', 12)
  expect first_token(:shell_spliced, `'"'"'`) == :char('\'', 5)
  expect first_token(:shell_double, `\n`) == :char('\\', 1)
  expect first_token(:shell_double, "\\\n") == :filler
  expect first_token(:shell_double, `""`) == :filler
}

test "JSON's bad escapes and raw control characters are invalid" {
  source =
    each(`\x41`, `\'`, `\u12"`, `\u12g4`, `\ud83d"`, `\ud83d\u0041`, `\udc33\ud83d`, "\n", "\t")
  expect first_token(:json, source) == :invalid
}
