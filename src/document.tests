import random
import ./samples { awkward, file_of, opened, quote_of, splice }

const setting = `{0: "sh -c \"echo 'caf\u00E9 \/x'\""}`
const three_layers: List<Style> = [:json, :shell_double, :shell_single]

test "typing three layers deep puts back every escape, and respells nothing else" {
  before = opened(setting, three_layers)
  expect chars.to_text(before.text()) == "café /x"

  after = before.edited(splice(4, 5, `"$\`))
  expect chars.to_text(after.text()) == `café"$\/x`
  expect file_of(after) == `{0: "sh -c \"echo 'caf\u00E9\\\"\\$\\\\\/x'\""}`
}

test "deleting a character deletes its whole escape" {
  expect file_of(opened(setting, three_layers).edited(splice(3, 4, "")))
    == `{0: "sh -c \"echo 'caf \/x'\""}`
}

test "a line continuation beside the edit stays" {
  before = opened("\"a\\\nb\"", [:shell_double])
  expect file_of(before.edited(splice(0, 1, ""))) == "\"\\\nb\""
  expect file_of(before.edited(splice(1, 2, "c"))) == "\"a\\\nc\""
}

test "the caret has a place at every depth" {
  sample = opened(setting, three_layers)
  expect sample.carets(0) == [19, 13, 6, 0]
  expect sample.carets(7) == [32, 20, 13, 7]
}

test "a refusal names the layer that can't hold the character" {
  expect opened(setting, three_layers).edited(splice(0, 0, "it's")) fails Refusal.cannot_hold(
    3,
    '\'',
  )
  expect opened(`'echo "a"'`, [:yaml_single, :shell_double])
    .edited(splice(0, 0, "\n")) fails Refusal.cannot_hold(1, '\n')
}

// The plain way to write a file: quote the whole text again at each layer.
fn quoted_whole(text: [Char], styles: [Style]) -> List<Char>? {
  var quoted = copy text
  for style in reverse styles {
    if not quoted.all(char => style.can_hold(char)) { return none }
    quoted = [quote_of(style)] + quoted.flat_map(char => style.spell(char)) + [quote_of(style)]
  }

  quoted
}

test "edits give the same file as quoting the whole text again" (
  any_styles: List<Style>,
  edits: List<(u8, u8, List<u8>)>,
) {
  styles = any_styles.filter(style => style.has_quotes()).first_items(4)
  var current = opened(chars.to_text(quoted_whole([], styles) else return), styles)
  for (from, count, picks) in edits {
    text = copy current.text()
    start = from % (text.size + 1)
    end = min(start + count % 3, text.size)
    change = Splice { span: Span { start, end }, text: awkward(picks) }
    match quoted_whole(text[..start] + change.text + text[end..], styles) {
      some(file) => {
        current = current.edited(change)
        expect current.file == file
      }
      none => {
        expect current.edited(change) fails Refusal.cannot_hold(_, _)
      }
    }
  }
}

// One of the ways that a person or a tool might have written a character.
fn any_spelling(style: Style, char: Char, pick: Int) -> List<Char> {
  match (style, char) {
    (:json, _) if pick % 3 == 0 and Int(char) <= 0xffff =>
      "\\u{Int(char).hex(4).upper_ascii()}".char_list()
    (:json, '/') if pick % 3 == 1 => `\/`.char_list()
    (:shell_spliced, '\'') if pick % 2 == 0 => `'"'"'`.char_list()
    else => style.spell(char)
  }
}

test "every character outside an edit keeps its spelling in the file" (
  style_picks: List<u8>,
  picks: List<u8>,
  from: u8,
  count: u8,
) {
  universal: List<Style> = [:json, :shell_double, :shell_spliced]
  styles = style_picks.first_items(3).map(pick => universal[pick % 3])

  // Each piece is the file's spelling of one innermost character.
  var pieces = awkward(picks).filter(char => char != '\0').map(char => List.filled(1, char))
  var opening = List<Char>(), closing = List<Char>(), rng = random.new(from)
  for style in reverse styles {
    for edit piece in pieces {
      piece = piece.flat_map(char => any_spelling(style, char, rng.below(6)))
    }

    opening = [quote_of(style)] + opening.flat_map(char => style.spell(char))
    closing = closing.flat_map(char => style.spell(char)) + [quote_of(style)]
  }

  start = from % (pieces.size + 1)
  end = min(start + count % 3, pieces.size)
  before = opened(chars.to_text(opening + pieces.join([]) + closing), styles)
  expect before.edited(splice(start, end, "x")).file
    == opening + pieces[..start].join([]) + ['x'] + pieces[end..].join([]) + closing
}

test "a change of style keeps the file's spelling of all that both styles write alike" (
  outer_pick: u8,
  picks: List<u8>,
  seed: u8,
) {
  outer: Style = if outer_pick % 2 == 0 { :json } else { :shell_double }
  var before = List<Char>(), after = List<Char>(), rng = random.new(seed)
  for char in awkward(picks).filter(char => char is not '\0' | '\'') {
    written = any_spelling(outer, char, rng.below(6))
    is_escaped = char is '"' | '\\' | '$' | '`'
    before += written
    after += if is_escaped { outer.spell('\\') + outer.spell(char) } else { written }
    if outer is :shell_double and rng.below(3) == 0 {
      before += ['\\', '\n']
      after += ['\\', '\n']
    }
  }

  sample = opened(`"\/ '` + chars.to_text(before) + `' \/"`, [outer, :shell_single])
  expect file_of(sample.restyled(2, :shell_double)) == `"\/ \"` + chars.to_text(after) + `\" \/"`
}

test "taking the quotes off undoes a value's own escapes, and keeps an outer layer's" {
  before = opened(`"k\u003a \u0022caf\u00E9 \\u00E9\\/\\\"\\\\\" \u0023"`, [:json, :json])
  after = before.unquoted(Place {})
  expect file_of(after) == `"k\u003a caf\u00E9 é/\"\\ \u0023"` and after.text() == before.text()
}

test "quotes stay on a text that a plain value can't be" {
  unfit = each("", "no", "22:22", "a: b", "a #b", " a", "a ", "*a", `\"a\"`)
  expect opened("k: \"{unfit}\"", [:json]).unquoted(Place {}) fails Refusal.misfit(1, _)
  expect opened(each(`"a\n"`, `"a\tb"`, `"\u0085"`, `"a?"`), [:json])
    .unquoted(Place { is_in_brackets: true }) fails Refusal.cannot_hold(1, _)
}

test "quotes stay if an outer layer needs an escape in them" {
  expect opened(`'k: "it\u0027s"'`, [:shell_single, :json])
    .unquoted(Place {}) fails Refusal.cannot_hold(1, '\'')
  expect opened(`"k: '$(b ''c'')'"`, [:shell_double, :yaml_single])
    .unquoted(Place {}) fails Refusal.inside_expansion(1)
}

test "an escape that's undone neither starts nor lengthens an expansion" {
  (inside, plain) =
    each((`\u0024A`, `\$A`), (`$\u0041`, `\$A`), (`$A\u0042`, `$A""B`), ("$A", "$A"))
  before = opened(`"k: \"` + inside + `\""`, [:shell_double, :json])
  expect file_of(before.unquoted(Place {})) == "\"k: {plain}\""
}

// Writes a text inside other strings, in any of the ways that a person or a tool might have.
fn any_spelling_in(styles: [Style], text: [Char], edit rng: random.Rng) -> List<Char> {
  var written = copy text
  for style in reverse styles {
    written = written.flat_map(char => any_spelling(style, char, rng.below(6)))
  }

  written
}

test "taking the quotes off changes nothing else, however the outer layers spell it" (
  style_picks: List<u8>,
  is_double: Bool,
  picks: List<u8>,
  seed: u8,
) {
  universal: List<Style> = [:json, :shell_double, :shell_spliced]
  styles = style_picks.first_items(3).map(pick => universal[pick % 3])
  style: Style = if is_double { :json } else { :yaml_single }
  var rng = random.new(seed), head = List<Char>(), tail = List<Char>()
  for depth, outer in styles {
    head += any_spelling_in(styles[..depth], [quote_of(outer)], edit rng)
    tail = any_spelling_in(styles[..depth], [quote_of(outer)], edit rng) + tail
  }

  head += any_spelling_in(styles, "k/: &a  ".char_list(), edit rng)
  tail = any_spelling_in(styles, "  # it's /".char_list(), edit rng) + tail

  // A character that wasn't an escape of the value's own keeps its spelling too.
  var quoted = List<Char>(), plain = List<Char>()
  text = ['a'] + awkward(picks.first_items(20)).filter(char => not quoting.is_control(char)) + ['b']
  for char in text {
    own = any_spelling(style, char, rng.below(6))
    written = any_spelling_in(styles, own, edit rng)
    quoted += written
    plain += if own == [char] { written } else { spelled_in(styles, char) }
  }

  quote = any_spelling_in(styles, [quote_of(style)], edit rng)
  before = opened(chars.to_text(head + quote + quoted + quote + tail), styles + [style])
  expect before.unquoted(Place {}).file == head + plain + tail
}

fn spelled_in(styles: [Style], char: Char) -> List<Char> {
  var written: List<Char> = [char]
  for style in reverse styles {
    written = written.flat_map(each_char => style.spell(each_char))
  }

  written
}
