import ./found_string { Obstacle, Reading }
import ./quoting { Style }
import ./samples { cut_caret }
import ./yaml { Place }
import ./yaml_structure { Role }

fn reading_of(syntax: Syntax, sample: Str) -> (Text, Reading)? {
  (text, caret) = cut_caret(sample)
  string = try string_at(text, syntax, caret)
  (chars.to_text(text[string.span.start..string.span.end]), string.reading)
}

// Returns the string at the caret, which has to be one that opens.
fn found(syntax: Syntax, sample: Str) -> (Text, Style)? {
  (string, reading) = try reading_of(syntax, sample)
  :opens_as(style) = reading else panic("the string can't be opened")
  (string, style)
}

// Returns the string at the caret, if it can't be opened.
fn blocked(syntax: Syntax, sample: Str) -> (Text, Obstacle)? {
  some((string, :blocked(obstacle))) = reading_of(syntax, sample) else return none
  (string, obstacle)
}

test "a caret is in a string from one quote to the other" {
  expect found(:json, each(`["a", ^"b\""]`, `["a", "b\^""]`, `["a", "b\"^"]`)) == (`"b\""`, :json)
  expect found(:json, each(`["a"^, "b"]`, `["a",^ "b"]`, `["a", "b"]^`, "^")) is none
}

test "values are told from the words of a command" {
  expect found(:mixed, `CMD ["sh", "^a"]`) == (`"a"`, :json)
  expect found(:mixed, `{"k":"^a"}`) == (`"a"`, :json)
  expect found(:mixed, "args:\r\n  - '^it''s' # why\r\n") == ("'it''s'", :yaml_single)
  expect found(:mixed, `command: sh -c "^a"`) == (`"a"`, :shell_double)
  expect found(:mixed, `RUN [ "^a" = "b" ]`) == (`"a"`, :shell_double)
  expect found(:mixed, `RUN [ "a" = "^b" ]`) == (`"b"`, :shell_double)
  expect found(:mixed, "RUN echo \\\n  '^a'") == ("'a'", :shell_single)
  expect found(:shell, `echo key: "^a"`) == (`"a"`, :shell_double)
}

test "the shell's strings end where the shell ends them" {
  expect found(:shell, `echo 'it'\''^s' b`) == (`'it'\''s'`, :shell_spliced)
  expect found(:shell, `echo \" "$(cat "a")" '^b'`) == ("'b'", :shell_single)
  expect found(:shell, `echo "$(cat "a"^)"`) == (`"$(cat "a")"`, :shell_double)
  expect found(:shell, `echo \$'^a'`) == ("'a'", :shell_single)
  expect blocked(:shell, `echo $'a\'^b'`) == (`'a\'b'`, :dollar_quotes)
}

test "stray quotes and broken strings don't hide the next string" {
  expect found(:shell, "# don't\necho '^a'") == ("'a'", :shell_single)
  expect found(:mixed, "note: don't\nrun: '^a'") == ("'a'", :yaml_single)
  expect found(:json, "// 5\" disk\n\"^a\"") == (`"a"`, :json)
  expect found(:json, `["\q", "^a"]`) == (`"a"`, :json)
}

test "a quote in a JSON file's comment doesn't hide the next string" {
  comment = each(`/* 5" disk */`, "/*\n 5\"\n*/", "1,// 5\" disk\n")
  expect found(:json, `[` + comment + ` "^a"]`) == (`"a"`, :json)
}

test "no comment changes what's found after it in a JSON file" (picks: List<u8>, is_block: Bool) {
  words = picks.map(pick => punctuation[pick % punctuation.size]).join("")
  comment = if is_block { "/*{words}*/" } else { "//{words.replace("\n", " ")}\n" }
  expect found(:json, "[\"//\",\"/*\",{comment}\"^a\"]") == (`"a"`, :json)
}

test "a quote in a here-document or a comment doesn't hide the next string" {
  noise = each(
    "cat <<E\nit's\nE",
    "cat <<-'E' >b\n\t5\"\n\tE",
    "cat <<A \\\n  <<B\nit's\nA\n\"\nB",
    "b \"$(cat <<E\nit's\nE\n)\"",
    "b \"$(c # it's\n)\"",
    "b;# it's",
    "b `c # it's`",
    "b // 'c\nd'",
    "b \\ #'c\nd'",
    "b $((1 <<E)) <<<F",
  )
  expect found(:shell, "{noise}\necho '^a'\nF") == ("'a'", :shell_single)
}

test "a # or << in an expansion's braces is text, unless it's in a command there" {
  expect found(:shell, each(`b ${1%% #*}`, `b ${1:-<<E}`) + " \"\n'^a'\"\nE")
    == ("\"\n'a'\"", :shell_double)
  expect found(:shell, "b $\{1:- #\"\n'^a'\"}") == ("\"\n'a'\"", :shell_double)
  expect found(:shell, "b $\{1:-<<'E'\n\"^a\"\nE\n}") == (`"a"`, :shell_double)
  expect found(:shell, "b $\{1:-$(c # it's\n" + each("'^a')}", ")'^a'}")) == ("'a'", :shell_single)
  expect found(:shell, "b $\{\n# it's\nc '^a'") == ("'a'", :shell_single)
}

test "if only one shell can end a string, only double quotes open after it" {
  first = each(`b "${A:-it's}"`, `b "${A:-'"'}"`, `b "${A#$'\''}"`) + each("\n", "; ")
  expect found(:shell, first + `c "^a"`) == (`"a"`, :shell_double)
  expect blocked(:shell, first + "c '^a'") == ("a", :disputed_quotes)
}

test "if sh and bash end a string in different places, nothing opens until they're back in step" {
  line = "b \"$\{A:-it's}\"\n"
  expect blocked(:shell, line + each(`c "^a"`, "c '^a'") + "\n" + line) == ("a", :disputed_quotes)
  expect found(:shell, line + line + "c '^a'") == ("'a'", :shell_single)
  expect blocked(:shell, line + "c '}' \"d\" \"^a\" '\"'") == ("a", :disputed_quotes)
}

test "a quoted here-document is read by itself" {
  expect found(:shell, "cat <<'E'\n\{\"k\": \"^a\"}\nE") == (`"a"`, :json)
  expect found(:shell, "sh <<'E' '^a'\nit's\nE") == ("'a'", :shell_single)
}

test "in a YAML file, a quote opens a value only where a value starts" {
  before = each(
    "k: &name !!str ",
    "? ",
    "\u{feff}--- ",
    "a: the '90s\n  and 5\"\nk: ",
    "- a: |\n    \"it's\n\n  k: ",
    "&name a: >- # it's\n  'b\nk:\n  - ",
    "k: [a 'b, *name,",
    "k: \{\"a\":",
    "|\n'a\n---\n",
  )
  expect found(:yaml, before + `"^a"`) == (`"a"`, :json)
  expect found(:yaml, before + "'^a''b'") == ("'a''b'", :yaml_single)
}

test "a YAML value without quotes is a command, and a block goes by how it begins" {
  expect found(:plain_value, `test a = "^a"`) == (`"a"`, :shell_double)
  expect found(:yaml, each("k: >\n  echo\n  \"^a\"", "k: echo\n  \"^a\"")) == (`"a"`, :shell_double)
  expect found(:yaml, each("k: >\n  # why\n  - \"^a\"", "k: >\n  b = \"^a\"", `# k: "^a"`))
    == (`"a"`, :json)
}

test "a plain value is found from its first character to just after its last" {
  (before, after) = each(
    ("k: ", ""),
    ("- &r !t ", "  # c"),
    ("k:\r\n  ", "\r\n\r\nl: m"),
    ("? k\n: ", "\n  # c"),
    ("[k, ", ", l]"),
    ("[k: ", " ]"),
    ("\{k: [l], m: ", "\n}"),
    (`{"k":`, "}"),
    ("--- ", "\n..."),
  )
  expect found(:yaml, before + each("^a 'b'", "a '^b'", "a 'b'^") + after) == ("a 'b'", :yaml_plain)
}

test "what's around a plain value doesn't open it" {
  expect found(:yaml, each("k:^ a", "k: &^r a", "k: !t^ a", "k: a ^ # b", "k: a ^# b", "k: *^r"))
    is none
}

test "keys, > blocks and plain values over several lines aren't layers, but their strings are" {
  (before, after) = each(
    ("", ": b"),
    ("? ", "\n: b"),
    ("[", " : b]"),
    ("\{k: l, ", "}"),
    ("[:", "]"),
    ("k: ", "\n\n  b"),
    ("[b\n ", "]"),
    ("k: >\n  ", ""),
    ("k: >\n  l: ", ""),
    ("k: >\n  l: |\n    ", ""),
    ("? |\n  ", "\n: b"),
  )
  expect found(:yaml, before + "^c 'a'" + after) is none
  expect found(:yaml, before + "c '^a'" + after) == ("'a'", :shell_single)
}

test "a block is found from its header to its end, but not from the next key's line" {
  block = "| # c\n  'a'\n"
  at = each(0..=block.size)
  expect found(:yaml, "k: {block[..at]}^{block[at..]}" + each("", "\nl: m")) == (block, :yaml_block)
  expect found(
    :yaml,
    each("k:^ {block}", "k: {block}^l: m", "- k: |\n   a\n^  l: m", "k: {block}\n^\n"),
  ) is none
  expect found(:yaml, "k: {block} # '^b'") == ("'b'", :shell_single)
}

test "a string is found in a value that can't be opened" {
  expect found(:yaml, each("k: @b '^a'", "k: b\x1b '^a'")) == ("'a'", :shell_single)
}

test "a here-document's delimiter is no part of its YAML" {
  expect found(:shell, "cat <<-'E'\nk: ^a\n\tE\n") == ("a", :yaml_plain)
  expect found(:shell, "cat <<'E'\nk: a\n^E\n") is none
}

fn role(syntax: Syntax, sample: Str) -> Role? {
  (text, caret) = cut_caret(sample)
  string = string_at(text, syntax, caret) else panic("the sample has no string")
  string.role
}

test "a quoted value has the place of a plain value that stood there" {
  setting = each(
    "k: @",
    "- &a @  # c\r\n- b",
    "k:\n  @\n  # c\nl: m",
    "- k: @\n  l: m",
    "? k\n: @",
    "---\n@\n---\nb",
    "k: !!str @",
    "[@ , b]",
    "[k: @\n]",
    `{"k":@}`,
  )
  plain = string_at(setting.replace("@", "a").char_list(), :yaml, setting.find('@') else 0)
    else panic("there's no plain value")
  expect plain.reading == :opens_as(:yaml_plain)
  expect role(:yaml, setting.replace("@", each("'^a'", `"^a"`))) == :value(plain.place)
  expect role(:shell, "cat <<-'E'\n\tk: [\n\t'^a']\n\tE\n")
    == :value(Place { is_in_brackets: true, starts_line: true })
}

test "a quoted key isn't a value" {
  setting = each("@: b", "- @ : b", "k: l\n@:", "? @\n: b", "\{@}", "\{k: l, @\n: b}", `[@:"b"]`)
  expect role(:yaml, setting.replace("@", each("'^a'", `"^a"`))) == :key
}

test "a quoted value runs on if a plain value would take in what follows it" {
  expect role(:yaml, each("k: '^a'#c", "k: '^a' b", "k: '^a'\n  b", "['^a'\nb]", "['^a'\n: b]"))
    == :runs_on
}

test "a string has no role where no plain value would open" {
  (syntax, sample): (Syntax, Str) = each(
    (:yaml, "k: >\n  l: '^a'"),
    (:yaml, "k: |\n  \tl: '^a'"),
    (:yaml, "# k: '^a'"),
    (:yaml, "k: b\n  '^a'"),
    (:mixed, "k: '^a'"),
    (:json, `["^a"]`),
  )
  expect role(syntax, sample) is none
}

test "a TOML file's strings are TOML's wherever they stand" {
  before = each("", "[b.", "b=", "b = \{ c = ", `b = ['c\', `, "b=1#'\n", "# ", "b = \"c\n")
  expect found(:toml, before + `"^a" c`) == (`"a"`, :json)
  expect found(:toml, before + `'^a\' c`) == (`'a\'`, :toml_single)
  expect found(:toml, `# don't "^a"`) == (`"a"`, :json)
}

test "triple quotes that are never closed take the rest of a TOML file" {
  expect blocked(:toml, "b = '''\nc = \"^a\"") == ("'''\nc = \"a\"", :triple_quotes)
}

test "elsewhere, single quotes after an equals sign are TOML's if TOML can read them" {
  expect found(:mixed, each(`b = '^a\'`, "b =  '^a\\' # c\n")) == (`'a\'`, :toml_single)
  expect blocked(:mixed, "b = '''^a'''") == ("'''a'''", :triple_quotes)
  expect found(:mixed, "b = 'it''^s'") == ("'it''s'", :yaml_single)
  expect found(:mixed, each("b = ['^a']", "b: '^a'")) == ("'a'", :yaml_single)
  expect found(:mixed, each("b='^a'", "[ b = '^a' ]")) == ("'a'", :shell_single)
}

test "with the backtick for an escape, a Dockerfile has no strings but those of its lists" {
  top = each("#escape=`\n", "# check=a\r\n# Escape = ` \r\n")
  expect found(:dockerfile, top + each("WORKDIR c:\\\nCMD [\"^a\"]", "CMD`\n [`\n\"^a\"]"))
    == (`"a"`, :json)
  other = each(`# "^a"`, `ENV B="c:\" D="^a"`, "RUN b `\nCMD [\"^a\"]", "RUN <<E\nb '^a'\nE")
  expect blocked(:dockerfile, top + other) == ("a", :backtick_escape)
}

test "an escape directive counts only at the top of a Dockerfile" {
  top = each("\n#escape=`", "# a=b\n#escape=`", "FROM a\n#escape=`", `#escape=\`)
  expect found(:dockerfile, top + "\nARG B=\"^a\"") == (`"a"`, :docker_double)
}

test "whatever is found holds the caret" (syntax: Syntax, picks: List<u8>) {
  text = samples.awkward(picks)
  for caret in 0..=text.size {
    if string_at(text, syntax, caret) is some(string) {
      expect string.span.end <= text.size
      expect string.span.has(caret)
        or (caret == string.span.end and string.reading is :opens_as(:yaml_plain | :yaml_block))
    }
  }
}

const punctuation: List<Text> = [
  "\n",
  " ",
  "a",
  "'",
  "\"",
  `\`,
  "`",
  "#",
  "$(",
  ")",
  "<<a",
  "<<'a'",
  "\na\n",
  ": ",
  "- ",
  "|",
  "[",
  "]",
  "&",
  "---",
  "RUN ",
  "ENV ",
  `${`,
  "}",
]

test "text that's all structure has an answer at every caret" (syntax: Syntax, picks: List<u8>) {
  text = picks.map(pick => punctuation[pick % punctuation.size]).join("").char_list()
  for caret in 0..=text.size {
    if string_at(text, syntax, caret) is some(string) { expect string.span.end <= text.size }
  }
}

// All that's made of a text at one caret, but for the characters themselves.
fn outline(text: [Char], syntax: Syntax, caret: Size) -> (Found, List<Int>)? {
  string = try string_at(text, syntax, caret)
  reserved = string.enclosures.flat_map(around => around.reserved(text).map(part => part.size))
  (string.inside([]), reserved)
}

// Docker's own rules do take other spaces for blanks.
test "to YAML and the shell, any other kind of space is text, wherever it stands" (
  is_yaml: Bool,
  kind: u8,
  picks: List<u8>,
) {
  spaces = ["\u{a0}", "\u{1680}", "\u{2003}", "\u{202f}", "\u{205f}", "\u{3000}"]
  pieces =
    punctuation + ["§", "§", "§", "§#", ":§", "-§", "\n§", "§\n", "\n  ", "k: |\n ", "k: >\n "]
  sample = picks.first_items(30).map(pick => pieces[pick % pieces.size]).join("")
  text = sample.char_list()
  spaced = sample.replace("§", spaces[kind % spaces.size]).char_list()

  expect syntax_guess.for_contents(spaced) == syntax_guess.for_contents(text)
  syntax: Syntax = if is_yaml { :yaml } else { :shell }
  for caret in 0..=text.size {
    expect outline(spaced, syntax, caret) == outline(text, syntax, caret)
  }
}
