// A Session runs the view with no terminal.
import file_details
import system { FakeDisk }
import ./chars
import ./quoting
import ./samples { cut_caret, file_of }
import ./storage

with Fs, Disk, FileInfo, FileControl = FakeDisk.new()

const step_in = "\x0f"
const read_as = "\x14"
const unquote = "\x15"
const undo = "\x1a"
const redo = "\x19"
const save = "\x13"
const quit = "\x11"
const ctrl_a = "\x01"
const ctrl_c = "\x03"
const ctrl_h = "\x08"

const escape = "\x1b"
const enter = "\r"
const tab = "\t"
const backspace = "\x7f"
const delete = "\x1b[3~"
const alt_delete = "\x1b[3;3~"

const up = "\x1b[A"
const down = "\x1b[B"
const right = "\x1b[C"
const left = "\x1b[D"
const alt_left = "\x1b[1;3D"
const home = "\x1b[H"
const end = "\x1b[F"
const text_start = "\x1b[1;5H"
const text_end = "\x1b[1;5F"
const page_up = "\x1b[5~"

fn paste(text: Str) -> Text { "\x1b[200~{text}\x1b[201~" }

const nested = `{"cmd": "sh -c \"echo 'a^\\\\b'\""}`
const to_innermost = step_in.repeat(3)

// `original` is the text that the file was opened with.
data Screen { app: App, session: ui.Session, original: Text }

// Opens a sample as a file, and presses Right as far as its caret.
fn Screen.new(sample: Str, path: Path = "sample", size: (Int, Int) = (80, 24)) -> Screen {
  (text, caret) = cut_caret(sample)
  original = chars.to_text(text)
  Fs.write_file(path.display(), original)
  var screen = Screen { app: App.new(storage.open(path)), session: ui.Session.new(size), original }

  // This counts from the end, since the editor's text has no byte-order mark.
  goal = screen.app.editor.text().size - (text.size - caret)
  while screen.app.editor.caret < goal { _ = screen.press(right) }
  screen
}

// The keys come all at once, and then there's a pause.
fn Screen.press(edit self, keys: Str) -> Frame {
  @session.send_keys(keys, uses_alt: false)
  frame = @render()
  @session.advance(@session.next_timeout() else return frame)
  @render()
}

fn Screen.render(edit self) -> Frame {
  @session.render((edit provider) => with ui.View = edit provider { show(edit @app) })
}

fn Screen.file(self) -> Text { file_of(@app.editor.document.value) }
fn Screen.is_unchanged(self) -> Bool { @file() == @original }

test "there's a pane for each layer, with the caret's character marked in each" {
  var screen = Screen.new(nested, size: (80, 9))
  frame = screen.press(to_innermost)
  expect frame.text()
      .lines()[..8]
      .map(line => line.replace("─", "").replace("━", "").words().list().join(" "))
    == [
      "sample line 1, column 25",
      screen.original,
      "1: JSON string line 1, column 15",
      `sh -c "echo 'a\\b'"`,
      "2: shell double quotes line 1, column 8",
      `echo 'a\b'`,
      "3: shell single quotes line 1, column 2",
      `a\b`,
    ]
  expect ui.highlighted_text(frame).lines() == [`\\\\`, `\\`, `\`]
  expect frame.cursor == (2, 7)
}

test "typing, pasting and deleting show at once in the file's pane" {
  var screen = Screen.new(nested)
  frame = screen.press(to_innermost + backspace + "\"" + paste("x\ry") + delete)
  expect frame.text().contains(`{"cmd": "sh -c \"echo '\\\"x\nyb'\""}`)
  expect not screen.press(escape + escape).text().contains("2: shell")
}

test "a string that can't be opened says why" {
  (sample, reason) = each(
    ("ab^c", "isn't in a quoted string"),
    (`"a^bc`, "no closing quote"),
    (`"a^\q"`, "an unknown escape at line 1, column 3"),
    (`$'^a'`, "can't read bash's"),
    (`a ^"$(b "c")"`, "quotes of its own"),
  )
  var screen = Screen.new(sample)
  expect screen.press(step_in).text().contains(reason)
  expect not screen.press(left).text().contains(reason)
}

test "a screen of any size can be drawn" {
  var screen = Screen.new(nested, size: (each(0, 1, 3, 20), each(0..6)))
  _ = screen.press(to_innermost + "🐳" + up + down)
  expect screen.file().contains("a🐳")
}

test "an apostrophe waits for another style, which the panes preview" {
  var screen = Screen.new("echo 'it^'")
  frame = screen.press(step_in + "'")
  expect frame.text().contains("Layer 1 (shell single quotes) can't hold an apostrophe.")
  expect frame.text().contains(`echo "it'"`) and screen.file() == "echo 'it'"

  expect screen.press(down + "s").text().contains(`echo 'it'\''s'`) and screen.file() == "echo 'it'"
  _ = screen.press(enter + "!")
  expect screen.file() == `echo 'it'\''s!'`
}

test "the offer that's accepted is the one that was shown, with all that was typed meanwhile" {
  var screen = Screen.new(`["x", 'a ''^b''', "y"]`)
  (keys, listed, file) = each(
    ("", "shell double quotes for layer 2", `["x", "a \"'\ncb\"", "y"]`),
    (down, `shell single quotes with '\'' for layer 2`, `["x", "a ''\\''\ncb'", "y"]`),
  )

  frame = screen.press(step_in + step_in + "'" + keys + paste("\rc"))
  expect frame.text().contains("▸ {listed}, and JSON string for layer 1")
  expect frame.text().contains(file) and not screen.app.is_modified()
  _ = screen.press(enter)
  expect screen.file() == file
}

test "declining the offer, or deleting what needed it, changes nothing" {
  var screen = Screen.new(nested)
  before = screen.press(to_innermost).text()
  expect screen.press("'s" + each(escape, backspace + backspace)).text() == before
    and screen.is_unchanged()
}

test "Delete carries a waiting edit on, and Esc drops all of it" {
  (keys, file) = each((enter, `echo "'s"`), (backspace, "echo 's'"), (escape, "echo 'his'"))
  var screen = Screen.new("echo '^his'", "a.sh")
  expect screen.press(step_in + "'" + delete + delete).text().contains(`echo "'s"`)
  expect screen.file() == "echo 'his'"
  _ = screen.press(keys)
  expect screen.file() == file and screen.app.question is none
  _ = screen.press(undo)
  expect screen.file() == "echo 'his'"
}

test "a waiting edit stops at the end of the text, and at an expansion" {
  (sample, file) = each((`a "'^hi'"`, `a "\"'\""`), (`a "'^hi$B'"`, `a "''\\''$B'"`))
  var screen = Screen.new(sample, "a.sh")
  _ = screen.press(step_in + step_in + "'" + delete.repeat(4) + enter)
  expect screen.file() == file
}

test "a paste that no style can hold is refused whole" {
  var screen = Screen.new(nested)
  expect screen.press(to_innermost + paste("a\0")).text().contains("can't hold U+0000")
  expect screen.is_unchanged() and screen.app.question is none
}

test "a refusal names what no style can get past, and not what another style would hold" {
  (sample, typed, reason) = each(
    ("echo '^a'", "'" + paste("\0"), "can't hold U+0000"),
    ("# echo '^a'", paste("it's\r"), "would break the comment"),
  )
  var screen = Screen.new(sample)
  _ = screen.press(step_in + typed)
  expect screen.app.notice.contains(reason) and screen.is_unchanged()
}

test "a refusal stays on the screen until typing stops" {
  var screen = Screen.new("# '^a'")
  expect screen.press(step_in + "b" + enter + "c").text().contains("would break the comment")
  expect not screen.press(left).text().contains("would break") and screen.file() == "# 'bca'"
}

test "quitting asks before it loses changes" {
  var screen = Screen.new("^")
  expect screen.press("x" + each(quit, ctrl_c)).text().contains("lose your changes?")
  expect screen.press("n").text().contains("(modified)") and not screen.session.has_quit()
  _ = screen.press(quit + "y")
  expect screen.session.has_quit() and Fs.files["sample"] == ""
}

test "saving asks before it replaces what another editor saved" {
  var mine = Screen.new("^"), theirs = Screen.new("^")
  _ = theirs.press("theirs" + save)
  expect mine.press("mine" + save).text().contains("Overwrite it?")
  expect mine.press("n").text().contains("(modified)") and Fs.files["sample"] == "theirs"
  expect mine.press(save + "y").text().contains("Saved.") and Fs.files["sample"] == "mine"
  expect mine.press("!" + save).text().contains("Saved.") and Fs.files["sample"] == "mine!"
}

fn mode_of(path: Path) -> Int? { file_details.metadata(path, follow: true)?.mode }

test "saving a read-only file asks, and that yes doesn't overwrite another program's change" {
  Fs.ignores_modes = each(true, false)  // as for root, and for the file's owner
  var screen = Screen.new(`{"a":"^hi"}`, "a.json")
  file_details.chmod("a.json", 0o444)
  expect screen.press(step_in + "x" + save).text().contains("read-only")
  expect screen.press("n").text().contains("(modified)") and Fs.files["a.json"] == `{"a":"hi"}`

  Fs.write_file("a.json", "theirs")
  expect screen.press(save + "y").text().contains("Overwrite it?")
  expect screen.press("n").text().contains("(modified)")
  expect Fs.files["a.json"] == "theirs" and mode_of("a.json") == 0o444

  expect screen.press(save + "yy").text().contains("Saved.")
  expect Fs.files["a.json"] == `{"a":"xhi"}` and mode_of("a.json") == 0o444
}

type Happening = saves | says_yes | says_no | is_locked | is_unlocked | is_changed

test "a read-only or changed file is replaced only after a yes to that, in the same save" (
  is_root: Bool,
  happenings: List<Happening>,
) {
  var screen = Screen.new("^old"), shown = "", mode = 0o644, is_theirs = false
  var may_replace_read_only = false, may_overwrite = false
  file_details.chmod("sample", mode)
  for index, happening in happenings + [:says_no, :saves, :says_yes, :says_yes] {
    if happening is :is_locked | :is_unlocked {
      mode = if happening == :is_unlocked { 0o640 } else { [0o444, 0o400, 0o555][index % 3] }
      file_details.chmod("sample", mode)
      continue
    }

    if happening == :is_changed {
      Fs.ignores_modes = true
      Fs.write_file("sample", "theirs {index}")
      is_theirs = true
      continue
    }

    // Any key but y is a no. If there's no question, y and n are typed.
    is_yes = happening == :says_yes
    may_replace_read_only = is_yes and (may_replace_read_only or shown.contains("read-only"))
    may_overwrite = is_yes and shown.contains("Overwrite it?")
    Fs.ignores_modes = is_root
    before = copy Fs.files["sample"]
    shown = screen.press(if happening == :saves { save } else if is_yes { "y" } else { "n" }).text()

    expect mode_of("sample") == mode and not shown.contains("Not saved")
    if shown.contains("Saved.") {
      expect mode == 0o644 or mode == 0o640 or may_replace_read_only
      expect may_overwrite or not is_theirs
      expect Fs.files["sample"] == screen.file().bytes
      (is_theirs, may_replace_read_only) = (false, false)
    } else {
      expect Fs.files["sample"] == before
    }
  }

  expect not is_theirs and screen.app.question is none
}

test "a save that fails says so, and keeps both the file and the changes" {
  var screen = Screen.new("^old")
  Fs.free_bytes = 0
  shown = screen.press("x" + save).text()
  expect shown.contains("Not saved")
    and shown.contains("(modified)")
    and Fs.files["sample"] == "old"
}

test "undo brings back an escape's own spelling, and the layer that it was in" {
  var screen = Screen.new(`"\u00E9^"`)
  _ = screen.press(step_in + backspace + escape + undo)
  expect screen.file() == `"\u00E9"`
    and screen.app.editor.depth() == 1
    and screen.app.editor.caret == 1
  _ = screen.press("x" + redo)
  expect screen.file() == `"\u00E9x"`
}

test "a key that changes nothing leaves redo alone" {
  var screen = Screen.new("echo '^'")
  _ = screen.press(step_in + "a" + undo)
  _ = screen.press(each(backspace, delete, "'" + backspace) + redo)
  expect screen.file() == "echo 'a'"
}

test "an apostrophe in TOML's single quotes waits for a JSON string" {
  start = each("", "patch: |\n  [plugins.cri]\n  ")
  path: Path = if start.is_empty() { "config.toml" } else { "kind.yaml" }
  var screen = Screen.new(start + `a = 'c:\^hi'`, path)
  depth = if start.is_empty() { 1 } else { 2 }
  expect screen.press(step_in.repeat(depth) + "it's ")
    .text()
    .contains("▸ JSON string for layer {depth}")
  expect screen.file() == start + `a = 'c:\ithi'`
  _ = screen.press(enter + save)
  expect Fs.files[path.display()] == (start + `a = "c:\\it's hi"`).bytes
}

test "double quotes in a TOML file's inline table are a JSON string" {
  var screen = Screen.new(`a = { b = "^hi" }`, "config.toml")
  _ = screen.press(step_in + "$5 " + save)
  expect Fs.files["config.toml"] == `a = { b = "$5 hi" }`
}

test "nothing opens between TOML's triple quotes, but what follows them does" {
  var screen = Screen.new("a = \"\"\"\nsay \"^hi\"\n\"\"\"\nb = 'hi'", "config.toml")
  expect screen.press(step_in).text().contains("triple quotes can't be opened")
  expect screen.app.editor.depth() == 0
  expect screen.press(down + down + step_in).text().contains("1: TOML single quotes")
}

test "JSON after a YAML value's first NAME= is JSON, but a later word is the shell's" {
  (sample, title, saved) = each(
    ("args:\n" + `  - --config={"a":"^hi"}`, "JSON string", `"$5 hi"`),
    (`command: echo A="^hi"`, "shell double quotes", `"\$5 hi"`),
  )
  var screen = Screen.new(sample, "pod.yaml")
  expect screen.press(step_in + step_in + "$5 " + save).text().contains("2: {title}")
  expect Fs.files["pod.yaml"] == screen.original.replace(`"hi"`, saved).bytes
}

fn Screen.offers(self) -> List<Text> {
  some(:which_style(choice)) = @app.question else return []
  choice.offers.map(offer => messages.offer(offer))
}

test "a plain value opens before its string, and is offered quotes for a colon and a space" {
  (keys, file) = each(
    (enter, "command: 'curl -H ''Accept: text/plain'' x'  # ping\n"),
    (down + enter, "command: \"curl -H 'Accept: text/plain' x\"  # ping\n"),
  )
  var screen = Screen.new("command: curl -H 'Accept^' x  # ping\n", "a.yml")
  shown = screen.press(step_in + step_in).text()
  expect shown.contains("1: YAML plain value") and shown.contains("2: shell single quotes")
  expect shown.lines().any(line => line.trim() == "curl -H 'Accept' x")

  expect screen.press(": text/plain").text().contains("(YAML plain value) can't hold ': '.")
  expect screen.file() == "command: curl -H 'Accept:' x  # ping\n"
  expect screen.offers() == ["YAML single quotes for layer 1", "JSON string for layer 1"]
  _ = screen.press(keys)
  expect screen.file() == file
}

test "an edit that's unfit only halfway costs no quotes, and is undone as one" {
  var screen = Screen.new("run: make all^\n", "a.yml")
  expect screen.press(step_in + " ").text().contains("Use another style?")
  expect not screen.press("c").text().contains("Use another style?")
  _ = screen.press("heck")
  expect screen.file() == "run: make all check\n"

  expect screen.press(home + delete.repeat(4)).text().contains("can't start with a space")
  expect screen.file() == "run: e all check\n"
  _ = screen.press(delete)
  expect screen.file() == "run: all check\n" and screen.app.question is none
  _ = screen.press(undo)
  expect screen.file() == "run: e all check\n"
}

test "a plain value stays a string, and one that isn't doesn't open" {
  var screen = Screen.new("restart: &r none^\nport: 8080\n", "a.yml")
  _ = screen.press(step_in + backspace + backspace)
  expect screen.file() == "restart: &r non\nport: 8080\n"
  _ = screen.press(enter)
  expect screen.file() == "restart: &r 'no'\nport: 8080\n"

  expect screen.press(escape + down + left + step_in)
    .text()
    .contains("doesn't read this value as a string")
  expect screen.app.editor.depth() == 0
}

test "Backspace carries a waiting edit on, as far as the start of the value" {
  var screen = Screen.new("a: b c^\n", "a.yml")
  _ = screen.press(step_in + backspace + backspace)
  expect screen.file() == "a: b\n"
  expect screen.press(backspace + backspace).text().contains("can't be without text")
  _ = screen.press("d")
  expect screen.file() == "a: d\n"
}

test "each offer lists a change to the plain value and one to the string in it" {
  var screen = Screen.new("test: [CMD, echo '^hi']\n", "a.yml")
  _ = screen.press(step_in + step_in + "it's,")
  expect screen.offers() == [
    "shell double quotes for layer 2, and YAML single quotes for layer 1",
    "shell double quotes for layer 2, and JSON string for layer 1",
    `shell single quotes with '\'' for layer 2, and YAML single quotes for layer 1`,
    `shell single quotes with '\'' for layer 2, and JSON string for layer 1`,
  ]

  // Typing on keeps the selection.
  _ = screen.press(each(" " + down, down + " ") + enter)
  expect screen.file() == `test: [CMD, "echo \"it's, hi\""]` + "\n"
}

test "a plain value opens in a string that's read as YAML" {
  (sample, file) = each((`a "k: ^hi $V"`, `a "k: '*hi $V'"`), ("a 'k: ^hi'", `a 'k: "*hi"'`))
  var screen = Screen.new(sample, "a.sh")
  _ = screen.press(step_in + step_in + "*" + enter)
  expect screen.file() == file
}

fn underlined(frame: Frame) -> Text {
  frame.runs().join([]).filter(run => run.style.underline).map(run => copy run.text).join("")
}

test "a string in a block takes line breaks, which end as the file's lines do" {
  line_break = each("\n", "\r\n")
  var screen =
    Screen.new("args:\n- |\n  sh -c 'echo ^hi'\n  exit\n".replace("\n", line_break), "a.yml")
  _ = screen.press(step_in + step_in)
  for key in ["a", enter, enter, "b", " "] {
    _ = screen.press(key)
    expect screen.app.question is none
  }

  expect screen.file()
    == "args:\n- |\n  sh -c 'echo a\n\n  b hi'\n  exit\n".replace("\n", line_break)
  expect screen.app.editor.document.layers.map(layer => chars.to_text(layer.text))
    == ["sh -c 'echo a\n\nb hi'\nexit\n", "echo a\n\nb hi"]
}

test "a space before a block's first text needs a JSON string, or a digit in the header" {
  var screen = Screen.new("a: ^|  # boot\n  one\n  two\nb: 2\n", "a.yml")
  expect screen.press(step_in).text().contains("1: YAML block")
  expect screen.app.editor.caret == 0
  _ = screen.press(" ")
  expect screen.offers() == ["JSON string for layer 1"]
  _ = screen.press(enter)
  expect screen.file() == "a: \" one\\ntwo\\n\"  # boot\nb: 2\n"

  screen = Screen.new("a: ^|2  # boot\n  one\n  two\nb: 2\n", "a.yml")
  _ = screen.press(step_in + " ")
  expect screen.file() == "a: |2  # boot\n   one\n  two\nb: 2\n" and screen.app.question is none
}

test "a tab before a block's first text needs a JSON string, or a digit in the header" {
  var screen = Screen.new("a: |\n  ^one\n", "a.yml")
  expect screen.press(step_in + tab).text().contains("can't start with a tab")
  expect screen.file() == "a: |\n  one\n" and screen.offers() == ["JSON string for layer 1"]
  _ = screen.press(enter)
  expect screen.file() == `a: "\tone\n"` + "\n"

  screen = Screen.new("a: |2\n  ^one\n", "a.yml")
  _ = screen.press(step_in + tab)
  expect screen.file() == "a: |2\n  \tone\n" and screen.app.question is none
}

test "a block that starts with a tab doesn't open, but its strings do" {
  var screen = Screen.new("a: |^\n  \techo 'b\n  hi'\n", "a.yml")
  expect screen.press(step_in).text().contains("can't start with a tab")
  expect screen.app.editor.depth() == 0

  screen = Screen.new("a: |\n  \techo 'b\n  ^hi'\n", "a.yml")
  expect screen.press(step_in + "c").text().contains("1: shell single quotes")
  expect screen.press(enter).text().contains("the YAML block would misread that")
  expect screen.file() == screen.original.replace("hi", "chi")
}

test "an edit waits with no offer if only a block's final line breaks don't suit it" {
  var screen = Screen.new("a: |\n  one^\n\nb: 2\n", "a.yml")
  _ = screen.press(step_in)
  expect screen.app.editor.text() == "one\n".char_list()

  frame = screen.press("\r\r")
  expect frame.text().contains("has to end with just one line break")
  expect not frame.text().contains("another style") and screen.is_unchanged()
  expect frame.text().lines()[11..16].map(line => line.trim())[1..] == ["one↵", "↵", "↵", ""]
  expect frame.cursor == (1, 14)

  (keys, file) = each(
    ("two", "a: |\n  one\n\n  two\n\nb: 2\n"),
    (escape, screen.original),
    (backspace + backspace, screen.original),
  )
  _ = screen.press(keys)
  expect screen.file() == file and screen.app.question is none
}

test "text after a block's last line break waits for one of its own" {
  var screen = Screen.new("a: |^\n  one\nb: 2\n", "a.yml")
  expect screen.press(step_in + down + "two").text().contains(" two")
  expect not screen.app.is_modified()
  _ = screen.press(enter)
  expect screen.file() == "a: |\n  one\n  two\nb: 2\n"
  _ = screen.press(undo)
  expect not screen.app.is_modified()
}

test "a waiting edit gets an offer once more than its final line breaks are unfit" {
  var screen = Screen.new("a: |^\n  b\n", "a.yml")
  _ = screen.press(step_in + end + delete)
  expect screen.app.question is some(:final_breaks(_, _))
  _ = screen.press(backspace)
  expect screen.offers() == ["JSON string for layer 1"]
  _ = screen.press("c")
  expect screen.app.question is some(:final_breaks(_, _))
  _ = screen.press(enter)
  expect screen.file() == "a: |\n  c\n"
}

test "an outer block's final line breaks can make an edit wait" {
  var screen = Screen.new("a: |\n  b: |+\n    ^hi\n", "a.yml")
  expect screen.press(step_in + step_in + end + enter)
    .text()
    .contains("Layer 1 (YAML block) has to end")
  _ = screen.press("c")
  expect screen.file() == "a: |\n  b: |+\n    hi\n    c\n"
}

test "a block with no text says so" {
  var screen = Screen.new("a: |+^\n\nb: 2\n", "a.yml")
  expect screen.press(step_in).text().contains("has no text") and screen.app.editor.depth() == 0
}

test "a new line in two blocks is indented for both, and an expansion there stays live" {
  var screen = Screen.new("app.yaml: |\n  run: |-\n    echo \"^hi $V\"\n", "a.yml")
  expect underlined(screen.press(step_in.repeat(3) + "$5" + enter)) == "$V"
  expect screen.app.editor.document.layers.map(layer => layer.opening.style)
    == [:yaml_block, :yaml_block, :shell_double]
  expect screen.file() == "app.yaml: |\n  run: |-\n    echo \"\\$5\n    hi $V\"\n"
}

test "Ctrl-U takes a value's quotes off, as one step, and the pane stays open" {
  var screen = Screen.new("command: 'make ^all'  # build\n", "a.yml")
  expect screen.press(step_in + unquote).text().contains("1: YAML plain value")
  expect screen.file() == "command: make all  # build\n" and screen.app.question is none
  expect screen.app.editor.document.value.carets(screen.app.editor.caret) == [14, 5]

  expect screen.press(undo).text().contains("1: YAML single quotes") and screen.is_unchanged()
  expect screen.press(redo + "-j ").text().contains("1: YAML plain value")
  expect screen.file() == "command: make -j all  # build\n"
  _ = screen.press("#")
  expect screen.offers() == ["YAML single quotes for layer 1", "JSON string for layer 1"]
}

// Presses Ctrl-U where it has to change nothing, and returns the screen's text.
fn Screen.refuses_unquote(edit self) -> Text {
  before = copy @app.editor
  shown = @press(unquote).text()
  expect @app.editor.document.value == before.document.value and @app.editor.caret == before.caret
  expect @app.question is none
  shown
}

test "Ctrl-U undoes the escapes, and keeps the anchor" {
  var screen = Screen.new(`- &c "^echo \"it's\" a\\b"` + "\n", "a.yml")
  _ = screen.press(step_in + unquote)
  expect screen.file() == `- &c echo "it's" a\b` + "\n"
  expect screen.refuses_unquote().contains("has no quotes to take off")
  _ = screen.press(undo)
  expect screen.is_unchanged()
}

test "Ctrl-U is for the innermost pane, and a list item keeps the rules of its brackets" {
  var screen = Screen.new("test: [CMD, 'echo ''^hi''']\n", "a.yml")
  expect screen.press(step_in + step_in).text().contains("2: shell single quotes")
  expect screen.refuses_unquote().contains("isn't read as a YAML value")
  _ = screen.press(escape + unquote)
  expect screen.file() == "test: [CMD, echo 'hi']\n"
  expect screen.press(",").text().contains("can't hold ','")
}

test "Ctrl-U works in a block, and keeps its line endings" {
  var screen = Screen.new("app.yaml: |\r\n  image: \"ngin^x:1.25\"\r\n  user: 'web'\r\n", "a.yml")
  _ = screen.press(step_in + step_in + unquote)
  expect screen.file() == "app.yaml: |\r\n  image: nginx:1.25\r\n  user: 'web'\r\n"
}

test "Ctrl-U works wherever text is read as YAML" {
  (path, around, depth): (Path, Str, Int) = each(
    ("a.json", `{"a": "k: @\n"}`, 2),
    ("a.toml", `a = "- @"`, 2),
    ("a.sh", "cat <<'E'\nk: @\nE\n", 1),
    ("Dockerfile", "COPY <<'E' /a\nk: @\nE\n", 1),
    ("a.yml", "a: |\n  b: |-\n    k: [\n    @\n    ]\n", 3),
  )
  var screen = Screen.new(around.replace("@", "'^hi'"), path)
  _ = screen.press(step_in.repeat(depth) + unquote)
  expect screen.file() == around.replace("@", "hi") and screen.app.editor.depth() == depth
}

test "Ctrl-U changes nothing but a quoted YAML value, and says why" {
  (path, line, keys, reason): (Path, Str, Text, Str) = each(
    ("a.yml", "a: '^hi'", "", "Step into a quoted YAML value first"),
    ("a.yml", `"^hi": app`, step_in, "This is a key"),
    ("a.yml", "a: ^hi", step_in, "has no quotes"),
    ("a.yml", "a: |\n  ^hi", step_in, "has no quotes"),
    ("a.json", `{"a": "^hi"}`, step_in, "isn't read as a YAML value"),
    ("a.toml", "a = '^hi'", step_in, "isn't read as a YAML value"),
    ("Dockerfile", `ENV A="^hi"`, step_in, "isn't read as a YAML value"),
    ("a.txt", "a: '^hi'", step_in, "isn't read as a YAML value"),
    ("a.yml", "a: >\n  b: '^hi'", step_in, "isn't read as a YAML value"),
    ("a.yml", "a: |\n  \{\"b\": \"^hi\"}", step_in + step_in, "isn't read as a YAML value"),
    ("a.yml", "a: '^hi'", step_in + read_as, "isn't read as a YAML value"),
  )
  var screen = Screen.new("{line}\n", path)
  _ = screen.press(keys)
  expect screen.refuses_unquote().contains(reason)
}

test "Ctrl-U leaves the quotes that a value needs, and says why" {
  (line, reason) = each(
    ("a: '^no'", "A YAML plain value wouldn't be read as a string."),
    ("a: !!binary '^aaaa'", "A YAML plain value wouldn't be read as a string."),
    ("a: '^'", "A YAML plain value can't be without text."),
    ("a: '^b: c'", "A YAML plain value can't hold ': '."),
    ("a: ['^b,c']", "A YAML plain value can't hold ','."),
    (`a: "^b\n"`, "A YAML plain value can't hold a line break."),
    ("---\n'^--- b'", "A YAML plain value can't start with '-'."),
    ("a: '^b'#c", "The value would run into the text after it."),
  )
  var screen = Screen.new("{line}\n", "a.yml")
  _ = screen.press(step_in)
  expect screen.refuses_unquote().contains("The quotes stay. {reason}")
}

test "Ctrl-U leaves the quotes that the text around the YAML needs, and offers nothing" {
  (sample, depth, reason) = each(
    (`a 'k: "^hi\u0027"'`, 2, "Layer 1 (shell single quotes) can't hold an apostrophe."),
    (`a "k: '^hi $(b ''c'')'"`, 2, "The shell expands this."),
    ("cat <<'E'\nk: [\n^'E'\n]\nE\n", 1, "The here-document would misread that line"),
  )
  var screen = Screen.new(sample, "a.sh")
  _ = screen.press(step_in.repeat(depth))
  expect screen.refuses_unquote().contains(reason)
}

test "a refused Ctrl-U leaves redo alone, and a tag can let it through" {
  var screen = Screen.new("a: '^80'\nb: !!str '80'\n", "a.yml")
  _ = screen.press(step_in + "x" + undo + unquote + redo)
  _ = screen.press(escape + down + end + left + step_in + unquote)
  expect screen.file() == "a: 'x80'\nb: !!str 80\n"
}

test "Ctrl-U takes off the quotes that an offer put on" {
  var screen = Screen.new(each("a: ^hi # c\n", "a: |- # c\n  ^hi\n"), "a.yml")
  _ = screen.press(step_in + " " + enter + backspace + unquote)
  expect screen.file() == "a: hi # c\n"
}

test "Ctrl-U is ignored while an edit waits" {
  (sample, keys) = each(("a: '^hi'\n", enter), ("a: |\n  ^hi\n", end + enter))
  var screen = Screen.new(sample, "a.yml")
  before = screen.press(step_in + keys).text()
  expect screen.press(unquote).text() == before
  expect screen.app.question is not none and screen.is_unchanged()
}

test "the line of keys lists Ctrl-U, and fits 80 columns" {
  var screen = Screen.new("^")
  line = screen.press("").text().lines()[23]
  expect line.starts_with("^O") and line.contains("^U unquote") and line.contains("^Q quit")
}

test "a backtick is plain text in Docker's double quotes, but not in the shell's" {
  (start, saved) =
    each(("LABEL d=", "\"`make` \\$5 hi $V\""), ("RUN echo ", "\"\\`make\\` \\$5 hi $V\""))
  var screen = Screen.new(start + `"^hi $V"`, "Dockerfile")
  expect underlined(screen.press(step_in + "`make` $5 " + save)) == "$V"
  expect Fs.files["Dockerfile"] == (start + saved).bytes
}

test "a label with a lone backtick opens" {
  var screen = Screen.new("LABEL d=\"^hi `\"", "Dockerfile")
  expect screen.press(step_in).text().contains("1: Docker double quotes")
}

test "if a Dockerfile's escape is the backtick, only its JSON lists open" {
  var screen = Screen.new("# escape=`\nENV A=\"^hi\"\nCMD [\"hi\"]", "Dockerfile")
  expect screen.press(step_in).text().contains("escape character is the backtick")
  expect screen.app.editor.depth() == 0
  expect screen.press(down + step_in).text().contains("1: JSON string")
}

test "a byte-order mark stays first" {
  (keys, saved) =
    each((text_start + left + backspace + "b: 2" + enter, "b: 2\na: 1"), (delete, ": 1"))
  var screen = Screen.new("\u{feff}^a: 1\n", "a.yml")
  _ = screen.press(keys + save)
  expect Fs.files["a.yml"] == "\u{feff}{saved}\n".bytes
}

test "a script that starts by giving a variable a default is a command" {
  var screen = Screen.new("run: |\n  : \"$\{A:=1}\"\n  echo \"^hi\"\n", "a.yml")
  expect screen.press(step_in + step_in).text().contains("2: shell double quotes")
  _ = screen.press("a: ")
  expect screen.app.question is none and screen.file() == screen.original.replace("hi", "a: hi")

  screen = Screen.new("run: |\n  : \"$\{A:=^1}\"\n  echo \"hi\"\n", "a.yml")
  _ = screen.press(step_in + step_in)
  expect screen.press("$").text().contains("The shell expands this.")
  expect screen.refuses_unquote().contains("isn't read as a YAML value")
  expect screen.is_unchanged()
}

test "a script that starts with a banner or a test is a command" {
  first = each("echo === Go ===", `[ "a" = "$A" ]`)
  var screen =
    Screen.new("run: |\n  {first}\n  cat <<EOF\n  \{\"name\": \"^hi\"}\n  EOF\n", "a.yml")
  expect screen.press(step_in).text().contains("1: YAML block")
  expect screen.press(step_in).text().contains("an unquoted here-document can't be opened")
  expect screen.app.editor.depth() == 1
}

test "a test of one string is a command, but a list with blanks in it is JSON" {
  var screen = Screen.new(`{"c": "[ '^hi' ] && x"}`, "a.json")
  expect screen.press(step_in + step_in).text().contains("2: shell single quotes")
  expect screen.press("'").text().contains("Use another style?") and not screen.app.is_modified()

  screen = Screen.new(`{"c": "[ \"a\", \"^hi\" ]"}`, "a.json")
  expect screen.press(step_in + step_in + "$").text().contains("2: JSON string")
  expect screen.file() == `{"c": "[ \"a\", \"$hi\" ]"}`
}

test "a no-break or ideographic space is part of a plain value" {
  space = each("\u{a0}", "\u{3000}")
  (value, keys, saved): (Str, Text, Str) = each(
    ("^Build_#12 failed", "CI: " + enter, "'CI: Build_#12 failed'"),
    ("_^hi", ctrl_a + "X", "X_hi"),
    ("Note:_^hi", "a: " + enter, "'Note:_a: hi'"),
    (`Note:_"^hi"`, "a #1 " + enter, `'Note:_"a #1 hi"'`),
    (`"Note:_^hi"`, unquote, "Note:_hi"),
    ("Note:^hi", "_", "Note:_hi"),
  )
  var screen = Screen.new("title: {value}\n".replace("_", space), "a.yml")
  _ = screen.press(step_in + keys.replace("_", space))
  expect screen.file() == "title: {saved}\n".replace("_", space) and screen.app.question is none
}

test "quotes after a colon and a no-break space are a plain value's own text" {
  var screen = Screen.new("title: Note:\u{a0}\"^hi\"\n", "a.yml")
  expect screen.press(step_in).text().contains("1: YAML plain value")
  expect chars.to_text(screen.app.editor.text()) == "Note:\u{a0}\"hi\""
  expect screen.refuses_unquote().contains("has no quotes to take off")
}

test "YAML in a block is read as YAML if its first key is in double quotes" {
  var screen = Screen.new("r: |\n  \"name\": \"up\"\n  \"run\": echo \"^hi\"\n", "a.yml")
  expect screen.press(step_in + step_in).text().contains("2: YAML plain value")
  expect chars.to_text(screen.app.editor.text()) == `echo "hi"`
  _ = screen.press("a #1 " + enter)
  expect screen.file() == screen.original.replace(`echo "hi"`, `'echo "a #1 hi"'`)

  screen = Screen.new("r: |\n  \"name\": \"^up\"\n  \"run\": echo \"hi\"\n", "a.yml")
  _ = screen.press(step_in + step_in + unquote)
  expect screen.file() == screen.original.replace(`"up"`, "up")

  screen = Screen.new("r: |\n  \"$TOOL\" -m '^hi'\n", "a.yml")
  expect screen.press(step_in + step_in).text().contains("2: shell single quotes")
}

test "quotes in an earlier line's expansion don't spoil a string" {
  first = each(`esc() { echo "${1//'"'/'\"'}"; }`, `echo "${A:-it's}"`)
  (line, text) = each((`echo "say '^hi'"`, "say 'hi'"), (`echo "^hi"`, "hi"))
  var screen = Screen.new("{first}\n{line}\n", "a.sh")
  expect screen.press(step_in).text().contains("1: shell double quotes")
  expect chars.to_text(screen.app.editor.text()) == text
  _ = screen.press("$(touch ran)")
  expect screen.file() == "{first}\n{line.replace("^", `\$(touch ran)`)}\n"
}

test "a string that sh and bash wouldn't both find says why it doesn't open" {
  var screen = Screen.new("echo \"$\{A:-it's}\"\necho '^hi'\n", "a.sh")
  expect screen.press(step_in).text().contains("sh and bash pair the quotes")
  expect screen.app.editor.depth() == 0
}

const any_keys: List<Text> = [
  step_in,
  escape,
  left,
  right,
  down,
  backspace,
  undo,
  redo,
  read_as,
  enter,
  "'",
  "\"",
  `\`,
  "$",
  "a",
  " ",
]

// Each key redraws a line that grows with the keys, so thousands of them take too long.
type Picks = List<u8> where it.size <= 500

test "after any keys, undo goes back to the start and redo to the end, and nothing is saved" (
  picks: Picks,
) {
  var screen = Screen.new(nested)
  _ = screen.press(to_innermost + picks.map(pick => any_keys[pick % any_keys.size]).join(""))
  _ = screen.press(escape.repeat(screen.app.editor.depth() + 1))
  _ = screen.press("x")
  last = screen.file()

  _ = screen.press(undo.repeat(picks.size + 1))
  expect screen.is_unchanged()
  _ = screen.press(redo.repeat(picks.size + 1))
  expect screen.file() == last and Fs.files["sample"] == screen.original.bytes
}

test "after any keys, Alt with a character or Backspace changes nothing, and says so" (
  picks: Picks,
  char: Char,
) {
  var screen = Screen.new("a: |\n  b: c '^hi'\n", "a.yml")
  _ = screen.press(step_in.repeat(3))
  for pick in picks.first_items(20) { _ = screen.press(any_keys[pick % any_keys.size]) }

  before = copy screen.app
  typed = if quoting.is_control(char) { [backspace, ctrl_h][Int(char) % 2] } else { "{char}" }
  expect screen.press(escape + typed).text().contains("does nothing here")
  expect screen.app.editor.document.value == before.editor.document.value
  expect screen.app.editor.caret == before.editor.caret and screen.app.question == before.question
}

test "Alt with any ASCII character keeps the panes, and an edit that's waiting" {
  (sample, keys) = each(("a: '^hi'\n", ""), ("a: ^hi\n", "#"), ("a: |\n  ^hi\n", end + enter))
  var screen = Screen.new(sample, "a.yml")
  _ = screen.press(step_in + keys)
  waiting = copy screen.app.question
  for byte in u8(' ')..=0x7f {
    expect screen.press("{escape}{Char(byte)}").text().contains("does nothing here")
    expect screen.is_unchanged() and screen.app.editor.depth() == 1
    expect screen.app.question == waiting
  }
}

test "at a question, Alt with a character or Backspace is a no" {
  var screen = Screen.new(`"^hi"`, "a.json")
  _ = screen.press(step_in + "x")
  if each(true, false) { file_details.chmod("a.json", 0o444) } else { Fs.write_file("a.json", "") }
  expect screen.press(each(save, quit)).text().contains("(y/n)")
  expect not screen.press(escape + each("y", "Y", "b", backspace)).text().contains("(y/n)")
  expect screen.file() == `"xhi"` and screen.app.editor.depth() == 1
  expect screen.app.is_modified() and not screen.session.has_quit()
}

test "Esc and any other key do the same at once as after a pause" {
  first = to_innermost + each("x", "'")
  next = each(escape, enter, tab, left, text_end, delete, undo, step_in, paste("b"))
  var quick = Screen.new(nested), slow = Screen.new(nested)
  _ = slow.press(first + escape)
  expect quick.press(first + escape + next).text() == slow.press(next).text()
}

test "an arrow or Delete that the terminal marks with Alt is just that key" {
  (marked, key) = each((alt_left, left), (alt_delete, delete))
  var with_alt = Screen.new(nested), without = Screen.new(nested)
  expect with_alt.press(to_innermost + marked).text() == without.press(to_innermost + key).text()
}

test "after any keys in YAML's values, the file has only changed in them, and undo goes back" (
  picks: Picks,
) {
  var screen = Screen.new("a: |\n  b: |-\n    c '^hi'\n\n  d: e\nf: g\n", "a.yml")
  _ = screen.press(step_in.repeat(3))
  choices = any_keys + [delete, home, end, ":", "#", tab, unquote]
  for pick in picks {
    key = choices[pick % choices.size]
    if key == escape and screen.app.editor.depth() == 1 and screen.app.question is none { continue }

    before = screen.file()
    _ = screen.press(key)
    expect screen.app.question is none or screen.file() == before
    expect screen.file().starts_with("a: ") and screen.file().ends_with("\nf: g\n")
  }

  _ = screen.press(escape + undo.repeat(picks.size))
  expect screen.is_unchanged()
}

test "any keys do to a file with a byte-order mark just what they do without it" (picks: Picks) {
  choices = any_keys + [up, home, text_start, page_up, delete, save]
  keys = picks.map(pick => choices[pick % choices.size]).join("")
  var plain = Screen.new("^'a'\nb", "plain"), marked = Screen.new("\u{feff}^'a'\nb")

  // Esc drops any offer, which would otherwise ignore the save.
  _ = plain.press(keys + escape + save)
  _ = marked.press(keys + escape + save)
  expect Fs.files["sample"] == concat(["\u{feff}", Fs.files["plain"]])
  expect not marked.app.is_modified()
}
