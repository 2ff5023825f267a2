// Saving and quitting, their questions, and the byte-order mark.
import file_details
import system { FakeDisk }
import ./driver { Picks, Screen, any_keys }
import ./keys {
  backspace, ctrl_c, delete, enter, escape, home, left, page_up, quit, save, step_in, text_start,
  up,
}

with Fs, Disk, FileInfo, FileControl = FakeDisk.new()

test "quitting asks before it loses changes" {
  var screen = Screen.new("^")
  expect screen.press("x" + each(quit, ctrl_c)).text().contains("lose your changes?")
  expect screen.press("n").text().contains("(modified)") and not screen.session.has_quit()
  _ = screen.press(quit + "y")
  expect screen.session.has_quit() and Fs.files["sample"] == ""
}

test "saving asks before it replaces what another editor saved" {
  var mine = Screen.new("^"), theirs = Screen.new("^")
  _ = theirs.press("theirs" + save)
  expect mine.press("mine" + save).text().contains("Overwrite it?")
  expect mine.press("n").text().contains("(modified)") and Fs.files["sample"] == "theirs"
  expect mine.press(save + "y").text().contains("Saved.") and Fs.files["sample"] == "mine"
  expect mine.press("!" + save).text().contains("Saved.") and Fs.files["sample"] == "mine!"
}

fn mode_of(path: Path) -> Int? { file_details.metadata(path, follow: true)?.mode }

test "saving a read-only file asks, and that yes doesn't overwrite another program's change" {
  Fs.ignores_modes = each(true, false)  // as for root, and for the file's owner
  var screen = Screen.new(`{"a":"^hi"}`, "a.json")
  file_details.chmod("a.json", 0o444)
  expect screen.press(step_in + "x" + save).text().contains("read-only")
  expect screen.press("n").text().contains("(modified)") and Fs.files["a.json"] == `{"a":"hi"}`

  Fs.write_file("a.json", "theirs")
  expect screen.press(save + "y").text().contains("Overwrite it?")
  expect screen.press("n").text().contains("(modified)")
  expect Fs.files["a.json"] == "theirs" and mode_of("a.json") == 0o444

  expect screen.press(save + "yy").text().contains("Saved.")
  expect Fs.files["a.json"] == `{"a":"xhi"}` and mode_of("a.json") == 0o444
}

type Happening = saves | says_yes | says_no | is_locked | is_unlocked | is_changed

test "a read-only or changed file is replaced only after a yes to that, in the same save" (
  is_root: Bool,
  happenings: List<Happening>,
) {
  var screen = Screen.new("^old"), shown = "", mode = 0o644, is_theirs = false
  var may_replace_read_only = false, may_overwrite = false
  file_details.chmod("sample", mode)
  for index, happening in happenings + [:says_no, :saves, :says_yes, :says_yes] {
    if happening is :is_locked | :is_unlocked {
      mode = if happening == :is_unlocked { 0o640 } else { [0o444, 0o400, 0o555][index % 3] }
      file_details.chmod("sample", mode)
      continue
    }

    if happening == :is_changed {
      Fs.ignores_modes = true
      Fs.write_file("sample", "theirs {index}")
      is_theirs = true
      continue
    }

    // Any key but y is a no. If there's no question, y and n are typed.
    is_yes = happening == :says_yes
    may_replace_read_only = is_yes and (may_replace_read_only or shown.contains("read-only"))
    may_overwrite = is_yes and shown.contains("Overwrite it?")
    Fs.ignores_modes = is_root
    before = copy Fs.files["sample"]
    shown = screen.press(if happening == :saves { save } else if is_yes { "y" } else { "n" }).text()

    expect mode_of("sample") == mode and not shown.contains("Not saved")
    if shown.contains("Saved.") {
      expect mode == 0o644 or mode == 0o640 or may_replace_read_only
      expect may_overwrite or not is_theirs
      expect Fs.files["sample"] == screen.file().bytes
      (is_theirs, may_replace_read_only) = (false, false)
    } else {
      expect Fs.files["sample"] == before
    }
  }

  expect not is_theirs and screen.app().mode is :editing
}

test "a save that fails says so, and keeps both the file and the changes" {
  var screen = Screen.new("^old")
  Fs.free_bytes = 0
  shown = screen.press("x" + save).text()
  expect shown.contains("Not saved")
    and shown.contains("(modified)")
    and Fs.files["sample"] == "old"
}

test "a byte-order mark stays first" {
  (keys, saved) =
    each((text_start + left + backspace + "b: 2" + enter, "b: 2\na: 1"), (delete, ": 1"))
  var screen = Screen.new("\u{feff}^a: 1\n", "a.yml")
  _ = screen.press(keys + save)
  expect Fs.files["a.yml"] == "\u{feff}{saved}\n".bytes
}

test "any keys do to a file with a byte-order mark just what they do without it" (picks: Picks) {
  choices = any_keys + [up, home, text_start, page_up, delete, save]
  keys = picks.map(pick => choices[pick % choices.size]).join("")
  var plain = Screen.new("^'a'\nb", "plain"), marked = Screen.new("\u{feff}^'a'\nb")

  // Esc drops any offer, which would otherwise ignore the save.
  _ = plain.press(keys + escape + save)
  _ = marked.press(keys + escape + save)
  expect Fs.files["sample"] == concat(["\u{feff}", Fs.files["plain"]])
  expect not marked.app().is_modified()
}
