import sim
import system { FakeDisk }
import tasks

with Fs, Disk, FileInfo, FileControl = FakeDisk.new()

test "a missing file is made by the first save" {
  var stored = open("a")
  expect stored.contents().is_empty() and not Fs.files.has("a")
  stored.save("\u{feff}é\r\n".char_list(), false)
  expect Fs.files["a"] == "\u{feff}é\r\n"
}

test "a power cut at any step leaves the old file or the new one" {
  io.save("a", "old")
  var stored = open("a"), is_saved = true
  Fs.power_loss_after = each(0..20)
  stored.save("newer".char_list(), false) catch _ { is_saved = false }
  Disk.restart(each(0..9))
  expect Fs.files["a"] == "newer" or (not is_saved and Fs.files["a"] == "old")
}

test "a power cut while a read-only file is saved leaves it whole, and read-only" {
  io.save("a", "old")
  file_details.chmod("a", 0o444)
  io.sync("a")
  var stored = open("a"), is_saved = true
  Fs.power_loss_after = each(0..20)
  stored.save("newer".char_list(), false, may_replace_read_only: true) catch _ { is_saved = false }
  Disk.restart(each(0..9))
  expect Fs.files["a"] == "newer" or (not is_saved and Fs.files["a"] == "old")
  expect file_details.metadata("a", follow: true)?.mode == 0o444
}

test "a full disk leaves a read-only file as it was" {
  io.save("a", "old")
  file_details.chmod("a", 0o444)
  var stored = open("a")
  Fs.free_bytes = each(0, 2)
  expect stored.save("newer".char_list(), false, may_replace_read_only: true) fails io.Error { .. }
  expect Fs.files["a"] == "old" and io.list_names(".") == ["a"]
}

test "a link to a read-only file stays a link" {
  io.save("a", "old")
  file_details.chmod("a", 0o400)
  file_details.make_symlink("a", "link")
  var stored = open("link")
  expect stored.save(['x'], true) fails ReadOnly {}
  stored.save(['x'], false, may_replace_read_only: true)
  expect Fs.files["a"] == "x" and file_details.link_target("link") == "a"
}

test "a file that anyone may write isn't read-only" {
  Fs.ignores_modes = true
  io.save("a", "old")
  file_details.chmod("a", each(0o644, 0o464, 0o446))
  var stored = open("a")
  stored.save(['x'], false)
  expect Fs.files["a"] == "x"
}

test "of two editors that save at once, at most one succeeds" {
  io.save("a", "old")
  file_details.chmod("a", each(0o644, 0o444))
  opened = open("a")
  simulate(() => {
    saves = tasks.map(['x', 'y'], char => {
      var stored = copy opened
      stored.save([char], false, may_replace_read_only: true) catch _ { return false }
      true
    })

    expect saves.count(is_saved => is_saved) <= 1
  })
}

test "any text is read and saved byte for byte" (before: Text, after: Text) {
  Fs.write_file("a", before)
  var stored = open("a")
  mark = if before.starts_with("\u{feff}") { "\u{feff}" } else { "" }
  expect mark.char_list() + stored.contents() == before.char_list()
  stored.save(after.char_list(), false)
  expect Fs.files["a"] == (mark + after).bytes
}

test "only the first byte-order mark is kept from the editor, and losing it is a change" {
  Fs.write_file("a", "\u{feff}\u{feff}")
  var stored = open("a")
  expect stored.contents() == ['\u{feff}']
  stored.save([], false)
  expect Fs.files["a"] == "\u{feff}"

  Fs.write_file("a", "")
  expect stored.save(['x'], false) fails ChangedOnDisk {}
}

test "a file that someone else has made, changed or emptied isn't replaced unasked" {
  if each(true, false) { Fs.write_file("a", "old") }
  var stored = open("a")
  theirs = each("older", "ol", "new", "")
  Fs.write_file("a", theirs)
  expect stored.save(['x'], false) fails ChangedOnDisk {}
  expect Fs.files["a"] == theirs
}
