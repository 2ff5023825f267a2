import sim
import system { FakeDisk }
import tasks

with Fs, Disk, FileInfo, FileControl = FakeDisk.new()

test "a missing file is made by the first save" {
  var stored = open("a")
  expect stored.contents().is_empty() and not Fs.files.has("a")
  stored.save("\u{feff}é\r\n".char_list(), false)
  expect Fs.files["a"] == "\u{feff}é\r\n"
}

test "a power cut at any step leaves the old file or the new one" {
  io.save("a", "old")
  var stored = open("a"), is_saved = true
  Fs.power_loss_after = each(0..20)
  stored.save("newer".char_list(), false) catch _ { is_saved = false }
  Disk.restart(each(0..9))
  expect Fs.files["a"] == "newer" or (not is_saved and Fs.files["a"] == "old")
}

test "of two editors that save at once, at most one succeeds" {
  io.save("a", "old")
  opened = open("a")
  simulate(() => {
    saves = tasks.map(['x', 'y'], char => {
      var stored = copy opened
      stored.save([char], false) catch _ { return false }
      true
    })

    expect saves.count(is_saved => is_saved) <= 1
  })
}

test "any text is read and saved byte for byte" (before: Text, after: Text) {
  Fs.write_file("a", before)
  var stored = open("a")
  mark = if before.starts_with("\u{feff}") { "\u{feff}" } else { "" }
  expect mark.char_list() + stored.contents() == before.char_list()
  stored.save(after.char_list(), false)
  expect Fs.files["a"] == (mark + after).bytes
}

test "only the first byte-order mark is kept from the editor, and losing it is a change" {
  Fs.write_file("a", "\u{feff}\u{feff}")
  var stored = open("a")
  expect stored.contents() == ['\u{feff}']
  stored.save([], false)
  expect Fs.files["a"] == "\u{feff}"

  Fs.write_file("a", "")
  expect stored.save(['x'], false) fails ChangedOnDisk {}
}

test "a file that someone else has made, changed or emptied isn't replaced unasked" {
  if each(true, false) { Fs.write_file("a", "old") }
  var stored = open("a")
  theirs = each("older", "ol", "new", "")
  Fs.write_file("a", theirs)
  expect stored.save(['x'], false) fails ChangedOnDisk {}
  expect Fs.files["a"] == theirs
}
