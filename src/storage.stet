// The file on the disk. This is the only module that reads or writes it.
import file_details
import io
import ./chars

const byte_order_mark = '\u{feff}'

pub type StoredFile {
  path: Path,
  // The byte-order mark, if the file had one. The editor never gets it, so it can't be edited.
  mark: List<Char>,
  // What followed the mark when the file was last read or saved, or none if it didn't exist.
  known: Frozen<List<Char>>?,
}

pub type ChangedOnDisk {}
pub type ReadOnly {}

pub fn open(path: Path) -> StoredFile {
  claim never uses files except [files.read]
  claim if succeeds and result.known is some(known) {
    any io.read_text(from, _) returned found {
      from == path and chars.encodes(found, result.mark + known.value)
    }
  }

  claim if succeeds {
    result.mark == [byte_order_mark]
      or (result.mark.is_empty() and result.contents().first() != byte_order_mark)
  }

  claim if succeeds { result.path == path }
  claim if succeeds and result.known is none {
    io.read_text failed io.Error { reason: :missing, .. }
  }

  contents = io.read_text(path) catch io.Error { reason: :missing, .. } {
    return StoredFile { path, mark: [], known: none }
  }

  var text = contents.char_list(), mark = List<Char>()
  if text.first() == byte_order_mark { mark.push(text.remove(0)) }
  StoredFile { path, mark, known: Frozen.of(text) }
}

pub fn StoredFile.name(self) -> Text { "{@path.display()}" }

pub fn StoredFile.contents(self) -> [Char] {
  if @known is some(known) { known.value } else { [] }
}

// Replaces the file in one step. Unless `may_replace_read_only` is set, that fails if it's
// read-only. Unless `may_overwrite` is set, it fails if someone else has changed it.
pub fn StoredFile.save(
  edit self,
  contents: [Char],
  may_overwrite: Bool,
  may_replace_read_only: Bool = false,
) {
  claim @contents() == if succeeds { contents } else { (old self).contents() }
  claim @path == old @path and @mark == old @mark and (fails or @known is not none)
  claim never uses files except [files.read, io.update, replace_read_only]
  claim io.update.calls.size + replace_read_only.calls.size <= 1
  claim succeeds == (io.update returned _ or replace_read_only returned _)

  // A file that's found to be read-only is written only with leave, and by the same rules.
  claim before io.update(path, _, _, _) { path == old @path and is_read_only(path) returned false }
  claim before replace_read_only(path, found, bytes) {
    may_replace_read_only
      and path == old @path
      and chars.encodes(bytes, old @mark + contents)
      and (may_overwrite or (old self).is_known(found))
  }

  if is_read_only(@path) {
    if not may_replace_read_only { fail ReadOnly {} }

    found = io.read(@path)
    replace_read_only(@path, found, @replacement(found, contents, may_overwrite))
  } else {
    io.update(@path, wait: 2s, found => {
      // What's written is exactly the mark and then `contents`.
      claim if succeeds { chars.encodes(result, @mark + contents) }

      // It's refused just when it would replace someone else's changes unasked.
      claim succeeds == (may_overwrite or @is_known(found))

      @replacement(found, contents, may_overwrite)
    })
  }

  @known = Frozen.of(copy contents)
}

// The file is missing, or holds what it did when it was last read or saved.
spec fn StoredFile.is_known(self, found: [u8]?) -> Bool {
  bytes = found else return true
  @known is some(known) and chars.encodes(bytes, @mark + known.value)
}

// Returns what to write in place of the bytes that a save has found.
fn StoredFile.replacement(self, found: [u8]?, contents: [Char], may_overwrite: Bool) -> List<u8> {
  if not may_overwrite and found is some(bytes) {
    known = @known else fail ChangedOnDisk {}
    expected = chars.to_text(@mark + known.value)
    proof chars.encoding_is_unique(bytes, expected, @mark + known.value)
    if bytes != expected.bytes { fail ChangedOnDisk {} }
  }

  chars.to_text(@mark + contents).into_bytes()
}

// This goes by the mode, since root may write any file.
fn is_read_only(path: Path) -> Bool {
  file_details.metadata(path, follow: true) is some(details) and (details.mode & 0o222) == 0
}

// Does what `io.update` would if it didn't refuse a file that this user can't write. The new file
// has the old one's mode from the start, so not even a crash leaves it writable.
fn replace_read_only(path: Path, found: [u8], bytes: [u8]) {
  if bytes == found { return }

  target = file_details.resolve_link(path)
  file_details.with_parent(target, (folder, name) => {
    // This is busy while another editor is saving the file.
    draft = match Disk.draft_in_turn(folder.handle, name, :read_only, none) {
      :ok(handle) => io.File.of(handle, path.display())
      :failed(reason) => fail io.error(path, reason)
    }

    publish(draft, path, found, bytes) catch problem {
      _ = Disk.unlink(draft.handle)
      fail problem
    }
  })

  io.sync_parent(target)
}

fn publish(draft: io.File, path: Path, found: [u8], bytes: [u8]) {
  draft.add(bytes)
  draft.sync()

  // The sync is slow, so the last look at the file comes after it.
  if io.read(path) != found { fail ChangedOnDisk {} }
  match Disk.publish(draft.handle, even_if_canceled: false, stays_open: false) {
    :done => {}
    :failed(reason) => fail io.error(path, reason)
    :timed_out | :canceled | :malformed => fail io.error(path, :other)
  }
}
