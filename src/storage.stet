// The file on the disk. This is the only module that reads or writes it.
import io
import ./chars

pub type StoredFile {
  path: Path,
  // What the file held when it was last read or saved, or none if it didn't exist.
  known: Frozen<List<Char>>?,
}

pub type ChangedOnDisk {}

pub fn open(path: Path) -> StoredFile {
  contents = io.read_text(path) catch io.Error { reason: :missing, .. } {
    return StoredFile { path, known: none }
  }

  StoredFile { path, known: Frozen.of(contents.char_list()) }
}

pub fn StoredFile.name(self) -> Text { "{@path.display()}" }

pub fn StoredFile.contents(self) -> [Char] {
  if @known is some(known) { known.value } else { [] }
}

// Replaces the file in one step. Unless `may_overwrite` is set, that fails if someone else has
// changed it.
pub fn StoredFile.save(edit self, contents: [Char], may_overwrite: Bool) {
  claim @contents() == if succeeds { contents } else { (old self).contents() }

  expected = chars.to_text(@contents())
  io.update(@path, wait: 2s, found => {
    if not may_overwrite and found is some(bytes) and bytes != expected.bytes {
      fail ChangedOnDisk {}
    }

    chars.to_text(contents).into_bytes()
  })

  @known = Frozen.of(copy contents)
}
