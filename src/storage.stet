// The file on the disk. This is the only module that reads or writes it.
import io
import ./chars

const byte_order_mark = '\u{feff}'

pub type StoredFile {
  path: Path,
  // The byte-order mark, if the file had one. The editor never gets it, so it can't be edited.
  mark: List<Char>,
  // What followed the mark when the file was last read or saved, or none if it didn't exist.
  known: Frozen<List<Char>>?,
}

pub type ChangedOnDisk {}

pub fn open(path: Path) -> StoredFile {
  claim never uses files except [files.read]
  claim if succeeds and result.known is some(known) {
    any io.read_text(from, _) returned found {
      from == path and chars.encodes(found, result.mark + known.value)
    }
  }

  claim if succeeds {
    result.mark == [byte_order_mark]
      or (result.mark.is_empty() and result.contents().first() != byte_order_mark)
  }

  claim if succeeds { result.path == path }
  claim if succeeds and result.known is none {
    io.read_text failed io.Error { reason: :missing, .. }
  }

  contents = io.read_text(path) catch io.Error { reason: :missing, .. } {
    return StoredFile { path, mark: [], known: none }
  }

  var text = contents.char_list(), mark = List<Char>()
  if text.first() == byte_order_mark { mark.push(text.remove(0)) }
  StoredFile { path, mark, known: Frozen.of(text) }
}

pub fn StoredFile.name(self) -> Text { "{@path.display()}" }

pub fn StoredFile.contents(self) -> [Char] {
  if @known is some(known) { known.value } else { [] }
}

// Replaces the file in one step. Unless `may_overwrite` is set, that fails if someone else has
// changed it.
pub fn StoredFile.save(edit self, contents: [Char], may_overwrite: Bool) {
  claim @contents() == if succeeds { contents } else { (old self).contents() }
  claim @path == old @path and @mark == old @mark and (fails or @known is not none)
  claim never uses files except [io.update]
  claim before io.update(path, _, _, _) { path == old @path and not io.update called }
  claim succeeds == io.update returned _

  io.update(@path, wait: 2s, found => {
    // What's written is exactly the mark and then `contents`.
    claim if succeeds { chars.encodes(result, @mark + contents) }

    // It's refused just when it would replace someone else's changes unasked.
    claim if not may_overwrite and found is some(bytes) {
      succeeds == (@known is some(known) and chars.encodes(bytes, @mark + known.value))
    } else {
      succeeds
    }

    if not may_overwrite and found is some(bytes) {
      known = @known else fail ChangedOnDisk {}
      expected = chars.to_text(@mark + known.value)
      proof chars.encoding_is_unique(bytes, expected, @mark + known.value)
      if bytes != expected.bytes { fail ChangedOnDisk {} }
    }

    chars.to_text(@mark + contents).into_bytes()
  })

  @known = Frozen.of(copy contents)
}
