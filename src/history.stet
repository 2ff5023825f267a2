// A stack of earlier versions, for undo or redo. Each is kept as its difference from the next, so a
// long session on a large file stays small.
import ./document { Document }
import ./opening { Opening }
import ./patch { Splice }

data Step { change: Splice, path: List<Opening>, caret: Size }

pub type History { steps: List<Frozen<Step>> }

pub fn History.new() -> History { History { steps: [] } }

// The file that the latest step leads to from this one.
pub spec fn History.file_before(self, file: [Char]) -> [Char]? {
  change = (try @steps.last()).change
  if change.span.start <= change.span.end <= file.size { patch.spliced(file, change) } else { none }
}

// Records the way back from `now` to `earlier`.
pub fn History.push(edit self, earlier: Document, caret: Size, now: Document) {
  claim @file_before(now.file) == earlier.file

  @steps.push(Frozen.of(Step {
    change: patch.between(now.file, earlier.file),
    path: earlier.path(),
    caret,
  }))
}

// Returns the latest version and its caret. `now` must have the file that it had at that push.
pub fn History.pop(edit self, now: Document) -> (Document, Size)? {
  claim if (old self).file_before(now.file) is some(earlier) {
    result is some((restored, _)) and restored.file == earlier
  }

  step = try @steps.pop()
  var restored = Document.new(patch.apply(now.file, [step.change]))
  for opening in step.path {
    restored.enter(opening) catch _ { panic("this string was open in the same text before") }
  }

  (restored, step.caret)
}
