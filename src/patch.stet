// Changes to a text. A patch is a list of splices, in order, that may touch but don't overlap.
import ./literal { Span }

// Replaces the characters in `span` with `text`.
pub data Splice { span: Span, text: List<Char> }

pub fn insertion(at: Size, take text: List<Char>) -> Splice {
  Splice { span: Span { start: at, end: at }, text }
}

pub spec fn spliced(text: [Char], splice: Splice) -> [Char] {
  text[..splice.span.start] + splice.text + text[splice.span.end..]
}

pub fn apply(text: [Char], splices: [Splice]) -> List<Char> {
  claim if splices is [only] { result == spliced(text, only) }

  var patched = List<Char>(), done: Size = 0
  for index, splice in splices {
    invariant if index == 0 { patched.is_empty() and done == 0 }

    patched.extend(text[done..splice.span.start])
    patched.extend(splice.text)
    done = splice.span.end
  }

  patched.extend(text[done..])
  patched
}

// Returns a splice that turns one text into another, and leaves their common ends alone.
pub fn between(from: [Char], to: [Char]) -> Splice {
  claim spliced(from, result) == to

  shortest = min(from.size, to.size)
  var head: Size = 0, tail: Size = 0
  while head < shortest and from[head] == to[head] { head += 1 }

  while head + tail < shortest and from[from.size - 1 - tail] == to[to.size - 1 - tail] {
    tail += 1
  }

  Splice { span: Span { start: head, end: from.size - tail }, text: to[head..to.size - tail] }
}

test "all the splices are applied, including those that touch" {
  splices = [
    insertion(1, ['x']),
    Splice { span: Span { start: 1, end: 2 }, text: ['y'] },
    Splice { span: Span { start: 3, end: 4 }, text: [] },
  ]

  expect apply("abcde".char_list(), splices) == "axyce".char_list()
}
