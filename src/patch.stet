// Changes to a text. A patch is a list of splices, in order, that may touch but don't overlap.
import ./span { Span }

// Replaces the characters in `span` with `text`.
pub data Splice { span: Span, text: List<Char> }

pub fn insertion(at: Size, take text: List<Char>) -> Splice {
  Splice { span: Span { start: at, end: at }, text }
}

pub spec fn spliced(text: [Char], splice: Splice) -> [Char] {
  text[..splice.span.start] + splice.text + text[splice.span.end..]
}

// The text with every splice made, and all that's around and between them left as it was.
pub spec fn patched(text: [Char], splices: [Splice]) -> [Char] {
  through_last(text, splices) + stretch(text, end_of(splices), text.size)
}

// The patched text as far as the end of its last splice.
spec fn through_last(text: [Char], splices: [Splice]) -> [Char] {
  last = splices.last() else return []
  earlier = splices[..splices.size - 1]
  through_last(text, earlier) + stretch(text, end_of(earlier), last.span.start) + last.text
}

spec fn end_of(splices: [Splice]) -> Int { splices.last()?.span.end else 0 }

spec fn stretch(text: [Char], start: Int, end: Int) -> [Char] {
  if 0 <= start <= end <= text.size { text[start..end] } else { [] }
}

pub fn apply(text: [Char], splices: [Splice]) -> List<Char> {
  claim result == patched(text, splices)
  claim if splices is [only] { result == spliced(text, only) }

  var changed = List<Char>(), done: Size = 0
  for index, splice in splices {
    invariant changed == through_last(text, splices[..index]) and done == end_of(splices[..index])

    changed.extend(text[done..splice.span.start])
    changed.extend(splice.text)
    done = splice.span.end
  }

  changed.extend(text[done..])
  changed
}

pub spec fn stays_within(splices: [Splice], span: Span) -> Bool {
  every splice in splices {
    span.start <= splice.span.start <= splice.span.end <= span.end
  }
}

// The two texts have the same start and the same end, and differ at most in this span of the first.
pub spec fn is_same_outside(span: Span, before: [Char], after: [Char]) -> Bool {
  tail = before.size - span.end
  span.start <= span.end <= before.size
    and span.start + tail <= after.size
    and after[..span.start] == before[..span.start]
    and after[after.size - tail..] == before[span.end..]
}

pub proof fn leaves_the_rest(text: [Char], splices: [Splice], span: Span) {
  require span.start <= span.end <= text.size, stays_within(splices, span)
  claim is_same_outside(span, text, patched(text, splices))

  if splices.size > 0 { leaves_the_start(text, splices, span) }
}

proof fn leaves_the_start(text: [Char], splices: [Splice], span: Span) {
  require span.start <= span.end <= text.size, stays_within(splices, span), splices.size > 0
  claim text[..span.start].is_prefix_of(through_last(text, splices))

  if splices.size > 1 { leaves_the_start(text, splices[..splices.size - 1], span) }
}

// Returns a splice that turns one text into another, and leaves their common ends alone.
pub fn between(from: [Char], to: [Char]) -> Splice {
  claim spliced(from, result) == to

  shortest = min(from.size, to.size)
  var head: Size = 0, tail: Size = 0
  while head < shortest and from[head] == to[head] { head += 1 }

  while head + tail < shortest and from[from.size - 1 - tail] == to[to.size - 1 - tail] {
    tail += 1
  }

  Splice { span: Span { start: head, end: from.size - tail }, text: to[head..to.size - tail] }
}

test "all the splices are applied, including those that touch" {
  splices = [
    insertion(1, ['x']),
    Splice { span: Span { start: 1, end: 2 }, text: ['y'] },
    Splice { span: Span { start: 3, end: 4 }, text: [] },
  ]

  expect apply("abcde".char_list(), splices) == "axyce".char_list()
}
