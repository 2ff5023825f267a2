// What it means for all that wasn't edited to keep its spelling. Only claims use this module.
// All that it shares with the code that makes an edit is `Style`'s methods and two accessors,
// `Document.text_at` and `Opening.inside_at`. Whatever else it calls is a spec function.
import ./document { Document }
import ./literal { Literal }
import ./patch { Splice }
import ./quoting { Style }
import ./shell_expansion
import ./span { Span }

// `file` is what the document's file becomes if the text at `depth` is patched, and each layer
// carries that patch outward with nothing added but separators.
pub spec fn is_rewritten(before: Document, depth: Int, splices: [Splice], file: [Char]) -> Bool {
  decreases depth

  if not (1 <= depth <= before.layers.size) { return file == patch.patched(before.file, splices) }
  any outer: List<Splice> {
    carries(before.layers[depth - 1], before.text_at(depth - 1), splices, outer)
      and is_rewritten(before, depth - 1, outer, file)
  }
}

// `outer` has the spelling of each splice of `inner`, in order, and at most a separator before
// each.
pub spec fn carries(layer: Literal, source: [Char], inner: [Splice], outer: [Splice]) -> Bool {
  decreases inner.size

  splice = inner.last() else return outer.size == 0
  spelled = outer.last() else return false
  earlier = inner[..inner.size - 1]
  (if layer.block is none {
    is_spelling_of(layer, splice, spelled)
  } else {
    is_indented_spelling_of(layer, source, splice, spelled)
  })
    and (carries(layer, source, earlier, outer[..outer.size - 1])
      or (outer.size >= 2
        and layer.block is none
        and shell_expansion.is_separator(
          layer,
          source,
          splice.span.start,
          spelled,
          outer[outer.size - 2],
        )
        and carries(layer, source, earlier, outer[..outer.size - 2])))
}

// `outer` replaces just the spellings of the characters that `inner` replaces.
pub spec fn is_spelling_of(layer: Literal, inner: Splice, outer: Splice) -> Bool {
  Span { start, end } = inner.span
  start <= end <= layer.spans.size
    and outer.span.start == start_of(layer, start)
    and outer.span.end == (if start == end { outer.span.start } else { layer.spans[end - 1].end })
    and outer.text == inner.text.flat_map(char => layer.opening.style.spell(char))
}

// In a block, the splice may also take the spaces that its first line starts with. It writes the
// same text, but for spaces and the CR of a line break.
pub spec fn is_indented_spelling_of(
  layer: Literal,
  source: [Char],
  inner: Splice,
  outer: Splice,
) -> Bool {
  Span { start, end } = inner.span
  start <= end <= layer.spans.size
    and literal.end_of_first(layer.opening, layer.spans, start)
      <= outer.span.start
      <= start_of(layer, start)
    and (every at in outer.span.start..start_of(layer, start) { source.get(at) == ' ' })
    and outer.span.end == start_of(layer, end)
    and without_layout(outer.text) == without_layout(inner.text)
}

pub spec fn without_layout(text: [Char]) -> [Char] { text.filter(char => char is not ' ' | '\r') }

// `file` is what the document's file becomes if the string at `depth` is given another style.
pub spec fn is_restyled(before: Document, depth: Int, style: Style, file: [Char]) -> Bool {
  1 <= depth <= before.layers.size and any splices: List<Splice> {
    only_requotes(before.layers[depth - 1], before.text_at(depth - 1), style, splices)
      and is_rewritten(before, depth - 1, splices, file)
  }
}

pub spec fn only_requotes(layer: Literal, source: [Char], style: Style, splices: [Splice]) -> Bool {
  (every splice in splices {
    match layer.block {
      none => is_requoting(layer, source, style, splice)
      some(block) => is_block_requoting(layer, block.comment, source, style, splice)
    }
  }) and every i in 1..splices.size { splices[i - 1].span.end <= splices[i].span.start }
}

// The splice adds or removes one quote, or replaces a quote or a character that the new style
// writes differently.
pub spec fn is_requoting(layer: Literal, source: [Char], style: Style, splice: Splice) -> Bool {
  Span { start, end } = splice.span
  quote_size = if layer.opening.style.has_quotes() { 1 } else { 0 }
  is_quote = end == start + quote_size and (start == layer.opening.at or start == layer.closing_at)
  layer.opening.at <= start <= end <= min(layer.closing_at + quote_size, source.size)
    and source[start..end] != splice.text
    and ((is_quote and splice.text.size <= 1 and splice.text.first() == style.quote)
      or any i, char in layer.text {
        layer.spans.get(i) == splice.span and splice.text == style.spell(char)
      })
}

// The splice replaces a block's header with a quote, or respells one character and drops any
// indentation after it, or ends the string ahead of its last line break and adds the header's
// comment.
spec fn is_block_requoting(
  layer: Literal,
  comment: Span,
  source: [Char],
  style: Style,
  splice: Splice,
) -> Bool {
  Span { start, end } = splice.span
  quote = style.quote else return false
  if not (comment.start <= comment.end <= source.size) { return false }

  ending = [quote] + source[comment.start..comment.end]
  is_header = start == layer.opening.at and end == start_of(layer, 0) and splice.text == [quote]
  is_end = start == end
    and if layer.text.last() == '\n' {
      start == start_of(layer, layer.text.size - 1) and splice.text == style.spell('\n') + ending
    } else {
      start == layer.closing_at and splice.text == ending
    }

  layer.opening.at <= start <= end <= min(layer.closing_at, source.size)
    and (is_header or is_end or any i, char in layer.text {
      start == start_of(layer, i)
        and end == start_of(layer, i + 1)
        and splice.text == style.spell(char)
        and source[start..end] != splice.text
    })
}

// The stretch of the file that spells a stretch of the text at `depth`, with room for a separator
// or indentation.
pub spec fn in_file(before: Document, depth: Int, span: Span) -> Span {
  decreases depth

  if not (1 <= depth <= before.layers.size) { return span }
  in_file(before, depth - 1, in_source(before.layers[depth - 1], before.text_at(depth - 1), span))
}

spec fn in_source(layer: Literal, source: [Char], span: Span) -> Span {
  end = start_of(layer, span.end)
  if layer.block is not none {
    start = layer.spans.get(span.start - 1)?.end else layer.opening.at
    return Span { start, end }
  }

  if not (layer.opening.style.expands() and 1 <= span.start <= layer.spans.size) {
    return Span { start: start_of(layer, span.start), end }
  }

  previous = layer.spans[span.start - 1]
  is_lone = shell_expansion.is_lone(source, previous, '\\')
    or shell_expansion.is_lone(source, previous, '$')
  Span { start: if is_lone { previous.start } else { previous.end }, end }
}

spec fn start_of(layer: Literal, index: Int) -> Size {
  layer.spans.get(index)?.start else layer.closing_at
}

// However many layers a patch goes through, the file is untouched outside the stretch that it's in.
pub proof fn leaves_the_rest(
  before: Document,
  depth: Size,
  splices: [Splice],
  span: Span,
  file: [Char],
) {
  require depth <= before.layers.size, span.start <= span.end <= before.text_at(depth).size
  require patch.stays_within(splices, span), is_rewritten(before, depth, splices, file)
  claim patch.is_same_outside(in_file(before, depth, span), before.file, file)
  decreases depth

  if depth == 0 {
    patch.leaves_the_rest(before.file, splices, span)
  } else {
    layer = before.layers[depth - 1]
    source = before.text_at(depth - 1)
    prove every outer: List<Splice> {
      if carries(layer, source, splices, outer) and is_rewritten(before, depth - 1, outer, file) {
        patch.is_same_outside(in_file(before, depth, span), before.file, file)
      }
    } by {
      carried_within(layer, source, splices, outer, span)
      leaves_the_rest(before, depth - 1, outer, in_source(layer, source, span), file)
    }
  }
}

proof fn carried_within(
  layer: Literal,
  source: [Char],
  inner: [Splice],
  outer: [Splice],
  span: Span,
) {
  require layer.is_in_order(), span.start <= span.end <= layer.spans.size
  require patch.stays_within(inner, span), carries(layer, source, inner, outer)
  claim patch.stays_within(outer, in_source(layer, source, span))
  decreases inner.size

  if inner.size > 0 {
    earlier = inner[..inner.size - 1]
    if carries(layer, source, earlier, outer[..outer.size - 1]) {
      carried_within(layer, source, earlier, outer[..outer.size - 1], span)
    } else {
      carried_within(layer, source, earlier, outer[..outer.size - 2], span)
    }
  }
}
