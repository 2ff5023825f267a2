// What it means for all that wasn't edited to keep its spelling. Only claims use this module, and
// it shares no code with the functions that make an edit, apart from `Style.spell`.
import ./document { Document }
import ./literal { Literal, Span }
import ./patch { Splice }
import ./shell

// `file` is what the document's file becomes if the text at `depth` is patched, and each layer
// carries that patch outward with nothing added but separators.
pub spec fn is_rewritten(before: Document, depth: Int, splices: [Splice], file: [Char]) -> Bool {
  decreases depth

  if not (1 <= depth <= before.layers.size) { return file == patch.patched(before.file, splices) }
  any outer: List<Splice> {
    carries(before.layers[depth - 1], before.text_at(depth - 1), splices, outer)
      and is_rewritten(before, depth - 1, outer, file)
  }
}

// `outer` has the spelling of each splice of `inner`, in order, and at most a separator before
// each.
pub spec fn carries(layer: Literal, source: [Char], inner: [Splice], outer: [Splice]) -> Bool {
  decreases inner.size

  splice = inner.last() else return outer.size == 0
  spelled = outer.last() else return false
  earlier = inner[..inner.size - 1]
  is_spelling_of(layer, splice, spelled)
    and (carries(layer, source, earlier, outer[..outer.size - 1])
      or (outer.size >= 2
        and shell.is_separator(layer, source, splice.span.start, spelled, outer[outer.size - 2])
        and carries(layer, source, earlier, outer[..outer.size - 2])))
}

// `outer` replaces just the spellings of the characters that `inner` replaces.
pub spec fn is_spelling_of(layer: Literal, inner: Splice, outer: Splice) -> Bool {
  Span { start, end } = inner.span
  start <= end <= layer.spans.size
    and outer.span.start == (layer.spans.get(start)?.start else layer.closing_at)
    and outer.span.end == (if start == end { outer.span.start } else { layer.spans[end - 1].end })
    and outer.text == inner.text.flat_map(char => layer.opening.style.spell(char))
}
