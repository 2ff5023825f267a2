// Decodes a string, and remembers where each of its characters came from.
import ./opening { Opening, Unreadable }
import ./quoting { Style }
import ./span { Span }
import ./yaml_block { Block }
import ./yaml_plain

// No real list is longer than this, though one in a proof can be.
const max_list_size = 1 << 48

pub data Literal {
  opening: Opening,
  // Where the closing quote is, or else where the last character's spelling ends.
  closing_at: Size,
  text: List<Char>,
  // Where the source spells each character of `text`. A filler or indentation leaves a gap.
  spans: List<Span>,
  block: Block? = none,
}

// What the rest of a string stands for, from `at` to its closing quote.
pub spec fn decoded(style: Style, source: [Char], at: Int) -> [Char]? {
  decreases source.size - at

  if not (0 <= at < source.size <= max_list_size) { return none }
  match style.token_at(source, at) {
    :char(char, size) => [char] + try decoded(style, source, at + size)
    :filler => decoded(style, source, at + 2)
    :closing_quote => []
    :invalid => none
  }
}

pub spec fn Literal.is_read_from(self, source: [Char]) -> Bool {
  @spans.size == @text.size
    and (every i, span in @spans { spells(@opening.style, source, span, @text[i]) })
    and @is_in_order()
    and (@block is not none) == (@opening.style == :yaml_block)
    and match @opening.style {
      :yaml_plain => @is_plain_value_in(source)
      :yaml_block => @block is some(block) and @is_block_in(source, block)
      else => @is_quoted_in(source)
    }
}

spec fn Literal.is_plain_value_in(self, source: [Char]) -> Bool {
  @opening.at <= @closing_at <= source.size
    and @text == source[@opening.at..@closing_at]
    and (every i, span in @spans { span.start == @opening.at + i and span.end == span.start + 1 })
    and yaml_plain.is_one_value(@text, @opening.place.is_in_brackets)
}

// The text is all of the block's lines, less their indentation.
spec fn Literal.is_block_in(self, source: [Char], block: Block) -> Bool {
  block.is_at(source, @opening.at)
    and @spans.last()?.end == @closing_at
    and @closing_at >= block.lines.end
    and skips_only_indentation(source, block, @text, @spans)
}

spec fn skips_only_indentation(source: [Char], block: Block, text: [Char], spans: [Span]) -> Bool {
  every i, span in spans {
    previous_end = if i == 0 { block.lines.start } else { spans[i - 1].end }
    if i == 0 or text.get(i - 1) == '\n' {
      yaml_block.is_indentation(source, previous_end, span.start, block.indent)
    } else {
      span.start == previous_end
    }
  }
}

spec fn Literal.is_quoted_in(self, source: [Char]) -> Bool {
  @opening.at < @closing_at < source.size
    and source[@opening.at] == @opening.style.quote
    and decoded(@opening.style, source, @opening.at + 1) == @text
    and source[@closing_at] == @opening.style.quote
    and (every i, span in @spans { decoded(@opening.style, source, span.start) == @text[i..] })
    and @skips_only_fillers(source)
}

pub spec fn Literal.is_in_order(self) -> Bool {
  (every span in @spans { @opening.inside_at() <= span.start < span.end <= @closing_at })
    and every j, later in @spans {
      every i in 0..j { @spans[i].end <= later.start }
    }
}

// Only fillers stand between the opening quote, the spans and the closing quote.
pub spec fn Literal.skips_only_fillers(self, source: [Char]) -> Bool {
  @opening.style.token_at(source, @closing_at) == :closing_quote
    and past_fillers(@opening.style, source, end_of_first(@opening, @spans, @spans.size))
      == @closing_at
    and every i, span in @spans {
      past_fillers(@opening.style, source, end_of_first(@opening, @spans, i)) == span.start
    }
}

// Where the source has finished spelling the first `count` characters.
pub spec fn end_of_first(opening: Opening, spans: [Span], count: Int) -> Int {
  if 0 < count <= spans.size { spans[count - 1].end } else { opening.inside_at() }
}

pub spec fn past_fillers(style: Style, source: [Char], at: Int) -> Int {
  decreases source.size - at

  is_filler = 0 <= at < source.size <= max_list_size and style.token_at(source, at) is :filler
  if is_filler { past_fillers(style, source, at + 2) } else { at }
}

pub spec fn spells(style: Style, source: [Char], span: Span, char: Char) -> Bool {
  span.start < span.end <= source.size <= max_list_size
    and style.token_at(source, span.start) == :char(char, span.end - span.start)
}

pub fn decode(source: [Char], opening: Opening) -> Literal {
  claim if succeeds { result.opening == opening and result.is_read_from(source) }
  claim if opening.style.has_quotes() {
    succeeds
      == (source.get(opening.at) == opening.style.quote
        and decoded(opening.style, source, opening.at + 1) is not none)
  }

  match opening.style {
    :yaml_plain => decode_plain(source, opening)
    :yaml_block => decode_block(source, opening)
    else => decode_quoted(source, opening)
  }
}

fn decode_plain(source: [Char], opening: Opening) -> Literal {
  require opening.style == :yaml_plain
  claim if succeeds { result.opening == opening and result.is_read_from(source) }

  Span { start, end } = plain_span(source, opening)
  spans = List.filled_by(end - start, index => Span.of_one(start + index))
  Literal { opening, closing_at: end, text: source[start..end], spans }
}

// Returns the `span()` that a plain value or a block would have, without the cost of decoding it.
pub fn unquoted_span(source: [Char], opening: Opening) -> Span {
  if opening.style == :yaml_plain { return plain_span(source, opening) }
  Span { start: opening.at, end: yaml_block.read(source, opening).lines.end }
}

fn plain_span(source: [Char], opening: Opening) -> Span {
  span = Span { start: opening.at, end: yaml_plain.end(source, opening.at, opening.place) }
  opening.check_readable(source, span)
  if yaml_plain.misfit(source[span.start..span.end], opening.place) is some(reason) {
    fail Unreadable.misfit(reason)
  }

  span
}

fn decode_block(source: [Char], opening: Opening) -> Literal {
  require opening.style == :yaml_block
  claim if succeeds { result.opening == opening and result.is_read_from(source) }

  block = yaml_block.read(source, opening)
  var text = List<Char>(), spans = List<Span>(), at = block.lines.start
  while at < block.lines.end {
    invariant spans.size == text.size and at == (spans.last()?.end else block.lines.start)
    invariant every i, span in spans { spells(opening.style, source, span, text[i]) }
    invariant every span in spans { opening.at < span.start < span.end <= at }

    invariant skips_only_indentation(source, block, text, spans)

    if (text.last() else '\n') == '\n' { at = block.past_indentation(source, at, opening) }
    :char(char, size) = opening.style.token_at(source, at) else fail Unreadable.invalid(at)
    text.push(char)
    spans.push(Span { start: at, end: at + size })
    at += size
  }

  Literal { opening, closing_at: at, text, spans, block }
}

fn decode_quoted(source: [Char], opening: Opening) -> Literal {
  require opening.style.has_quotes()
  claim if succeeds { result.opening == opening and result.is_read_from(source) }
  claim succeeds
    == (source.get(opening.at) == opening.style.quote
      and decoded(opening.style, source, opening.at + 1) is not none)

  style = opening.style
  if source.get(opening.at) != style.quote { fail Unreadable.invalid(opening.at) }

  var text = List<Char>(), spans = List<Span>(), at = opening.at + 1
  while at < source.size {
    invariant match decoded(style, source, at) {
      some(rest) => decoded(style, source, opening.at + 1) == text + rest
      none => decoded(style, source, opening.at + 1) is none
    }

    invariant spans.size == text.size
    invariant if decoded(style, source, at) is some(rest) {
      every i, span in spans { decoded(style, source, span.start) == text[i..] + rest }
    }

    invariant past_fillers(style, source, end_of_first(opening, spans, spans.size))
      == past_fillers(style, source, at)

    invariant every i, span in spans {
      past_fillers(style, source, end_of_first(opening, spans, i)) == span.start
    }

    match style.token_at(source, at) {
      :char(char, size) => {
        text.push(char)
        spans.push(Span { start: at, end: at + size })
        at += size
      }
      :filler => at += 2
      :closing_quote => return Literal { opening, closing_at: at, text, spans }
      :invalid => fail Unreadable.invalid(at)
    }
  }

  fail Unreadable.unclosed
}

// The outer caret is at the start of the spelling of the inner caret's character. If the inner one
// is at the end of the text, the outer one is on the closing quote, or just after a value that has
// none.
pub spec fn Literal.carets_match(self, source: [Char], outer: Int, inner: Int) -> Bool {
  if inner == @text.size {
    return outer == @closing_at
      and if @opening.style.has_quotes() {
        source.get(outer) == @opening.style.quote
      } else {
        outer == end_of_first(@opening, @spans, inner)
      }
  }

  0 <= inner < min(@text.size, @spans.size)
    and outer == @spans[inner].start
    and spells(@opening.style, source, @spans[inner], @text[inner])
    and (if @opening.style.has_quotes() {
      decoded(@opening.style, source, outer) == @text[inner..]
    })
}

// Returns the place in the source that matches a caret in the text.
pub fn Literal.outer_position(self, caret: Size) -> Size {
  require caret <= @spans.size

  if caret == @spans.size { @closing_at } else { @spans[caret].start }
}

// Returns the stretch of the source that spells a stretch of the text.
pub fn Literal.outer_span(self, span: Span) -> Span {
  require span.start <= span.end

  start = @outer_position(span.start)
  Span { start, end: if span.end == span.start { start } else { @spans[span.end - 1].end } }
}

// The inner caret is on the character whose spelling has the outer caret, even in the middle of an
// escape. From the opening quote or a filler, it's on the next character, or else at the end.
pub spec fn Literal.is_entered_at(self, outer: Int, inner: Int) -> Bool {
  0 <= inner <= @spans.size
    and (every i, span in @spans { (i < inner) == (span.end <= outer) })
    and every i, span in @spans {
      if span.start <= outer < span.end { inner == i }
    }
}

// Returns the place in the text that matches a caret in the source.
pub fn Literal.inner_position(self, caret: Size) -> Size {
  claim if @is_in_order() { @is_entered_at(caret, result) }

  @spans.partition_point(span => span.end <= caret)
}

// Stepping out of a string and back into it doesn't move the caret.
pub proof fn caret_comes_back(layer: Literal, caret: Size) {
  require layer.is_in_order(), caret <= layer.spans.size
  claim layer.inner_position(layer.outer_position(caret)) == caret
}

pub fn Literal.inner_span(self, span: Span) -> Span {
  Span { start: @inner_position(span.start), end: @inner_position(span.end) }
}

// The stretch of the source that the string takes up, including any quotes.
pub fn Literal.span(self) -> Span {
  Span {
    start: @opening.at,
    end: if @opening.style.has_quotes() { @closing_at + 1 } else { @closing_at },
  }
}
