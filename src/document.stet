// A file, and the strings that are open in it, each inside the one before.
//
// Depth 0 is the file, and depth 1 is the decoded text of the outermost open string. An edit is
// escaped outward one layer at a time. Every layer is then decoded afresh from the new file, and
// the edit is accepted only if each gives the text that was meant, has the same expansions, and
// leaves its enclosures nothing new to act on.
import ./chars
import ./enclosure { Enclosure }
import ./literal { Literal }
import ./opening { Opening }
import ./patch { Splice }
import ./quoting { Style }
import ./shell_expansion
import ./span { Span }
import ./spelling
import ./yaml { Misfit, Place }
import ./yaml_block { Block, Chomping }
import ./yaml_plain

pub type Document { pub readonly file: List<Char>, pub readonly layers: List<Literal> }
  // Each layer is what the one around it decodes to.
  claim every depth, layer in @layers {
    layer.is_read_from(if depth == 0 { @file } else { @layers[depth - 1].text })
  }

pub type Refusal =
  | cannot_hold(depth: Size, char: Char)
  | misfit(depth: Size, reason: Misfit)
  | final_breaks(depth: Size, chomping: Chomping)
  | inside_expansion(depth: Size)
  | would_read_differently
  | would_change_expansion
  | reserved_by(Enclosure)

pub fn Document.new(take file: List<Char>) -> Document { Document { file, layers: [] } }

pub fn Document.depth(self) -> Size { @layers.size }

pub fn Document.text_at(self, depth: Size) -> [Char] {
  require depth <= @layers.size

  if depth == 0 { @file } else { @layers[depth - 1].text }
}

// The innermost text, which is the one that's being edited.
pub fn Document.text(self) -> [Char] { @text_at(@layers.size) }

pub fn Document.path(self) -> List<Opening> { @layers.map(layer => layer.opening) }

// Returns what the shell would expand in each layer, as it's written there. The decoded text
// doesn't show this, since $HOME and \$HOME decode alike.
pub fn Document.expansions(self) -> List<List<List<Char>>> {
  var found = List<List<List<Char>>>()
  for depth, layer in @layers {
    source = @text_at(depth)
    found.push(
      shell_expansion.find_all(layer, source).map(span => copy source[span.start..span.end])
    )
  }

  found
}

// Returns the stretches of the open strings that each enclosure's reader acts on.
pub fn Document.reserved(self) -> List<(Enclosure, List<List<Char>>)> {
  var found = List<(Enclosure, List<List<Char>>)>()
  for depth, layer in @layers {
    for around in layer.opening.enclosures {
      found.push((around, around.reserved(around.context(@text_at(depth), layer.span()))))
    }
  }

  found
}

// Opens a string in the innermost text.
pub fn Document.enter(edit self, opening: Opening) {
  claim @file == old @file
  claim if succeeds {
    @layers.size == (old @layers).size + 1
      and @layers[..@layers.size - 1] == old @layers
      and @layers[@layers.size - 1].opening == opening
  }

  layer = literal.decode(@text(), opening)
  shell_expansion.check_unambiguous(layer, @text())
  @layers.push(layer)
}

pub fn Document.leave(edit self) {
  require @layers.size > 0
  claim @file == old @file and @layers == (old @layers)[..(old @layers).size - 1]

  @layers.truncate(@layers.size - 1)
}

// Returns the caret at every depth that matches this one in the innermost text.
pub fn Document.carets(self, caret: Size) -> List<Size> {
  require caret <= @text().size
  claim result.size == @layers.size + 1 and result[@layers.size] == caret
  claim every depth, layer in @layers {
    layer.carets_match(@text_at(depth), result[depth], result[depth + 1])
  }

  var carets = List.filled(@layers.size + 1, caret)
  for depth in reverse 0..@layers.size {
    carets[depth] = @layers[depth].outer_position(carets[depth + 1])
  }

  carets
}

// Returns the document after an edit to its innermost text.
pub fn Document.edited(self, splice: Splice) -> Document {
  require splice.span.start <= splice.span.end <= @text().size
  claim if succeeds { result.text() == patch.spliced(@text(), splice) }
  claim if succeeds { result.path() == @path() }
  claim if succeeds { result.expansions() == @expansions() }
  claim if succeeds { result.reserved() == @reserved() }

  // The file changes by the spelling of this edit, and by nothing else but separators.
  claim if succeeds {
    spelling.is_rewritten(self, @layers.size, [splice], result.file)
  }

  // The file is untouched before and after the edited stretch.
  claim if succeeds {
    patch.is_same_outside(spelling.in_file(self, @layers.size, splice.span), @file, result.file)
  }

  next = @rewritten(@layers.size, [splice])
  proof spelling.leaves_the_rest(self, @layers.size, [splice], splice.span, next.file)
  @check_expansions(next)
  @check_enclosures(next)
  next
}

// The same strings, with the one at `depth` in another style.
pub spec fn with_style(path: [Opening], depth: Int, style: Style) -> [Opening] {
  if not (1 <= depth <= path.size) { return path }
  path.with_item_at(depth - 1, Opening { ..path[depth - 1], style })
}

// Returns the document with one layer in another style.
pub fn Document.restyled(self, depth: Size, style: Style) -> Document {
  require 1 <= depth <= @layers.size
  claim if succeeds {
    result.path() == with_style(@path(), depth, style) and result.text() == @text()
  }

  claim if succeeds { result.expansions() == @expansions() }
  claim if succeeds { result.reserved() == @reserved() }

  // Only the quotes and the characters that the new style writes differently are respelled.
  claim if succeeds { spelling.is_restyled(self, depth, style, result.file) }

  // The file is untouched outside the string.
  claim if succeeds {
    patch.is_same_outside(
      spelling.in_file(self, depth - 1, @layers[depth - 1].span()),
      @file,
      result.file,
    )
  }

  next = @reopened(depth, Opening { ..copy @layers[depth - 1].opening, style })
  @check_moved_comment(next, depth)
  next
}

// The same strings are open, but the innermost has become a plain value with the same text. Only
// its quotes and escapes are respelled, and neither the text around it nor the file has changed
// outside it.
pub spec fn Document.is_unquoting_of(self, before: Document) -> Bool {
  depth = before.layers.size
  quoted = before.layers.last() else return false
  plain = @layers.last() else return false
  @layers.size == depth
    and (every i in 0..depth - 1 { @layers[i].opening == before.layers[i].opening })
    and quoted.opening.style.has_quotes()
    and plain.opening.style == :yaml_plain
    and plain.opening.at == quoted.opening.at
    and plain.text == quoted.text
    and spelling.is_restyled(before, depth, :yaml_plain, @file)
    and patch.is_same_outside(quoted.span(), before.text_at(depth - 1), @text_at(depth - 1))
    and patch.is_same_outside(
      spelling.in_file(before, depth - 1, quoted.span()),
      before.file,
      @file,
    )
}

// Returns the document with its innermost string as a plain value in this place.
pub fn Document.unquoted(self, place: Place) -> Document {
  require @layers.size > 0 and @layers[@layers.size - 1].opening.style.has_quotes()
  claim if succeeds {
    result.is_unquoting_of(self) and result.layers.last()?.opening.place == place
  }

  claim if succeeds { result.expansions() == @expansions() }
  claim if succeeds { result.reserved() == @reserved() }

  depth = @layers.size
  layer = @layers[depth - 1]
  opening = Opening { ..copy layer.opening, style: :yaml_plain, place }
  check_can_take(opening, depth, layer.text)
  if yaml_plain.misfit(layer.text, place) is some(reason) { fail Refusal.misfit(depth, reason) }

  @reopened(depth, opening)
}

// Writes the string at `depth` in the style of its new opening, and then opens it again, with all
// the strings that were open inside it.
fn Document.reopened(self, depth: Size, opening: Opening) -> Document {
  require 1 <= depth <= @layers.size
  claim if succeeds {
    result.layers.size == @layers.size and result.text() == @text()
  }

  claim if succeeds {
    every i, layer in @layers {
      result.layers[i].opening == if i == depth - 1 { opening } else { layer.opening }
    }
  }

  claim if succeeds { result.expansions() == @expansions() }
  claim if succeeds { result.reserved() == @reserved() }
  claim if succeeds {
    spelling.is_restyled(self, depth, opening.style, result.file)
  }

  // Neither the text around the string nor the file changes outside it.
  claim if succeeds {
    string = @layers[depth - 1].span()
    patch.is_same_outside(string, @text_at(depth - 1), result.text_at(depth - 1))
      and patch.is_same_outside(spelling.in_file(self, depth - 1, string), @file, result.file)
  }

  splices = @requoted(depth, opening.style)
  var next = @rewritten(depth - 1, splices)
  spec file = next.file
  proof spelling.leaves_the_rest(self, depth - 1, splices, @layers[depth - 1].span(), file)
  proof patch.leaves_the_rest(@text_at(depth - 1), splices, @layers[depth - 1].span())
  next.reenter(opening, @text_at(depth))
  for index in depth..@layers.size {
    invariant next.text() == @text_at(index)

    next.reenter(@layers[index].opening, @layers[index].text)
  }

  @check_expansions(next)
  @check_enclosures(next)
  next
}

fn check_can_take(opening: Opening, depth: Size, text: [Char]) {
  if text.first_where(char => not opening.can_take(char)) is some(refused) {
    fail Refusal.cannot_hold(depth, refused)
  }
}

// A block's comment is written anew after its string, which mustn't cost it an outer layer's
// escapes.
fn Document.check_moved_comment(self, next: Document, depth: Size) {
  comment = @layers[depth - 1].block?.comment else return
  start = next.layers[depth - 1].span().end
  moved = Span { start, end: start + comment.end - comment.start }
  if next.spelling_in_file(depth - 1, moved) != @spelling_in_file(depth - 1, comment) {
    fail Refusal.would_read_differently
  }
}

fn Document.spelling_in_file(self, depth: Size, span: Span) -> [Char] {
  var outer = span
  for layer in reverse @layers[..depth] { outer = layer.outer_span(outer) }
  @file[outer.start..outer.end]
}

fn Document.check_expansions(self, next: Document) {
  if next.expansions() != @expansions() { fail Refusal.would_change_expansion }
}

fn Document.check_enclosures(self, next: Document) {
  claim if succeeds { next.reserved() == @reserved() }

  before = @reserved()
  after = next.reserved()
  if before.size != after.size { panic("an edit keeps each string in the same enclosures") }
  for index, entry in before {
    if after[index] != entry { fail Refusal.reserved_by(entry.0) }
  }
}

// Returns a patch of the text around a layer that gives it another style. It touches only what the
// two styles spell differently, so that the outer layers keep their escapes for all the rest.
fn Document.requoted(self, depth: Size, style: Style) -> List<Splice> {
  claim if succeeds {
    spelling.only_requotes(@layers[depth - 1], @text_at(depth - 1), style, result)
  }

  layer = @layers[depth - 1]
  source = @text_at(depth - 1)
  if layer.block is some(block) { return requoted_block(layer, block, source, style) }

  new_quote: List<Char> = if style.quote is some(quote) { [quote] } else { [] }
  var splices = List<Splice>()
  old_quote = Span { start: layer.opening.at, end: layer.opening.inside_at() }
  respell(edit splices, source, old_quote, new_quote)
  for index, char in layer.text {
    invariant if splices.last() is some(last) {
      last.span.end <= literal.end_of_first(layer.opening, layer.spans, index)
    }

    if not style.can_hold(char) { fail Refusal.cannot_hold(depth, char) }
    respell(edit splices, source, layer.spans[index], style.spell(char))
  }

  respell(edit splices, source, Span { start: layer.closing_at, end: layer.span().end }, new_quote)
  splices
}

// Puts a block's lines on one, where its header stood. The header's comment goes after them, and
// the last line break stays to end that line.
fn requoted_block(layer: Literal, block: Block, source: [Char], style: Style) -> List<Splice> {
  require style == :json
  proved require layer.is_read_from(source) and layer.block == block
  claim spelling.only_requotes(layer, source, style, result)

  quote = '"'
  has_last_break = layer.text.last() == '\n'
  count = if has_last_break { layer.text.size - 1 } else { layer.text.size }

  var splices = List<Splice>()
  header = Span { start: layer.opening.at, end: layer.outer_position(0) }
  respell(edit splices, source, header, [quote])
  for index, char in layer.text[..count] {
    invariant spelling.only_requotes(layer, source, style, splices)
    invariant if splices.last() is some(last) { last.span.end <= layer.outer_position(index) }

    span = Span { start: layer.outer_position(index), end: layer.outer_position(index + 1) }
    respell(edit splices, source, span, style.spell(char))
  }

  last_break = if has_last_break { style.spell('\n') } else { [] }
  ending = last_break + [quote] + source[block.comment.start..block.comment.end]
  splices.push(patch.insertion(layer.outer_position(count), ending))
  splices
}

fn respell(edit splices: List<Splice>, source: [Char], span: Span, take text: List<Char>) {
  if source[span.start..span.end] != text { splices.push(Splice { span, text }) }
}

// Patches the text at one depth. The result has only the layers down to that depth.
fn Document.rewritten(self, depth: Size, splices: [Splice]) -> Document fails Refusal {
  require depth <= @layers.size
  claim if succeeds {
    result.layers.size == depth and result.text() == patch.patched(@text_at(depth), splices)
  }

  claim if succeeds {
    every i in 0..depth { result.layers[i].opening == @layers[i].opening }
  }

  claim if succeeds { spelling.is_rewritten(self, depth, splices, result.file) }

  wanted = patch.apply(@text_at(depth), splices)
  if depth == 0 { return Document.new(wanted) }

  layer = @layers[depth - 1]
  outer = @escaped(depth, splices)
  if misfit(layer, wanted) is some(reason) { fail Refusal.misfit(depth, reason) }

  var next = @rewritten(depth - 1, outer)
  if layer.block is some(block) and not block.suits_final_breaks(layer.text, wanted) {
    fail Refusal.final_breaks(depth, block.chomping)
  }

  next.reenter(layer.opening, wanted)
  next
}

// A style without quotes may hold each character of a text, and yet not the text.
fn misfit(layer: Literal, wanted: [Char]) -> Misfit? {
  if layer.opening.style == :yaml_plain { return yaml_plain.misfit(wanted, layer.opening.place) }
  (try layer.block).misfit(wanted)
}

// Opens a string again after a change, and checks that it holds what it should.
fn Document.reenter(edit self, opening: Opening, wanted: [Char]) {
  @enter(opening) catch _ { fail Refusal.would_read_differently }
  if @text() != wanted { fail Refusal.would_read_differently }
}

// Turns a patch of one layer's text into a patch of the text around it. Splices that touch aren't
// joined, since the source may have a filler between them, or an expansion that runs through both.
fn Document.escaped(self, depth: Size, splices: [Splice]) -> List<Splice> {
  require 1 <= depth <= @layers.size
  claim if succeeds {
    spelling.carries(@layers[depth - 1], @text_at(depth - 1), splices, result)
  }

  layer = @layers[depth - 1]
  style = layer.opening.style
  source = @text_at(depth - 1)
  expansions = shell_expansion.find_all(layer, source)
  var outer = List<Splice>()
  for index, splice in splices {
    // `outer` spells the splices that are done.
    invariant spelling.carries(layer, source, splices[..index], outer)

    check_can_take(layer.opening, depth, splice.text)
    follows_new_text = index > 0 and splices[index - 1].span.end == splice.span.start
    if layer.block is some(block) {
      outer.push(spelled_in_block(layer, block, source, splice, follows_new_text))
      continue
    }

    spelled = Splice {
      span: layer.outer_span(splice.span),
      text: splice.text.flat_map(char => style.spell(char)),
    }

    if [spelled.span.start, spelled.span.end].any(
      at => shell_expansion.around(expansions, at) is not none
    ) {
      fail Refusal.inside_expansion(depth)
    }

    // What the editor has just spelled never combines with what follows it.
    if not follows_new_text
        and shell_expansion.separator(layer, source, expansions, splice.span.start, spelled)
          is some(separator) {
      outer.push(separator)
    }

    outer.push(spelled)
  }

  outer
}

// Turns a splice of a block's text into one of its source, so that each line with text is
// indented and a line that's left empty isn't. After another splice that it touches, it's taken to
// be in the middle of a line.
fn spelled_in_block(
  layer: Literal,
  block: Block,
  source: [Char],
  splice: Splice,
  touches_previous: Bool,
) -> Splice {
  proved require layer.is_read_from(source) and layer.block == block
  require splice.span.start <= splice.span.end
  claim spelling.is_indented_spelling_of(layer, source, splice, result)

  Span { start, end } = splice.span
  span = Span { start: layer.outer_position(start), end: layer.outer_position(end) }
  following = layer.text.get(end) else '\n'
  line_break: List<Char> = if block.uses_crlf { ['\r', '\n'] } else { ['\n'] }

  var text = List<Char>(), outer_start = span.start
  if not touches_previous and (layer.text[..start].last() else '\n') == '\n' {
    spaces = chars.trailing(source[..span.start], char => char == ' ').size
    if (splice.text.first() else following) != '\n' {
      text.grow_by(block.indent - spaces, ' ')
    } else if layer.text.get(start) != '\n' {
      outer_start -= spaces
    }
  }

  for index, char in splice.text {
    invariant spelling.without_layout(text) == spelling.without_layout(splice.text[..index])

    if char != '\n' {
      text.push(char)
      continue
    }

    text.extend(line_break)
    if (splice.text.get(index + 1) else following) != '\n' { text.grow_by(block.indent, ' ') }
  }

  Splice { span: Span { ..span, start: outer_start }, text }
}
