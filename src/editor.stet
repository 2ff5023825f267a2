// A document with a caret in its innermost text: moving, stepping in and out, and editing.
import ./chars
import ./document { Document }
import ./finder
import ./found_string { Found }
import ./history { History }
import ./layout { Columns }
import ./offers { Offer }
import ./opening { Opening, Unreadable }
import ./patch { Splice }
import ./quoting { Style }
import ./span { Span }
import ./syntax_guess { Syntax }
import ./yaml { Place }

pub type Editor {
  pub readonly document: Frozen<Document>,
  pub readonly caret: Size = 0,
  file_syntax: Syntax,
  // The column that a run of moves up and down began in.
  goal_column: Int? = none,
  past: History = History.new(),
  future: History = History.new(),
}

pub type Motion = left | right | line_start | line_end | text_start | text_end

// The caret isn't in a string.
pub type NoString {}

// Why there's no YAML value here to take the quotes off.
pub type NoValue = no_pane | no_quotes | not_yaml | key | runs_on

pub fn Editor.new(file_name: Str, take file: List<Char>) -> Editor {
  Editor {
    file_syntax: syntax_guess.for_file(file_name, file),
    document: Frozen.of(Document.new(file)),
  }
}

pub fn Editor.text(self) -> [Char] { @document.value.text() }
pub fn Editor.depth(self) -> Size { @document.value.depth() }

fn Editor.show(edit self, take next: Frozen<Document>, caret: Size) {
  (@document, @caret, @goal_column) = (next, caret, none)
}

fn Editor.destination(self, motion: Motion) -> Size {
  text = @text()
  match motion {
    :left => if @caret == 0 { 0 } else { layout.previous_stop(text, @caret) }
    :right => min(layout.next_stop(text, @caret), text.size)
    :line_start => chars.line_start(text, @caret)
    :line_end => {
      end = chars.line_end(text, @caret)
      if end < text.size { layout.previous_stop(text, end + 1) } else { end }
    }
    :text_start => 0
    :text_end => text.size
  }
}

pub fn Editor.move(edit self, motion: Motion) { @show(@document, @destination(motion)) }

pub fn Editor.move_down(edit self, rows: Int, columns: Columns) {
  column = @goal_column else layout.column_of(@text(), @caret, columns)
  @caret = layout.position_below(@text(), @caret, columns, rows, column)
  @goal_column = column
}

pub fn Editor.string_at_caret(self) -> Found? { @string_at(@depth(), @caret) }

fn Editor.string_at(self, depth: Size, at: Size) -> Found? {
  text = @document.value.text_at(depth)
  syntax: Syntax = match @document.layers[..depth].last()?.opening.style {
    none => @file_syntax
    some(:yaml_plain) => :plain_value
    else => syntax_guess.for_contents(text)
  }

  finder.string_at(text, syntax, at)
}

// This editor is `outer` with one more string open, and with its caret on the same character.
spec fn Editor.is_one_step_into(self, outer: Editor) -> Bool {
  @document.layers.last() is some(innermost)
    and @document.layers == outer.document.layers + [innermost]
    and innermost.is_entered_at(outer.caret, @caret)
}

pub fn Editor.step_in(edit self) {
  claim @document.file == old @document.file
  claim if succeeds { @is_one_step_into(old self) } else { identical(self, old self) }
  claim if succeeds and @document.layers.last() is some(opened) {
    opened.span().has(old @caret)
      or (old @caret == opened.span().end and not opened.opening.style.has_quotes())
  }

  found = @string_at_caret() else fail NoString {}
  style = match found.reading {
    :opens_as(guess) => guess
    :blocked(obstacle) => fail obstacle
  }

  var inside = copy self
  inside.open(Opening {
    style,
    at: found.span.start,
    enclosures: found.enclosures,
    place: found.place,
  })

  // A quote beyond the enclosure that a string began in doesn't close it.
  if inside.document.layers[@depth()].span() != found.span { fail Unreadable.unclosed }

  self = inside
}

fn Editor.open(edit self, opening: Opening) {
  var next = copy @document.value
  next.enter(opening)
  caret = next.layers[next.depth() - 1].inner_position(@caret)
  @show(Frozen.of(next), caret)
}

pub fn Editor.step_out(edit self) {
  claim @document.file == old @document.file
  claim match (old @document).layers.last() {
    some(left) =>
      (old self).is_one_step_into(self) and left.carets_match(@text(), @caret, old @caret)
    none => identical(self, old self)
  }

  innermost = @document.layers.last() else return
  caret = innermost.outer_position(@caret)
  var next = copy @document.value
  next.leave()
  @show(Frozen.of(next), caret)
}

// Reads the innermost string in the next style that fits it, for when the guess was wrong. Returns
// false if no other does.
pub fn Editor.read_as_next_style(edit self) -> Bool {
  claim @document.file == old @document.file
  claim result or identical(self, old self)
  claim if result {
    (old @document).layers.last() is some(before)
      and @document.layers.last() is some(after)
      and @document.layers == (old @document).layers.with_item_at(@depth() - 1, after)
      and after.opening.at == before.opening.at
      and before.opening.style.has_quotes()
      and after.opening.style.has_quotes()
      and after.is_entered_at(before.outer_position(old @caret), @caret)
  }

  current = @document.layers.last()?.opening else return false
  if not current.style.has_quotes() { return false }

  // A TOML file's own strings aren't guessed, and another style's escapes would spoil the file.
  if @file_syntax == :toml and @depth() == 1 { return false }

  for step in 1..Style.all.size {
    style = Style.all[(Int(current.style) + step) % Style.all.size]
    if not style.has_quotes() { continue }

    var attempt = copy self
    attempt.step_out()
    attempt.open(Opening { ..copy current, style }) catch _ { continue }
    self = attempt
    return true
  }

  false
}

// The caret is on the same character, and one undo gives the file back.
pub spec fn Editor.is_unquoting_of(self, before: Editor) -> Bool {
  @document.value.is_unquoting_of(before.document.value)
    and @caret == before.caret
    and @file_after_undo() == before.document.file
}

// Makes the innermost string a YAML plain value.
pub fn Editor.unquote(edit self) {
  claim if succeeds { @is_unquoting_of(old self) } else { identical(self, old self) }
  claim @document.value.expansions() == (old @document).value.expansions()
  claim @document.value.reserved() == (old @document).value.reserved()

  next = @document.value.unquoted(@quoted_value_place())
  @add_undo_step(next)
  @show(Frozen.of(next), @caret)
}

// The finder is asked again, since an offer or Ctrl-T may have changed the string's style.
fn Editor.quoted_value_place(self) -> Place {
  layer = @document.layers.last() else fail NoValue.no_pane
  if not layer.opening.style.has_quotes() { fail NoValue.no_quotes }

  found = @string_at(@depth() - 1, layer.opening.at) else fail NoValue.not_yaml
  if found.span != layer.span() or found.reading != :opens_as(layer.opening.style) {
    fail NoValue.not_yaml
  }

  match found.role {
    some(:value(place)) => place
    some(:key) => fail NoValue.key
    some(:runs_on) => fail NoValue.runs_on
    none => fail NoValue.not_yaml
  }
}

// Returns the edit that types this text. In a file whose lines end in CR LF, new lines do too.
pub fn Editor.typing(self, typed: Str) -> Splice {
  claim result.span == Span { start: @caret, end: @caret }
  claim if @depth() > 0 or not typed.has('\n') { result.text == typed.char_list() }

  uses_crlf = @depth() == 0 and typed.has('\n') and chars.uses_crlf(@document.file)
  patch.insertion(
    @caret,
    if uses_crlf { typed.replace("\n", "\r\n").char_list() } else { typed.char_list() },
  )
}

// Returns the edit that deletes what a motion would pass over.
pub fn Editor.deletion(self, motion: Motion) -> Splice {
  other = @destination(motion)
  Splice { span: Span { start: min(@caret, other), end: max(@caret, other) }, text: [] }
}

// Returns a waiting edit as it is after Backspace, which takes back what was typed before it
// deletes any more.
pub fn Editor.with_backspace(self, waiting: Splice) -> Splice {
  Splice { span, text } = waiting
  if not text.is_empty() { return Splice { span, text: text[..text.size - 1] } }
  if span.start == 0 { return waiting }
  Splice { span: Span { ..span, start: layout.previous_stop(@text(), span.start) }, text }
}

// Returns a waiting edit as it is after Delete.
pub fn Editor.with_delete(self, waiting: Splice) -> Splice {
  end = min(layout.next_stop(@text(), waiting.span.end), @text().size)
  Splice { ..waiting, span: Span { ..waiting.span, end } }
}

pub fn Editor.apply(edit self, splice: Splice) {
  require splice.span.start <= splice.span.end <= @text().size
  claim if succeeds { @text() == patch.spliced((old self).text(), splice) }
  claim @document.value.expansions() == (old @document).value.expansions()
  claim @document.value.reserved() == (old @document).value.reserved()
  claim @document.value.path() == (old @document).value.path()
  claim if fails { identical(self, old self) }

  @finish_edit(Frozen.of(@document.value.edited(splice)), splice)
}

// Takes one of the offers for an edit that `apply` has just refused.
pub fn Editor.accept(edit self, offer: Offer, splice: Splice) {
  proved require offer.is_for(@document.value, splice)
  claim identical(@document, offer.outcome) and @caret == splice.span.start + splice.text.size

  @finish_edit(offer.outcome, splice)
}

fn Editor.finish_edit(edit self, take next: Frozen<Document>, splice: Splice) {
  // Only a change to the file adds an undo step, or gives up what could be redone.
  claim if @document.file == old @document.file {
    identical(@past, old @past) and identical(@future, old @future)
  }

  if next.file != @document.file { @add_undo_step(next.value) }
  @show(next, splice.span.start + splice.text.size)
}

fn Editor.add_undo_step(edit self, next: Document) {
  @past.push(@document.value, @caret, next)
  @future = History.new()
}

pub spec fn Editor.file_after_undo(self) -> [Char]? { @past.file_before(@document.file) }

pub fn Editor.undo(edit self) {
  claim if (old self).file_after_undo() is some(earlier) { @document.file == earlier }

  (restored, caret) = @past.pop(@document.value) else return
  @future.push(@document.value, @caret, restored)
  @show(Frozen.of(restored), caret)
}

pub fn Editor.redo(edit self) {
  (restored, caret) = @future.pop(@document.value) else return
  @past.push(@document.value, @caret, restored)
  @show(Frozen.of(restored), caret)
}
