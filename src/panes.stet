// Draws the stack of panes: the file at the top, and below it each open string.
import extra/tui { Color, Frame, Style }
import ./document { Document }
import ./layout { Columns }
import ./messages
import ./patch { Splice }
import ./shell_expansion
import ./span { Span }

// A pane needs its title and one row of text.
const min_pane_rows = 2
const margin = 1
const depth_colors: List<Color> = [:cyan, :yellow, :green, :magenta]

data Pane {
  depth: Size,
  title: Text,
  is_innermost: Bool,
  // All that spells the character at the innermost caret.
  caret: Span,
  // The string that the next pane shows, or would show after a step inward.
  string: Span?,
  expansions: List<Span>,
}

pub fn text_columns(screen_columns: Size) -> Columns { max(screen_columns - 2 * margin, 1) }

// `next_string` is the string at the caret in the innermost text.
pub fn draw(edit frame: Frame, file_title: Str, shown: Document, caret: Size, next_string: Span?) {
  draw_all(edit frame, describe(file_title, shown, caret, next_string), shown, shown.text())
}

// Shows an edit that can't be written yet in the innermost pane. The others mark where it starts.
pub fn draw_waiting(edit frame: Frame, file_title: Str, shown: Document, waiting: Splice) {
  var all = describe(file_title, shown, waiting.span.start, none)
  caret = waiting.span.start + waiting.text.size
  edit innermost = all[shown.depth()]
  innermost.caret = Span.of_one(caret)
  for edit span in innermost.expansions {
    if span.start >= waiting.span.end {
      growth = caret - waiting.span.end
      span = Span { start: span.start + growth, end: span.end + growth }
    }
  }

  draw_all(edit frame, all, shown, patch.apply(shown.text(), [waiting]))
}

fn draw_all(edit frame: Frame, all: [Pane], shown: Document, innermost_text: [Char]) {
  fitting = all.last_items(max(frame.rows / min_pane_rows, 1))
  for index, pane in fitting {
    top = frame.rows * index / fitting.size
    bottom = frame.rows * (index + 1) / fitting.size
    text = if pane.is_innermost { innermost_text } else { shown.text_at(pane.depth) }
    draw_title(edit frame, top, pane, text)
    for offset, row in layout.visible_rows(
      text,
      pane.caret.start,
      text_columns(frame.columns),
      max(bottom - top - 1, 0),
    ) {
      draw_row(edit frame, top + 1 + offset, pane, text, row)
    }
  }
}

fn describe(file_title: Str, shown: Document, caret: Size, next_string: Span?) -> List<Pane> {
  carets = shown.carets(caret)
  var found = List<Pane>(), expansions = List<Span>()
  for depth, start in carets {
    is_innermost = depth == shown.depth()
    found.push(Pane {
      depth,
      title: if depth == 0 {
        copy file_title
      } else {
        "{depth}: {shown.layers[depth - 1].opening.style.title}"
      },
      is_innermost,
      caret: Span { start, end: caret_end(shown, carets, depth) },
      string: if is_innermost { next_string } else { shown.layers[depth].span() },
      expansions,
    })

    // An expansion is marked in its own layer and in all the deeper ones.
    if shown.layers.get(depth) is some(layer) {
      expansions = (expansions + shell_expansion.find_all(layer, shown.text_at(depth))).map(
        span => layer.inner_span(span)
      )
    }
  }

  found
}

fn caret_end(shown: Document, carets: [Size], depth: Size) -> Size {
  layer = shown.layers.get(depth) else return carets[depth] + 1
  if carets[depth + 1] == layer.text.size { return layer.closing_at + 1 }
  layer.spans[caret_end(shown, carets, depth + 1) - 1].end
}

fn depth_color(depth: Size) -> Color {
  if depth == 0 { :usual } else { depth_colors[(depth - 1) % depth_colors.size] }
}

fn draw_title(edit frame: Frame, row: Int, pane: Pane, text: [Char]) {
  style = Style { color: depth_color(pane.depth), bold: pane.is_innermost }
  rule = if pane.is_innermost { "━" } else { "─" }
  place = " {messages.place(text, pane.caret.start)} "
  frame.put(0, row, rule.repeat(frame.columns), style)
  frame.put(frame.columns - place.size - 2, row, place, style)
  frame.put(2, row, " {pane.title} ", style)
}

fn draw_row(edit frame: Frame, row: Int, pane: Pane, text: [Char], span: Span) {
  expansions = pane.expansions.filter(expansion => expansion.overlaps(span))
  var at = span.start, column = margin
  while at < span.end {
    covered = Span { start: at, end: layout.next_stop(text, at) }
    glyph = layout.glyph_at(text, at)
    has_caret = covered.overlaps(pane.caret)
    is_in_string = pane.string is some(string) and string.overlaps(covered)
    frame.put(column, row, glyph.shown, Style {
      color: if is_in_string { depth_color(pane.depth + 1) } else { :usual },
      dim: glyph.is_stand_in,
      underline: expansions.any(expansion => expansion.overlaps(covered)),
      reverse: has_caret and not pane.is_innermost,
    })

    if has_caret and pane.is_innermost { frame.cursor = (column, row) }
    column += layout.width_at(text, at)
    at = covered.end
  }
}
