// What the screen shows, and what each key does.
import extra/term_ui as ui
import extra/tui { Event, Frame, Style }
import ./app { App }
import ./layout { Columns }
import ./panes

const page_rows = 10
const editing_help = "^O step in  Esc step out  ^T read as  ^Q quit"

pub fn show(edit app: App) {
  ui.with_size((columns, _) => {
    ui.intercept_keys(event => {
      app.notice.clear()
      on_editing_key(edit app, event, panes.text_columns(columns))
      true
    })

    ui.canvas((edit frame) => draw_panes(edit frame, app))
  })

  footer(app)
}

fn draw_panes(edit frame: Frame, app: App) {
  panes.draw(
    edit frame,
    app.name,
    app.editor.document.value,
    app.editor.caret,
    app.editor.string_at_caret()?.span,
  )
}

fn footer(app: App) {
  if app.notice.is_empty() { hint(editing_help) } else { announce(app.notice) }
}

fn announce(text: Str) { ui.text(text, style: Style { bold: true }) }
fn hint(text: Str) { ui.text(text, style: Style { dim: true }) }

fn typed_text(event: Event) -> Text? {
  match event {
    :key(:char(char), :plain) => "{char}"
    :key(:enter, :plain) => "\n"
    :key(:tab, :plain) => "\t"
    // Terminals paste a line break as CR.
    :paste(text) => text.replace("\r\n", "\n").replace("\r", "\n")
    else => none
  }
}

fn on_editing_key(edit app: App, event: Event, columns: Columns) {
  match event {
    :key(:char('o'), :ctrl) => app.step_in()
    :key(:escape, _) => app.editor.step_out()
    :key(:char('t'), :ctrl) => app.read_as_next_style()
    :key(:char('q' | 'c'), :ctrl) => ui.quit()
    :key(:left, _) => app.editor.move(:left)
    :key(:right, _) => app.editor.move(:right)
    :key(:home, :ctrl) => app.editor.move(:text_start)
    :key(:end, :ctrl) => app.editor.move(:text_end)
    :key(:home, _) | :key(:char('a'), :ctrl) => app.editor.move(:line_start)
    :key(:end, _) | :key(:char('e'), :ctrl) => app.editor.move(:line_end)
    :key(:up, _) => app.editor.move_down(-1, columns)
    :key(:down, _) => app.editor.move_down(1, columns)
    :key(:page_up, _) => app.editor.move_down(-page_rows, columns)
    :key(:page_down, _) => app.editor.move_down(page_rows, columns)
    :key(:backspace, _) | :key(:char('h'), :ctrl) => app.attempt(app.editor.deletion(:left))
    :key(:delete, _) => app.attempt(app.editor.deletion(:right))
    else => if typed_text(event) is some(text) { app.attempt(app.editor.typing(text)) }
  }
}
