// What the screen shows, and what each key does.
import extra/term_ui as ui
import extra/tui { Event, Frame, Mods, Style }
import ./app { App, Question, WaitingEdit }
import ./layout { Columns }
import ./messages
import ./panes

const page_rows = 10

// The library holds an Esc back for 50 ms, or until the next key has come. So if that key is the
// rest of an Alt pair, it follows at once.
const alt_wait = 10ms

const editing_help =
  "^O step in  Esc out  ^T read as  ^U unquote  ^Z undo  ^Y redo  ^S save  ^Q quit"

pub type State {
  pub readonly app: App,
  // When an Esc arrived that hasn't been acted on, since it may be half of Alt with a key.
  escape_time: Duration? = none,
}

pub fn State.new(take app: App) -> State { State { app } }

pub fn show(edit state: State) {
  ui.with_size((width, _) => {
    columns = panes.text_columns(width)
    ui.intercept_keys(event => {
      on_input(edit state, event, columns)
      true
    })

    // Each Esc needs a timer of its own, since an earlier one's may already be due.
    if state.escape_time is some(time) and ui.after("escape {time.ms()}", alt_wait) {
      release_escape(edit state, columns)
    }

    ui.canvas((edit frame) => draw_panes(edit frame, state.app))
  })

  footer(state.app)
}

fn draw_panes(edit frame: Frame, app: App) {
  if app.mode is :waiting(waiting) and not waiting.has_offers() {
    return panes.draw_waiting(
      edit frame,
      file_title(app),
      app.editor.document.value,
      waiting.splice,
    )
  }

  shown = app.preview()
  panes.draw(
    edit frame,
    file_title(app),
    shown.document.value,
    shown.caret,
    shown.string_at_caret()?.span,
  )
}

fn file_title(app: App) -> Text {
  name = app.stored.name()
  if app.is_offering() { return "{name} (preview)" }
  if app.is_modified() { "{name} (modified)" } else { name }
}

fn footer(app: App) {
  if not app.notice.is_empty() { announce(app.notice) }
  match app.mode {
    :editing => if app.notice.is_empty() { hint(editing_help) }
    :waiting(waiting) => explain_wait(waiting)
    :asking(question) => announce("{wording(question)} (y/n)")
  }
}

table wording(question: Question) -> Str {
  :discard_changes   => "Quit and lose your changes?"
  :replace_read_only => "The file is read-only. Save it anyway?"
  :overwrite_file(_) => "Something else has changed the file. Overwrite it?"
}

fn explain_wait(waiting: WaitingEdit) {
  if not waiting.has_offers() {
    announce(waiting.reason)
    return hint("This edit is waiting. Go on typing, or press Esc to drop it.")
  }

  ui.panel("Use another style?", padding: (1, 0), () => {
    announce(waiting.reason)
    for index, offer in waiting.offers {
      mark = if index == waiting.selected { "▸" } else { " " }
      ui.label("{mark} {messages.offer(offer)}", style: Style { bold: index == waiting.selected })
    }

    hint("↑↓ choose  Enter accept  Esc cancel")
  })
}

fn announce(text: Str) { ui.text(text, style: Style { bold: true }) }
fn hint(text: Str) { ui.text(text, style: Style { dim: true }) }

fn typed_text(event: Event) -> Text? {
  match event {
    :key(:char(char), :plain) => "{char}"
    :key(:enter, :plain) => "\n"
    :key(:tab, :plain) => "\t"
    // Terminals paste a line break as CR.
    :paste(text) => text.replace("\r\n", "\n").replace("\r", "\n")
    else => none
  }
}

// Returns the modifiers of a Backspace, or none for any other key.
fn backspace_mods(event: Event) -> Mods? {
  match event {
    :key(:backspace, mods) => mods
    // Some terminals send this for Backspace.
    :key(:char('h'), :ctrl) => :plain
    else => none
  }
}

// A terminal sends Alt with a key as Esc and then that key, so an Esc waits to see what follows it.
fn on_input(edit state: State, event: Event, columns: Columns) {
  // It makes up no key that could save, or say yes.
  claim before on_key(_, key, _) { key == event or key is :key(:escape, _) | :key(_, :alt) }

  if state.escape_time is not none and with_alt(event) is some(pair) {
    state.escape_time = none
    return on_key(edit state.app, pair, columns)
  }

  release_escape(edit state, columns)
  if event is :key(:escape, _) {
    state.escape_time = ui.elapsed()
  } else {
    on_key(edit state.app, event, columns)
  }
}

fn release_escape(edit state: State, columns: Columns) {
  if state.escape_time.take() is not none { on_key(edit state.app, :key(:escape, :plain), columns) }
}

// Returns what a key is after an Esc, if the two are taken for Alt.
fn with_alt(event: Event) -> Event? {
  match event {
    :key(:char(char), :plain) => :key(:char(char), :alt)
    _ if backspace_mods(event) == :plain => :key(:backspace, :alt)
    else => none
  }
}

fn on_key(edit app: App, event: Event, columns: Columns) {
  // Ctrl-S saves. Only a yes to its own question may replace someone else's changes, or a read-only
  // file.
  claim before App.save(_, may_overwrite, may_replace_read_only) {
    (if may_overwrite { old app.mode is :asking(:overwrite_file(_)) })
      and (if may_replace_read_only {
        old app.mode is :asking(:replace_read_only | :overwrite_file(true))
      })
      and if may_overwrite or may_replace_read_only {
        event is :key(:char('y' | 'Y'), :plain)
      } else {
        event is :key(:char('s'), :ctrl)
      }
  }

  // That yes is carried on only to the next question of the same save.
  claim if app.mode is :asking(:overwrite_file(true)) {
    old app.mode is :asking(:replace_read_only | :overwrite_file(true))
      and event is :key(:char('y' | 'Y'), :plain)
  }

  // Alt with a character or Backspace leaves the text, the panes and the caret alone.
  claim if event is :key(:char(_) | :backspace, :alt) { identical(app.editor, old app.editor) }

  app.expire_notice(is_typing: typed_text(event) is not none)
  is_yes = event is :key(:char('y' | 'Y'), :plain)
  is_alt = event is :key(:char(_) | :backspace, mods) and mods.has_alt
  match app.mode {
    :asking(question) => if is_yes { on_yes(edit app, question) } else { app.cancel() }
    _ if is_alt => app.refuse_alt()
    :editing => on_editing_key(edit app, event, columns)
    :waiting(_) => on_waiting_key(edit app, event)
  }
}

fn on_yes(edit app: App, question: Question) {
  match question {
    :discard_changes => ui.quit()
    :replace_read_only => app.save(may_replace_read_only: true)
    :overwrite_file(may_replace_read_only) =>
      app.save(may_overwrite: true, may_replace_read_only: may_replace_read_only)
  }
}

fn on_editing_key(edit app: App, event: Event, columns: Columns) {
  match event {
    :key(:char('o'), :ctrl) => app.step_in()
    :key(:escape, _) => app.step_out()
    :key(:char('t'), :ctrl) => app.read_as_next_style()
    :key(:char('u'), :ctrl) => app.unquote()
    :key(:char('s'), :ctrl) => app.save()
    :key(:char('z'), :ctrl) => app.undo()
    :key(:char('y'), :ctrl) => app.redo()
    :key(:char('q' | 'c'), :ctrl) => if app.is_modified() {
      app.ask_to_discard()
    } else {
      ui.quit()
    }
    :key(:left, _) => app.move(:left)
    :key(:right, _) => app.move(:right)
    :key(:home, :ctrl) => app.move(:text_start)
    :key(:end, :ctrl) => app.move(:text_end)
    :key(:home, _) | :key(:char('a'), :ctrl) => app.move(:line_start)
    :key(:end, _) | :key(:char('e'), :ctrl) => app.move(:line_end)
    :key(:up, _) => app.move_down(-1, columns)
    :key(:down, _) => app.move_down(1, columns)
    :key(:page_up, _) => app.move_down(-page_rows, columns)
    :key(:page_down, _) => app.move_down(page_rows, columns)
    else => on_text_key(edit app, event)
  }
}

fn on_waiting_key(edit app: App, event: Event) {
  // Only Enter on an offer changes a style.
  claim (event is :key(:enter, _) and (old app).is_offering())
    or app.editor.document.value.path() == (old app).editor.document.value.path()

  match event {
    :key(:up, _) => app.select_offer(-1)
    :key(:down, _) => app.select_offer(1)
    :key(:enter, _) if app.is_offering() => app.accept_offer()
    :key(:escape, _) | :key(:char('c'), :ctrl) => app.cancel()
    else => on_text_key(edit app, event)
  }
}

// These keys make an edit, or carry on the one that's waiting.
fn on_text_key(edit app: App, event: Event) {
  // None of them leads to a question.
  claim if app.mode is :asking(_) { old app.mode is :asking(_) }

  if backspace_mods(event) is not none {
    app.delete_backward()
  } else if event is :key(:delete, _) {
    app.delete_forward()
  } else if typed_text(event) is some(text) {
    app.type_text(text)
  }
}
