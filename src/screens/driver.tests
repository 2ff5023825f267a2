// Runs the whole view with no terminal, for the tests that press keys and read the screen.
import system { FakeDisk }
import extra/term_ui as ui
import extra/tui { Frame }
import ../app { App }
import ../chars
import ../messages
import ../samples { cut_caret, file_of }
import ../storage
import ../view
import ./keys { backspace, down, enter, escape, left, read_as, redo, right, step_in, undo, unquote }

// Each file of tests needs this line too.
with Fs, Disk, FileInfo, FileControl = FakeDisk.new()

// `original` is the text that the file was opened with.
pub data Screen { state: view.State, session: ui.Session, original: Text }

// Opens a sample as a file, and presses Right as far as its caret.
pub fn Screen.new(sample: Str, path: Path = "sample", size: (Int, Int) = (80, 24)) -> Screen {
  (text, caret) = cut_caret(sample)
  original = chars.to_text(text)
  Fs.write_file(path.display(), original)
  state = view.State.new(App.new(storage.open(path)))
  var screen = Screen { state, session: ui.Session.new(size), original }

  // This counts from the end, since the editor's text has no byte-order mark.
  goal = screen.app().editor.text().size - (text.size - caret)
  while screen.app().editor.caret < goal { _ = screen.press(right) }
  screen
}

// The keys come all at once, and then there's a pause.
pub fn Screen.press(edit self, keys: Str) -> Frame {
  @session.send_keys(keys, uses_alt: false)
  frame = @render()
  @session.advance(@session.next_timeout() else return frame)
  @render()
}

fn Screen.render(edit self) -> Frame {
  @session.render((edit provider) => with ui.View = edit provider { view.show(edit @state) })
}

pub fn Screen.app(self) -> read App { @state.app }

pub fn Screen.file(self) -> Text { file_of(@app().editor.document.value) }

pub fn Screen.is_unchanged(self) -> Bool { @file() == @original }

pub fn Screen.offers(self) -> List<Text> {
  :waiting(waiting) = @app().mode else return []
  waiting.offers.map(offer => messages.offer(offer))
}

// Presses Ctrl-U where it has to change nothing, and returns the screen's text.
pub fn Screen.refuses_unquote(edit self) -> Text {
  before = copy @app().editor
  shown = @press(unquote).text()
  expect @app().editor.document.value == before.document.value
    and @app().editor.caret == before.caret
  expect @app().mode is :editing
  shown
}

pub fn underlined(frame: Frame) -> Text {
  frame.runs().join([]).filter(run => run.style.underline).map(run => copy run.text).join("")
}

// The caret is three strings deep.
pub const nested = `{"cmd": "sh -c \"echo 'a^\\\\b'\""}`
pub const to_innermost = step_in.repeat(3)

pub const any_keys: List<Text> = [
  step_in,
  escape,
  left,
  right,
  down,
  backspace,
  undo,
  redo,
  read_as,
  enter,
  "'",
  "\"",
  `\`,
  "$",
  "a",
  " ",
]

// Each key redraws a line that grows with the keys, so thousands of them take too long.
pub type Picks = List<u8> where it.size <= 500
