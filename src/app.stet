// An editing session: the editor, and what the program has to say about it.
import ./editor { Editor, NoString }
import ./literal { Unreadable }
import ./messages
import ./patch { Splice }

pub data App { name: Text, editor: Editor, notice: Text = "" }

pub fn App.new(name: Str, contents: Str) -> App { App { name, editor: Editor.new(name, contents) } }

pub fn App.step_in(edit self) {
  @editor.step_in() catch problem {
    @notice = match problem {
      NoString(reason) => copy messages.no_string(reason)
      Unreadable(reason) => messages.unreadable(@editor.text(), reason)
    }
  }
}

pub fn App.read_as_next_style(edit self) {
  if @editor.depth() == 0 {
    @notice = "Step into a string first."
  } else if not @editor.read_as_next_style() {
    @notice = "No other style can read this string."
  }
}

pub fn App.attempt(edit self, splice: Splice) {
  @editor.apply(splice) catch reason { @notice = messages.refusal(@editor.document.value, reason) }
}
