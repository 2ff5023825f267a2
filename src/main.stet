// quotes FILE
//
// Edits strings that are nested in other strings as plain text.
import cli
import io
import screen_io { ScreenIo }
import terminal
import extra/term_ui as ui
import ./app { App }
import ./storage
import ./view

// Nothing in the file is ever executed.
claim never uses programs

// The file is written only by a save, and only a key starts one.
claim never uses files except [storage.open, storage.StoredFile.save]
claim never uses storage.StoredFile.save except [App.save]
claim never uses App.save except [view.on_key]

// Edits the strings in FILE as plain text, however deeply they're nested.
data Options { file: cli.File }

Options is cli.Cli { file as "FILE" }

// How long the program has to finish after a signal such as SIGTERM.
const time_to_stop = 5s

// Takes over the terminal, runs the view until it ends, and then puts the terminal back.
fn run_on_screen(edit state: view.State) -> ui.Ending {
  // Esc steps outward, so it's often followed at once by another key. The library would take all
  // such pairs for Alt, and couldn't tell Esc and Left from Alt-Left, so the view picks them out.
  options = ui.Options { uses_mouse: false, uses_alt: false }
  (ending, received) = terminal.full_screen(time_to_stop, screen => with ScreenIo = screen.io() {
    ui.run(edit state, options, (edit draft, edit provider) => with ui.View = edit provider {
      view.show(edit draft)
    })
  })

  // If a signal stopped the program, it exits by that signal once main has returned.
  if received is some(signal) { Signals.exit_with_signal(signal) }
  ending
}

fn main() -> u8 {
  options = cli.read<Options>("quotes") catch e { return cli.report(e) }
  stored = storage.open(options.file.path()) catch e { return io.report(1, "quotes: {e}") }
  var state = view.State.new(App.new(stored))
  ending = run_on_screen(edit state) catch e {
    return io.report(1, "quotes: can't use the terminal: {e}")
  }

  if ending is :interrupted and state.app.is_modified() {
    Log.line("quotes: your changes weren't saved")
  }

  match ending {
    :quit => 0
    :interrupted => 130  // as a shell reports Ctrl-C
  }
}
