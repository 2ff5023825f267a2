// An editing session: the editor, and what the program has to say or ask about it.
import io
import ./editor { Editor, NoString }
import ./literal { Unreadable }
import ./messages
import ./offers { Offer }
import ./patch { Splice }
import ./storage { ChangedOnDisk, StoredFile }

// An edit that's waiting for a style that can hold it.
pub data Choice { splice: Splice, reason: Text, offers: List<Offer>, selected: Size = 0 }

pub fn Choice.offer(self) -> read Offer { @offers[@selected] }

pub type Question = which_style(Choice) | discard_changes | overwrite_file

pub data App { stored: StoredFile, editor: Editor, question: Question? = none, notice: Text = "" }

pub fn App.new(take stored: StoredFile) -> App {
  App { editor: Editor.new(stored.name(), stored.contents()), stored }
}

pub fn App.is_modified(self) -> Bool { @editor.document.file != @stored.contents() }

pub fn App.save(edit self, may_overwrite: Bool = false) {
  @question = none
  @stored.save(@editor.document.file, may_overwrite) catch problem {
    match problem {
      ChangedOnDisk(_) => @question = :overwrite_file
      io.Error(reason) => @notice = "Not saved: {reason}"
    }

    return
  }

  @notice = "Saved."
}

pub fn App.step_in(edit self) {
  @editor.step_in() catch problem {
    @notice = match problem {
      NoString(reason) => copy messages.no_string(reason)
      Unreadable(reason) => messages.unreadable(@editor.text(), reason)
    }
  }
}

pub fn App.read_as_next_style(edit self) {
  if @editor.depth() == 0 {
    @notice = "Step into a string first."
  } else if not @editor.read_as_next_style() {
    @notice = "No other style can read this string."
  }
}

// Makes an edit, or else asks which style should hold it, or says why it can't be made.
pub fn App.attempt(edit self, splice: Splice) {
  claim @editor.document.value.path() == (old @editor).document.value.path()
  claim identical(@editor, old @editor)
    or @editor.text() == patch.spliced((old @editor).text(), splice)

  @editor.apply(splice) catch refusal {
    reason = messages.refusal(@editor.document.value, refusal)
    found = offers.for_edit(@editor.document.value, splice)
    if found.is_empty() {
      @notice = reason
    } else {
      @question = :which_style(Choice { splice, reason, offers: found })
    }

    return
  }

  @question = none
}

// What's typed while styles are on offer joins the edit that's waiting, so a fast typist loses
// nothing.
pub fn App.type_text(edit self, typed: Str) {
  some(:which_style(waiting)) = copy @question else return @attempt(@editor.typing(typed))
  @revise(waiting, waiting.splice.text + typed.char_list())
}

pub fn App.delete_backward(edit self) {
  some(:which_style(waiting)) = copy @question else return @attempt(@editor.deletion(:left))
  @revise(waiting, waiting.splice.text[..waiting.splice.text.size - 1])
}

fn App.revise(edit self, waiting: Choice, text: [Char]) {
  @attempt(Splice { ..waiting.splice, text })
  if edit @question is some(:which_style(choice)) {
    choice.selected =
      choice.offers.find_where(offer => offer.switches.has(waiting.offer().switches[0])) else 0
  }
}

pub fn App.select_offer(edit self, distance: Int) {
  if edit @question is some(:which_style(choice)) {
    choice.selected = (choice.selected + distance).floor_mod(choice.offers.size)
  }
}

// Returns the editor as it would be if the selected offer were accepted.
pub fn App.preview(self) -> Editor {
  var next = copy @editor
  if @question is some(:which_style(choice)) { next.accept(choice.offer(), choice.splice) }
  next
}

pub fn App.accept_offer(edit self) {
  @editor = @preview()
  @question = none
}
