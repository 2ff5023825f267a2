// An editing session: the editor, and what the program has to say or ask about it.
import io
import ./document { Refusal }
import ./editor { Editor, Motion, NoString, NoValue }
import ./found_string { Obstacle }
import ./layout { Columns }
import ./messages
import ./offers { Offer, Switch }
import ./opening { Unreadable }
import ./patch { Splice }
import ./spelling
import ./storage { ChangedOnDisk, ReadOnly, StoredFile }

// An edit that's waiting for a style that can hold it.
pub data Choice { splice: Splice, reason: Text, offers: List<Offer>, selected: Size = 0 }

pub fn Choice.offer(self) -> read Offer { @offers[@selected] }

pub type Question =
  | which_style(Choice)
  // An edit that's waiting for a block's final line breaks to suit its header.
  | final_breaks(splice: Splice, reason: Text)
  | discard_changes
  | replace_read_only
  | overwrite_file(may_replace_read_only: Bool)  // whether she has said yes to that, in this save

pub type App {
  pub readonly stored: StoredFile,
  pub readonly editor: Editor,
  pub readonly question: Question? = none,
  pub readonly notice: Text = "",
  is_notice_a_refusal: Bool = false,
  // When an Esc arrived that hasn't been acted on, since it may be half of Alt with a key.
  pub escape_time: Duration? = none,
}
  // An offer is never stale: it's for the edit that's waiting, in the document as it is now.
  claim if @question is some(:which_style(choice)) {
    choice.selected < choice.offers.size
      and every offer in choice.offers { offer.is_for(@editor.document.value, choice.splice) }
  }

  // Nor does an offer change what the shell expands.
  claim if @question is some(:which_style(choice)) {
    every offer in choice.offers {
      if offer.outcome.value.expansions() returns after
          and @editor.document.value.expansions() returns before {
        after == before
      }
    }
  }

pub fn App.new(take stored: StoredFile) -> App {
  claim result.editor.document.file == (old stored).contents()

  App { editor: Editor.new(stored.name(), stored.contents()), stored }
}

pub fn App.is_modified(self) -> Bool { @editor.document.file != @stored.contents() }

pub fn App.save(edit self, may_overwrite: Bool = false, may_replace_read_only: Bool = false) {
  claim before StoredFile.save(_, contents, overwrites, replaces_read_only) {
    contents == old @editor.document.file
      and overwrites == may_overwrite
      and replaces_read_only == may_replace_read_only
  }

  claim if @question is some(:overwrite_file(true)) { may_replace_read_only }

  claim StoredFile.save.calls.size == 1 and identical(@editor, old @editor)
  claim if StoredFile.save returned _ {
    not @is_modified()
  } else {
    @is_modified() == (old self).is_modified()
  }

  @question = none
  @stored.save(@editor.document.file, may_overwrite, may_replace_read_only) catch problem {
    match problem {
      ReadOnly(_) => @question = :replace_read_only
      ChangedOnDisk(_) => @question = :overwrite_file(may_replace_read_only)
      io.Error(reason) => @notice = "Not saved: {reason}"
    }

    return
  }

  @notice = "Saved."
}

// A refusal stays up while typing goes on, or a fast typist wouldn't see that a key was dropped.
pub fn App.expire_notice(edit self, is_typing: Bool) {
  if not (is_typing and @is_notice_a_refusal) { (@notice, @is_notice_a_refusal) = ("", false) }
}

pub fn App.refuse_alt(edit self) {
  (@notice, @is_notice_a_refusal) = ("Alt with that key does nothing here.", true)
}

pub fn App.ask_to_discard(edit self) { @question = :discard_changes }

pub fn App.dismiss_question(edit self) {
  claim @question is none and identical(@editor, old @editor)

  @question = none
}

pub fn App.move(edit self, motion: Motion) { @editor.move(motion) }
pub fn App.move_down(edit self, rows: Int, columns: Columns) { @editor.move_down(rows, columns) }

pub fn App.undo(edit self) {
  claim if (old @editor).file_after_undo() is some(earlier) { @editor.document.file == earlier }

  @question = none
  @editor.undo()
}

pub fn App.redo(edit self) {
  @question = none
  @editor.redo()
}

pub fn App.step_out(edit self) {
  @question = none
  @editor.step_out()
}

pub fn App.step_in(edit self) {
  @question = none
  @editor.step_in() catch problem {
    @notice = match problem {
      NoString(_) => "The caret isn't in a quoted string."
      Obstacle(reason) => copy messages.obstacle(reason)
      Unreadable(reason) => messages.unreadable(@editor.text(), reason)
    }
  }
}

pub fn App.read_as_next_style(edit self) {
  @question = none
  if @editor.depth() == 0 {
    @notice = "Step into a string first."
  } else if not @editor.read_as_next_style() {
    @notice = "No other style can read this string."
  }
}

pub fn App.unquote(edit self) {
  claim @question is none
  claim @editor.is_unquoting_of(old @editor) or identical(@editor, old @editor)

  @question = none
  @editor.unquote() catch problem {
    @notice = match problem {
      NoValue(reason) => copy messages.no_value(reason)
      Refusal(reason) => messages.quotes_stay(@editor.document.value, reason)
    }
  }
}

// The edit was made in the same styles. Or else the editor is as it was, and either this edit is
// waiting, or it was dropped.
spec fn App.has_attempted(self, before: App, splice: Splice) -> Bool {
  is_made = @editor.text() == patch.spliced(before.editor.text(), splice)
    and @editor.document.value.path() == before.editor.document.value.path()
    and spelling.is_rewritten(
      before.editor.document.value,
      before.editor.depth(),
      [splice],
      @editor.document.file,
    )
    and @editor.caret == splice.span.start + splice.text.size
    and @question is none

  is_made
    or (identical(@editor, before.editor)
      and (@waiting_edit() == splice or @waiting_edit() == before.waiting_edit()))
}

fn App.waiting_edit(self) -> Splice? {
  match @question {
    some(:which_style(choice)) => choice.splice
    some(:final_breaks(splice, _)) => splice
    else => none
  }
}

// Makes an edit, or else has it wait, with any styles that would hold it, or says why it can't be
// made.
pub fn App.attempt(edit self, splice: Splice) {
  require splice.span.start <= splice.span.end <= @editor.text().size
  claim @has_attempted(old self, splice)
  claim @editor.document.value.expansions() == (old @editor).document.value.expansions()

  // It's dropped only if there's no way to make it.
  claim if (old @editor).document.value.edited(splice) returns next {
    identical(@editor.document.value, next)
  } else if offers.for_edit((old @editor).document.value, splice) returns found {
    found.is_empty() or @waiting_edit() == splice
  }

  @editor.apply(splice) catch refusal {
    current = @editor.document.value
    found = offers.for_edit(current, splice)
    cause = if found.is_empty() { offers.obstacle(current, splice, refusal) } else { refusal }
    reason = messages.refusal(current, cause)
    if not found.is_empty() {
      @question = :which_style(Choice { splice, reason, offers: found })
    } else if cause is :final_breaks(_, _) {
      @question = :final_breaks(splice, reason)
    } else {
      (@notice, @is_notice_a_refusal) = (reason, true)
    }

    return
  }

  @question = none
}

// What's typed while an edit is waiting joins it, so a fast typist loses nothing.
pub fn App.type_text(edit self, typed: Str) {
  claim match (old self).waiting_edit() {
    some(waiting) =>
      @has_attempted(old self, Splice { ..waiting, text: waiting.text + typed.char_list() })
    none => @has_attempted(old self, (old @editor).typing(typed))
  }

  waiting = @waiting_edit() else return @attempt(@editor.typing(typed))
  @revise(Splice { ..waiting, text: waiting.text + typed.char_list() })
}

pub fn App.delete_backward(edit self) {
  claim match (old self).waiting_edit() {
    some(waiting) => @has_attempted(old self, (old @editor).with_backspace(waiting))
    none => @has_attempted(old self, (old @editor).deletion(:left))
  }

  waiting = @waiting_edit() else return @attempt(@editor.deletion(:left))
  @revise(@editor.with_backspace(waiting))
}

pub fn App.delete_forward(edit self) {
  claim match (old self).waiting_edit() {
    some(waiting) => @has_attempted(old self, (old @editor).with_delete(waiting))
    none => @has_attempted(old self, (old @editor).deletion(:right))
  }

  waiting = @waiting_edit() else return @attempt(@editor.deletion(:right))
  @revise(@editor.with_delete(waiting))
}

// Attempts an edit in place of the one that's waiting, and selects the offer that's most like the
// one that was selected.
fn App.revise(edit self, splice: Splice) {
  chosen: List<Switch> = if @question is some(:which_style(earlier)) {
    copy earlier.offer().switches
  } else {
    []
  }

  @attempt(splice)
  if edit @question is some(:which_style(choice)) {
    choice.selected = choice.offers.find_min_by(
      offer => chosen.count(switch => not offer.switches.has(switch))
    ) else 0
  }
}

pub fn App.select_offer(edit self, distance: Int) {
  claim identical(@editor, old @editor) and @waiting_edit() == (old self).waiting_edit()

  if edit @question is some(:which_style(choice)) {
    choice.selected = (choice.selected + distance).floor_mod(choice.offers.size)
  }
}

// Returns the editor as it would be if the selected offer were accepted.
pub fn App.preview(self) -> Editor {
  var next = copy @editor
  if @question is some(:which_style(choice)) { next.accept(choice.offer(), choice.splice) }
  next
}

pub fn App.accept_offer(edit self) {
  claim @question is none

  // The editor holds the text that was waiting, and only the styles that were listed have changed.
  claim if old @question is some(:which_style(choice)) {
    identical(@editor.document, choice.offer().outcome)
      and choice.offer().is_for((old @editor).document.value, choice.splice)
      and @editor.text() == patch.spliced((old @editor).text(), choice.splice)
      and @editor.document.value.path()
        == offers.switched_path((old @editor).document.value.path(), choice.offer().switches)
      and @editor.caret == choice.splice.span.start + choice.splice.text.size
  } else {
    identical(@editor, old @editor)
  }

  @editor = @preview()
  @question = none
}
