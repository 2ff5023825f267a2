// An editing session: the editor, and what the program has to say or ask about it.
import io
import ./document { Refusal }
import ./editor { Editor, Motion, NoString, NoValue }
import ./found_string { Obstacle }
import ./layout { Columns }
import ./messages
import ./offers { Offer, Switch }
import ./opening { Unreadable }
import ./patch { Splice }
import ./spelling
import ./storage { ChangedOnDisk, ReadOnly, StoredFile }

// An edit that the present styles can't hold. It has no offers if it's only waiting for a block's
// final line breaks to suit its header.
pub data WaitingEdit { splice: Splice, reason: Text, offers: List<Offer>, selected: Size = 0 }

pub fn WaitingEdit.has_offers(self) -> Bool { not @offers.is_empty() }
pub fn WaitingEdit.offer(self) -> read Offer { @offers[@selected] }

// Each of these takes a yes or a no.
pub type Question =
  | discard_changes
  | replace_read_only
  | overwrite_file(may_replace_read_only: Bool)  // whether she has said yes to that, in this save

pub type Mode = editing | waiting(WaitingEdit) | asking(Question)

pub type App {
  pub readonly stored: StoredFile,
  pub readonly editor: Editor,
  pub readonly mode: Mode = :editing,
  pub readonly notice: Text = "",
  is_notice_a_refusal: Bool = false,
}
  // An offer is never stale: it's for the edit that's waiting, in the document as it is now.
  claim if @mode is :waiting(waiting) {
    (if waiting.has_offers() { waiting.selected < waiting.offers.size })
      and every offer in waiting.offers { offer.is_for(@editor.document.value, waiting.splice) }
  }

  // Nor does an offer change what the shell expands.
  claim if @mode is :waiting(waiting) {
    every offer in waiting.offers {
      if offer.outcome.value.expansions() returns after
          and @editor.document.value.expansions() returns before {
        after == before
      }
    }
  }

pub fn App.new(take stored: StoredFile) -> App {
  claim result.editor.document.file == (old stored).contents()

  App { editor: Editor.new(stored.name(), stored.contents()), stored }
}

pub fn App.is_modified(self) -> Bool { @editor.document.file != @stored.contents() }
pub fn App.is_offering(self) -> Bool { @mode is :waiting(waiting) and waiting.has_offers() }

pub fn App.save(edit self, may_overwrite: Bool = false, may_replace_read_only: Bool = false) {
  claim before StoredFile.save(_, contents, overwrites, replaces_read_only) {
    contents == old @editor.document.file
      and overwrites == may_overwrite
      and replaces_read_only == may_replace_read_only
  }

  claim if @mode is :asking(:overwrite_file(true)) { may_replace_read_only }

  claim StoredFile.save.calls.size == 1 and identical(@editor, old @editor)
  claim if StoredFile.save returned _ {
    not @is_modified()
  } else {
    @is_modified() == (old self).is_modified()
  }

  @mode = :editing
  @stored.save(@editor.document.file, may_overwrite, may_replace_read_only) catch problem {
    match problem {
      ReadOnly(_) => @mode = :asking(:replace_read_only)
      ChangedOnDisk(_) => @mode = :asking(:overwrite_file(may_replace_read_only))
      io.Error(reason) => @notice = "Not saved: {reason}"
    }

    return
  }

  @notice = "Saved."
}

// A refusal stays up while typing goes on, or a fast typist wouldn't see that a key was dropped.
pub fn App.expire_notice(edit self, is_typing: Bool) {
  if not (is_typing and @is_notice_a_refusal) { (@notice, @is_notice_a_refusal) = ("", false) }
}

pub fn App.refuse_alt(edit self) {
  (@notice, @is_notice_a_refusal) = ("Alt with that key does nothing here.", true)
}

pub fn App.ask_to_discard(edit self) { @mode = :asking(:discard_changes) }

// Drops the edit that's waiting, or the question that was asked.
pub fn App.cancel(edit self) {
  claim @mode is :editing and identical(@editor, old @editor)

  @mode = :editing
}

pub fn App.move(edit self, motion: Motion) { @editor.move(motion) }
pub fn App.move_down(edit self, rows: Int, columns: Columns) { @editor.move_down(rows, columns) }

pub fn App.undo(edit self) {
  claim if (old @editor).file_after_undo() is some(earlier) { @editor.document.file == earlier }

  @mode = :editing
  @editor.undo()
}

pub fn App.redo(edit self) {
  @mode = :editing
  @editor.redo()
}

pub fn App.step_out(edit self) {
  @mode = :editing
  @editor.step_out()
}

pub fn App.step_in(edit self) {
  @mode = :editing
  @editor.step_in() catch problem {
    @notice = match problem {
      NoString(_) => "The caret isn't in a quoted string."
      Obstacle(reason) => copy messages.obstacle(reason)
      Unreadable(reason) => messages.unreadable(@editor.text(), reason)
    }
  }
}

pub fn App.read_as_next_style(edit self) {
  @mode = :editing
  if @editor.depth() == 0 {
    @notice = "Step into a string first."
  } else if not @editor.read_as_next_style() {
    @notice = "No other style can read this string."
  }
}

pub fn App.unquote(edit self) {
  claim @mode is :editing
  claim @editor.is_unquoting_of(old @editor) or identical(@editor, old @editor)

  @mode = :editing
  @editor.unquote() catch problem {
    @notice = match problem {
      NoValue(reason) => copy messages.no_value(reason)
      Refusal(reason) => messages.quotes_stay(@editor.document.value, reason)
    }
  }
}

// The edit was made in the same styles. Or else the editor is as it was, and either this edit is
// waiting, or it was dropped.
spec fn App.has_attempted(self, before: App, splice: Splice) -> Bool {
  is_made = @editor.text() == patch.spliced(before.editor.text(), splice)
    and @editor.document.value.path() == before.editor.document.value.path()
    and spelling.is_rewritten(
      before.editor.document.value,
      before.editor.depth(),
      [splice],
      @editor.document.file,
    )
    and @editor.caret == splice.span.start + splice.text.size
    and @mode is :editing

  is_made
    or (identical(@editor, before.editor)
      and (@waiting_splice() == splice or @waiting_splice() == before.waiting_splice()))
}

fn App.waiting_splice(self) -> Splice? {
  if @mode is :waiting(waiting) { waiting.splice } else { none }
}

// Makes an edit, or else has it wait, with any styles that would hold it, or says why it can't be
// made.
pub fn App.attempt(edit self, splice: Splice) {
  require splice.span.start <= splice.span.end <= @editor.text().size
  claim @has_attempted(old self, splice)
  claim @editor.document.value.expansions() == (old @editor).document.value.expansions()

  // It's dropped only if there's no way to make it.
  claim if (old @editor).document.value.edited(splice) returns next {
    identical(@editor.document.value, next)
  } else if offers.for_edit((old @editor).document.value, splice) returns found {
    found.is_empty() or @waiting_splice() == splice
  }

  @editor.apply(splice) catch refusal {
    current = @editor.document.value
    found = offers.for_edit(current, splice)
    cause = if found.is_empty() { offers.obstacle(current, splice, refusal) } else { refusal }
    reason = messages.refusal(current, cause)
    if not found.is_empty() or cause is :final_breaks(_, _) {
      @mode = :waiting(WaitingEdit { splice, reason, offers: found })
    } else {
      (@notice, @is_notice_a_refusal) = (reason, true)
    }

    return
  }

  @mode = :editing
}

// What's typed while an edit is waiting joins it, so a fast typist loses nothing.
pub fn App.type_text(edit self, typed: Str) {
  claim match (old self).waiting_splice() {
    some(waiting) =>
      @has_attempted(old self, Splice { ..waiting, text: waiting.text + typed.char_list() })
    none => @has_attempted(old self, (old @editor).typing(typed))
  }

  waiting = @waiting_splice() else return @attempt(@editor.typing(typed))
  @revise(Splice { ..waiting, text: waiting.text + typed.char_list() })
}

pub fn App.delete_backward(edit self) {
  claim match (old self).waiting_splice() {
    some(waiting) => @has_attempted(old self, (old @editor).with_backspace(waiting))
    none => @has_attempted(old self, (old @editor).deletion(:left))
  }

  waiting = @waiting_splice() else return @attempt(@editor.deletion(:left))
  @revise(@editor.with_backspace(waiting))
}

pub fn App.delete_forward(edit self) {
  claim match (old self).waiting_splice() {
    some(waiting) => @has_attempted(old self, (old @editor).with_delete(waiting))
    none => @has_attempted(old self, (old @editor).deletion(:right))
  }

  waiting = @waiting_splice() else return @attempt(@editor.deletion(:right))
  @revise(@editor.with_delete(waiting))
}

// Attempts an edit in place of the one that's waiting, and selects the offer that's most like the
// one that was selected.
fn App.revise(edit self, splice: Splice) {
  chosen: List<Switch> = if @mode is :waiting(earlier) and earlier.has_offers() {
    copy earlier.offer().switches
  } else {
    []
  }

  @attempt(splice)
  if edit @mode is :waiting(waiting) {
    waiting.selected = waiting.offers.find_min_by(
      offer => chosen.count(switch => not offer.switches.has(switch))
    ) else 0
  }
}

pub fn App.select_offer(edit self, distance: Int) {
  claim identical(@editor, old @editor) and @waiting_splice() == (old self).waiting_splice()

  if edit @mode is :waiting(waiting) and waiting.has_offers() {
    waiting.selected = (waiting.selected + distance).floor_mod(waiting.offers.size)
  }
}

// Returns the editor as it would be if the selected offer were accepted.
pub fn App.preview(self) -> Editor {
  var next = copy @editor
  if @mode is :waiting(waiting) and waiting.has_offers() {
    next.accept(waiting.offer(), waiting.splice)
  }

  next
}

pub fn App.accept_offer(edit self) {
  claim @mode is :editing

  // The editor holds the text that was waiting, and only the styles that were listed have changed.
  claim if old @mode is :waiting(waiting) and waiting.has_offers() {
    identical(@editor.document, waiting.offer().outcome)
      and waiting.offer().is_for((old @editor).document.value, waiting.splice)
      and @editor.text() == patch.spliced((old @editor).text(), waiting.splice)
      and @editor.document.value.path()
        == offers.switched_path((old @editor).document.value.path(), waiting.offer().switches)
      and @editor.caret == waiting.splice.span.start + waiting.splice.text.size
  } else {
    identical(@editor, old @editor)
  }

  @editor = @preview()
  @mode = :editing
}
