// Undoing the clerk's last save.
part of app

// Call this once a save has been made, while the form still has what was saved.
fn App.remember_save(edit self, seen: Seen, revision: Int, before: Contact?) {
  @last_save = Frozen.of(LastSave { seen, revision, before, form: @form })
}

// Shows what an undo would do, or else why there can't be one. It writes nothing.
pub fn App.ask_to_undo(edit self) {
  claim never uses files except [files.read]
  claim @form == old @form and @last_save == old @last_save
  claim if @screen != old @screen and @screen is :confirm_undo(shown) { @last_save == shown }

  last = @last_save else return @refuse(
    "There's nothing to undo.\nYou haven't saved since the start, or since your last undo, removal or join."
  )
  contacts = @store.read_book() catch e { return @refuse("Not undone: {e.message}") }
  if not contacts.is_as_left(last.seen, last.revision) {
    return @refuse(undo_refusal(last.seen, contacts))
  }

  @open(:confirm_undo(last))
  @notice = :blank
}

// Only call this once the clerk has confirmed it, as a claim in view.stet requires.
pub fn App.undo(edit self, last: LastSave) {
  // A saved undo gives back the whole form, and can't be made again.
  claim if Store.change_book returned _ and Book.undo returned true {
    @form == last.form and @last_save is none
  }

  // What's in the form is never lost to an undo that's refused.
  claim Book.undo returned true or (@form == old @form and @last_save == old @last_save)

  // The label of a saved undo is never passed over.
  claim not (Store.change_book returned _ and Book.undo returned true)
    or if last.before is some(restored) {
      App.finish_change(saved: Seen { ..last.seen, saved: restored }) called
    } else {
      App.finish_change(removed: last.seen.position) called
    }

  // No label is touched but this contact's, and only once the undo has been saved.
  claim before Store.delete_label(_, at) {
    at == last.seen.position and Store.change_book returned _ and Book.undo returned true
  }

  claim before App.write_label(_, at, printed, _) {
    at == last.seen.position
      and last.before == printed
      and Store.change_book returned _
      and Book.undo returned true
  }

  position = last.seen.position
  var unchanged: Book? = none
  commit = @store.change_book((edit contacts) => {
    if not contacts.undo(last.seen, last.before, last.revision) { unchanged = contacts }
  }) catch e {
    return @refuse(e.report("Not undone"))
  }

  if unchanged is some(contacts) { return @refuse(undo_refusal(last.seen, contacts)) }
  @bring_back_form(last)
  undone = "Undone: contact {book.number(position)}"
  if last.before is some(restored) {
    @finish_change(commit, "{undone} is restored.", saved: Seen { position, saved: restored })
  } else {
    @finish_change(commit, "{undone} is gone.", removed: position)
  }
}

fn App.bring_back_form(edit self, last: LastSave) {
  (@form, @last_save) = (last.form, none)
  @open(:form)
}

fn undo_refusal(seen: Seen, contacts: Book) -> Text {
  contact = "contact {book.number(seen.position)}"
  deed = if contacts.get(seen.position) is none {
    "removed {contact}"
  } else if contacts.has(seen) {
    "merged into {contact}, or corrected it,"
  } else {
    "changed {contact}"
  }

  "Not undone: a colleague has {deed} since you saved it."
}
