// Printing and deleting labels, and the last step of every change, which makes them match the book.
part of app

// What to tell the clerk about a label, and whether its file now matches the contact.
data LabelReport { notice: Notice, is_right: Bool }

// Finishes a change that's in the book, which has `saved` a contact, `removed` one, or both. The
// notice says what was `done`, what became of the labels, and what the disk left in doubt.
fn App.finish_change(
  edit self,
  commit: Commit,
  done: Str,
  saved: Seen? = none,
  removed: Size? = none,
) {
  // Neither label is passed over, and the clerk is told of one that stays out of date.
  claim if saved is some(seen) {
    App.replace_label(_, seen) called and is_seen_to(seen, @notice)
  }

  claim if removed is some(position) {
    Store.delete_label(_, position) returned _ or warns_of_label(@notice, position)
  }

  // Until its label is right, a saved contact stays marked for the next start. So does any contact
  // while a power cut could bring back what it was.
  claim before Store.unmark(_, at, _) {
    commit.doubt is none
      and (at == removed or (saved is some(seen) and at == seen.position and is_put_right(seen)))
  }

  @notice = :info(done)
  if saved is some(seen) {
    report = @replace_label(seen, done, commit.lock)
    @notice = report.notice
    if report.is_right and commit.doubt is none { @store.unmark(seen.position, commit.lock) }
  }

  // A removed contact's label is looked for at every start, so one that stays needs no mark.
  if removed is some(position) {
    if @delete_label(position) is some(warning) { @warn(warning) }
    if commit.doubt is none { @store.unmark(position, commit.lock) }
  }

  if commit.doubt is some(error) {
    @warn("The disk didn't confirm that, so a power cut could still lose it: {error}")
  }
}

spec fn is_seen_to(seen: Seen, notice: Notice) -> Bool {
  App.write_label(_, seen.position, seen.saved) returned _
    or is_gone_or_named(seen.position, notice)
}

// The label has been deleted, or there's none, or else the notice says which file it is.
spec fn is_gone_or_named(position: Size, notice: Notice) -> Bool {
  Store.delete_label(_, position) returned _
    or Store.may_have_label(_, position) returned false
    or warns_of_label(notice, position)
}

// The contact's label has been written, or it shouldn't have one and has none.
spec fn is_put_right(seen: Seen) -> Bool {
  App.write_label(_, seen.position, seen.saved) returned _
    or (label.missing_field(seen.saved) is not none
      and (Store.delete_label(_, seen.position) returned _
        or Store.may_have_label(_, seen.position) returned false))
}

spec fn warns_of_label(notice: Notice, position: Size) -> Bool {
  notice is :problem(text) and names_label(text, position)
}

spec fn names_label(text: Str, position: Size) -> Bool {
  any Store.label_name(_, at) returned name { at == position and text.contains(name) }
}

// The contact is read again, so that an old list can't undo a colleague's change or removal.
pub fn App.reprint(edit self, position: Size) {
  claim App.write_label(_, position, _) returned _ or @notice is :problem(_)

  lock = @store.lock() catch e {
    @notice = :problem("No label was printed: {e.message}")
    return
  }

  seen = @look_up(position, "No label was printed") else return
  @notice = @print_label(seen, "Contact {book.number(position)}.", lock).notice
}

// The notice says what was `done`, and then what became of the label.
fn App.print_label(self, seen: Seen, done: Str, lock: Lock) -> LabelReport {
  claim if result.is_right {
    App.write_label(_, seen.position, seen.saved) returned _
  } else {
    result.notice is :problem(_)
  }

  file = @write_label(seen.position, seen.saved, lock) catch e {
    notice: Notice = :problem("{done} No label was printed: {e.message}")
    return LabelReport { notice, is_right: false }
  }

  LabelReport { notice: :info("{done} The label is in {file}"), is_right: true }
}

// This is for a contact that has changed, whose old label mustn't stay unnoticed.
fn App.replace_label(self, seen: Seen, done: Str, lock: Lock) -> LabelReport {
  claim is_seen_to(seen, result.notice)
  claim not result.is_right or is_put_right(seen)

  printed = @print_label(seen, done, lock)
  if printed.is_right { return printed }
  needs_label = label.missing_field(seen.saved) is none
  if not @store.may_have_label(seen.position) {
    return LabelReport { ..printed, is_right: not needs_label }
  }

  warning: Text? = if needs_label {
    "{@store.label_name(seen.position)} is out of date."
  } else {
    @delete_label(seen.position)
  }

  notice = printed.notice.with_warning(warning else "Its old label was deleted.")
  LabelReport { notice, is_right: warning is none }
}

// Returns a warning if the file may still be there.
fn App.delete_label(self, position: Size) -> Text? {
  claim if result is some(warning) {
    names_label(warning, position)
  } else {
    Store.delete_label(_, position) returned _
  }

  @store.delete_label(position) catch e {
    return "{@store.label_name(position)} is out of date, and wasn't deleted: {e.message}"
  }

  none
}

fn App.write_label(self, position: Size, contact: Contact, lock: Lock) -> Text {
  // What's written is the contact's label, laid out by the template of the contact's own country.
  claim before Store.write_label(_, at, written) {
    at == position and any label.lines(printed, country, _) returned lines {
      lines == written
        and printed == contact
        and identical(@countries.named(contact.country), some(country))
    }
  }

  // It has the apartment, and the whole street, which may hold one too.
  claim before Store.write_label(_, _, written) {
    @countries.named(contact.country) is some(country)
      and written.any(line => line.contains(label.as_printed(contact, :street, country)))
      and (not contact.has(:apartment)
        or written.any(line => line.contains(label.as_printed(contact, :apartment, country))))
  }

  if label.missing_field(contact) is some(field) {
    fail StoreError { message: "the {field.key} is missing." }
  }

  country = @countries.named(contact.country)
    else fail StoreError { message: "{contact.country} has no template." }
  @store.write_label(position, label.lines(contact, country, @is_abroad(contact.country)), lock)
}
