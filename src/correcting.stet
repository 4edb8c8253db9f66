// Opening a saved contact in the form, and saving the changes to it.
part of app

pub fn App.open_contact(edit self, position: Size, may_discard: Bool) {
  seen = @look_up(position, "Not opened") else return
  country = @countries.named(seen.saved.country)?.name else {
    @notice =
      :problem("Not opened: {seen.saved.country} has no template. Add it with F2 in the form.")
    return
  }

  @notice = :blank
  if @form.is_unsaved() and not may_discard { return @open(:confirm_open(position)) }
  @form = Form.of(seen, country)
  @open(:form)
}

pub fn App.start_move(edit self) {
  @form.blank_address()
  @notice = :info("Paste the new address.")
}

// Shows the changes to confirm, or else what's in the way of saving them. It writes nothing.
fn App.offer_correction(edit self, seen: Seen, dismissed: [Duplicate]) {
  claim never uses files except [files.read]

  entry = @form.entry.trimmed()
  if objection(entry, @country()) is some(reason) { return @refuse("Not saved: {reason}") }
  contacts = @store.read_book() catch e { return @refuse("Not saved: {e.message}") }
  if not contacts.has(seen) { return @catch_up(seen.position, contacts, "Not saved") }

  found = duplicates.find(contacts.contacts, entry, @country(), seen.position).duplicates
  if found.find_where(duplicate => not dismissed.has(duplicate)) is some(unseen) {
    @review(found, unseen)
  } else if changes.between(seen.saved, entry).is_empty() {
    @clear_form()
    @notice = :info("Nothing changed, so contact {book.number(seen.position)} stays as it is.")
  } else {
    @open(:confirm_correction(Correction { seen, entry, dismissed: copy dismissed }))
    @notice = :blank
  }
}

// Only call this once the clerk has confirmed it, as a claim in view.stet requires.
// allow(slow-guard): it compares one contact, and saving goes through them all.
pub fn App.correct(edit self, correction: Correction) {
  require correction.entry == @form.entry.trimmed()

  // It has been compared with the other contacts as they are now, and the clerk has seen each
  // match.
  claim before Book.correct(book, replaced, corrected) {
    any duplicates.find(searched, sought, _, itself) returned findings {
      searched == book.contacts
        and sought == corrected
        and itself == replaced.position
        and findings.duplicates.all(found => correction.dismissed.has(found))
    }
  }

  // The form isn't cleared unless the change has been made and saved.
  claim before App.clear_form(_) { Store.change_book returned _ and Book.correct returned true }

  // An undo would put back the contact as it was, and the whole form.
  claim if Store.change_book returned _ and Book.correct returned true {
    @last_save is some(last)
      and last.seen == Seen { position: correction.seen.position, saved: correction.entry }
      and last.before == correction.seen.saved
      and last.form == old @form
  } else {
    @last_save == old @last_save
  }

  // The label of a saved correction is never passed over.
  claim not (Store.change_book returned _ and Book.correct returned true)
    or App.finish_change(saved: Seen { ..correction.seen, saved: correction.entry }) called

  Correction { seen, entry, dismissed } = correction
  if objection(entry, @country()) is some(reason) { return @refuse("Not saved: {reason}") }

  var findings = Findings {}, unchanged: Book? = none, revision = 0
  commit = @store.change_book((edit contacts) => {
    findings = duplicates.find(contacts.contacts, entry, @country(), seen.position)
    is_made =
      findings.duplicates.all(found => dismissed.has(found)) and contacts.correct(seen, entry)
    if not is_made { unchanged = contacts }
    revision = contacts.revision(seen.position)
  }) catch e {
    return @refuse(e.report("Not saved"))
  }

  if unchanged is some(contacts) {
    if not contacts.has(seen) { return @catch_up(seen.position, contacts, "Not saved") }
    unseen = findings.duplicates.find_where(found => not dismissed.has(found))
    return @review(findings.duplicates, unseen else panic("it should have been saved"))
  }

  saved = Seen { ..seen, saved: entry }
  @remember_save(saved, revision, before: seen.saved)
  @clear_form()
  done = "Saved contact {book.number(seen.position)}.{neighbor_remark(findings)}"
  @finish_change(commit, done, saved)
}

fn App.refuse(edit self, reason: Str) {
  @open(:form)
  @notice = :problem(reason)
}

// Tells the clerk that the opened contact has been changed or removed, and goes on from there.
fn App.catch_up(edit self, position: Size, contacts: Book, refusal: Str) {
  // The form keeps all that's in it.
  claim @form == Form { ..old @form, opened: @form.opened }

  if contacts.get(position) is some(saved) {
    if edit @form.opened is some(opened) { opened.seen = Seen { position, saved } }
    @refuse("{refusal}: a colleague has changed contact {book.number(position)}.")
    @warn("Ctrl-S lists your changes against it as it's now saved.")
  } else {
    @refuse("{refusal}.")
    @let_go_if_removed(contacts)
  }
}

fn App.let_go_if_removed(edit self, contacts: Book) {
  claim @form == Form { ..old @form, opened: @form.opened }

  if @form.opened is some(opened) and contacts.get(opened.seen.position) is none {
    @form.opened = none
    @warn("The opened contact has been removed, so the form is now for a new contact.")
  }
}
