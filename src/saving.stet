// Saving the form as a new contact, or merging it into a likely duplicate.
part of app

// Saves the form, unless it has likely duplicates, which are shown first.
pub fn App.save(edit self) {
  claim never uses Book.add except [App.save_unless_duplicate]

  // Text that's still in the paste box would be lost, and the clerk should see where it goes.
  if not @form.draft.is_blank() { return @sort() }
  @save_despite(dismissed: [])
}

// The clerk has decided that the contacts under review are other people.
pub fn App.save_without_merging(edit self) {
  claim never uses Book.add except [App.save_unless_duplicate]

  if @screen is :merge(review) { @save_despite(review.duplicates) }
}

fn App.save_despite(edit self, dismissed: [Duplicate]) {
  if @form.opened is some(opened) {
    @offer_correction(opened.seen, dismissed)
  } else {
    @save_unless_duplicate(dismissed)
  }
}

fn App.save_unless_duplicate(edit self, dismissed: [Duplicate]) {
  // The contact that's added has the form's country and leftovers, so those are what's checked.
  claim before Book.add(_, added) {
    added.country == old @form.entry.country and added.leftovers == old @form.entry.leftovers
  }

  // It has been compared with the contacts that it's added to, and the clerk has seen each match.
  claim before Book.add(book, added) {
    any duplicates.find(searched, sought, _) returned findings {
      searched == book.contacts
        and sought == added
        and findings.duplicates.all(found => dismissed.has(found))
    }
  }

  // The form isn't cleared unless the change has been saved.
  claim before App.clear_form(_) { Store.change_book returned _ and Book.add called }

  // An undo would take away just the contact that was added, and give back the whole form.
  claim if Store.change_book returned _ and Book.add called {
    @last_save is some(last)
      and last.revision == 0
      and last.before is none
      and last.form == old @form
      and every Book.add(_, added) returned position {
        last.seen == Seen { position, saved: added }
      }
  } else {
    @last_save == old @last_save
  }

  // The label of an added contact is never passed over.
  claim not (Store.change_book returned _ and Book.add called)
    or (@last_save is some(last) and App.finish_change(saved: last.seen) called)

  entry = @form.entry.trimmed()
  if objection(entry, @country()) is some(reason) {
    @notice = :problem("Not saved: {reason}")
    return
  }

  // The search is inside the change, so that it sees what a colleague has just saved.
  var findings = Findings {}, added: Size? = none
  commit = @store.change_book((edit contacts) => {
    findings = duplicates.find(contacts.contacts, entry, @country())
    if findings.duplicates.all(found => dismissed.has(found)) { added = contacts.add(entry) }
  }) catch e {
    @notice = :problem(e.report("Not saved"))
    return
  }

  position = added else {
    unseen = findings.duplicates.find_where(found => not dismissed.has(found))
    return @review(findings.duplicates, unseen else panic("it should have been saved"))
  }

  saved = Seen { position, saved: entry }
  @remember_save(saved, revision: 0, before: none)
  @clear_form()
  done = "Saved as contact {book.number(position)}.{neighbor_remark(findings)}"
  @finish_change(commit, done, saved)
}

// Returns why the entry can't be saved, if it can't.
fn objection(entry: Contact, country: Template) -> Text? {
  if world.other_country(entry, country) is some(name) { return country_advice(name) }
  if not entry.has_name() { return "a contact needs a name or a company." }
  none
}

fn country_advice(name: Str) -> Text {
  "a leftover names {name}.\nChoose or add that country with F2, or drop the leftover."
}

fn neighbor_remark(findings: Findings) -> Text {
  position = findings.neighbor else return ""
  " Contact {book.number(position)} has a like name, but a different apartment."
}

// What the clerk can be told about duplicates before saving.
fn App.duplicate_remark(self) -> Text {
  saved = @store.read_book() catch e { return " Duplicates weren't checked: {e.message}" }
  findings = duplicates.find(saved.contacts, @form.entry, @country(), @form.opened?.seen.position)
  likeliest = findings.duplicates.first() else return neighbor_remark(findings)
  " It looks like contact {book.number(likeliest.position)}, so saving will offer a merge."
}

fn App.review(edit self, found: [Duplicate], shown: Size) {
  merge = Merge {
    ..Merge(found[shown], @form.entry.trimmed(), @country()),
    joined: @form.opened?.seen,
  }

  @open(:merge(Review { duplicates: copy found, shown, merge }))
  @notice = :blank
}

pub fn App.show_next_duplicate(edit self) {
  if @screen is :merge(review) and review.duplicates.size > 1 {
    @review(review.duplicates, (review.shown + 1) % review.duplicates.size)
  }
}

pub fn App.choose(edit self, row: Row, is_taken: Bool) {
  if edit @screen is :merge(review) { review.merge.choose(row, is_taken) }
}

// Only call this once the clerk has confirmed it, as a claim in view.stet requires.
pub fn App.merge(edit self, review: Review) {
  // Nothing is merged while a leftover in the form names another country than the form's.
  claim before Book.merge(_, _) {
    any world.other_country(checked, country) returned none {
      checked == old @form.entry and country.name == checked.country
    }
  }

  // The form isn't cleared unless the merge has been made and saved.
  claim before App.clear_form(_) { Store.change_book returned _ and Book.merge returned true }

  // An undo would put back the contact as it was, and the whole form. A join can't be undone.
  claim if not (Store.change_book returned _ and Book.merge returned true) {
    @last_save == old @last_save
  } else if review.merge.joined is none {
    @last_save is some(last)
      and last.seen
        == Seen { position: review.merge.duplicate.position, saved: review.merge.merged() }
      and last.before == review.merge.duplicate.saved
      and last.form == old @form
  } else {
    @last_save is none
  }

  // Nor are the labels of a saved merge passed over.
  claim not (Store.change_book returned _ and Book.merge returned true)
    or App.finish_change(
      saved: Seen { position: review.merge.duplicate.position, saved: review.merge.merged() },
      removed: review.merge.joined?.position,
    ) called

  if world.other_country(@form.entry, @country()) is some(name) {
    return @refuse("Not merged: {country_advice(name)}")
  }

  merged = review.merge.merged()
  if not merged.has_name() {
    @screen = :merge(review)
    @notice = :problem("Not merged: a contact needs a name or a company.")
    return
  }

  position = review.merge.duplicate.position
  var unchanged: Book? = none, revision = 0
  commit = @store.change_book((edit contacts) => {
    if not contacts.merge(review.merge) { unchanged = contacts }
    revision = contacts.revision(position)
  }) catch e {
    return @refuse(e.report("Not merged"))
  }

  if unchanged is some(contacts) {
    if review.merge.joined is some(joined) and not contacts.has(joined) {
      return @catch_up(joined.position, contacts, "Not merged")
    }

    return @refuse("Not merged: {fate_of(position, contacts)} Save again to compare.")
  }

  saved = Seen { position, saved: merged }
  var done = "Merged into contact {book.number(position)}"
  if review.merge.joined is some(joined) {
    @last_save = none
    done.add(", and removed contact {book.number(joined.position)}")
  } else {
    @remember_save(saved, revision, before: review.merge.duplicate.saved)
  }

  @clear_form()
  @finish_change(commit, "{done}.", saved, removed: review.merge.joined?.position)
}
