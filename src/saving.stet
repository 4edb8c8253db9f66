// Saving the form, and printing labels.
part of app

pub fn App.save(edit self) {
  // Text that's still in the paste box would be lost, and the clerk should see where it goes.
  if not @form.draft.is_blank() { return @sort() }

  entry = @form.entry.trimmed()
  if not entry.has(:person) and not entry.has(:company) {
    @notice = :problem("Not saved: a contact needs a name or a company.")
    return
  }

  var position: Size = 0
  @store.change_book((edit contacts) => position = contacts.add(entry)) catch e {
    @notice = :problem("Not saved: {e.message}")
    return
  }

  @clear_form()
  @print_label(position, entry, "Saved as contact {book.number(position)}.")
}

// The notice says what was `done`, and then what became of the label.
pub fn App.print_label(edit self, position: Size, contact: Contact, done: Str) {
  @notice = :info("{done} The label is in {@write_label(position, contact)}") catch e {
    :problem("{done} No label was printed: {e.message}")
  }
}

fn App.write_label(self, position: Size, contact: Contact) -> Text {
  if label.missing_field(contact) is some(field) {
    fail StoreError { message: "the {field.key} is missing." }
  }

  country = @countries.named(contact.country)
    else fail StoreError { message: "{contact.country} has no template." }
  @store.write_label(position, label.lines(contact, country, @is_abroad(contact.country)))
}
