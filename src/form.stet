// What the clerk has entered so far.
import ./book { Seen }
import ./changes { without }
import ./contact { Contact, Field }
import ./sorter
import ./template { Template }

pub data Form {
  entry: Contact,
  // What's in the paste box, and hasn't been sorted yet.
  draft: Text = "",
  last_paste: LastPaste? = none,
  // This is none for a new contact.
  opened: Opened? = none,
}

// The saved contact that's being edited. `original` is how it was when it was opened, and `seen`
// only differs from that once the clerk has been told of a colleague's change. `country` is the one
// that the form started on.
pub data Opened { original: Contact, seen: Seen, country: Text }

// A text that was sorted, and the fields and leftovers that it added to the form.
pub data LastPaste { text: Text, added: Contact }

pub fn Form.new(country: Str) -> Form { Form { entry: Contact { country } } }

// `country` is the template's own name, since the contact may be saved under another of its names.
pub fn Form.of(seen: Seen, country: Str) -> Form {
  opened = Opened { original: seen.saved, seen, country }
  Form { entry: Contact { ..seen.saved, country }, opened }
}

// Returns whether clearing the form would lose some of the clerk's work.
pub fn Form.is_unsaved(self) -> Bool {
  opened = @opened else return not @is_empty()
  at_start = Contact { ..opened.original.trimmed(), country: opened.country }
  not @draft.is_blank() or not changes.between(at_start, @entry.trimmed()).is_empty()
}

pub fn Form.is_empty(self) -> Bool {
  @draft.is_blank()
    and @entry.leftovers.is_empty()
    and not Field.all.any(field => @entry.has(field))
}

pub fn Form.switch_country(edit self, country: Str) {
  // The country is the only thing that changes.
  claim self == Form { ..old self, entry: Contact { ..old @entry, country } }

  @entry.country = country
}

// For a customer who has moved.
pub fn Form.blank_address(edit self) {
  claim every field: Field {
    @entry.get(field)
      == if field is :person | :company | :phone { (old @entry).get(field) } else { "" }
  }

  claim @entry.country == old @entry.country and @entry.leftovers == old @entry.leftovers

  for field in Field.all {
    if field.is_address { @entry.set(field, "") }
  }
}

// The form's rows follow the label. After those come the phone, and any field that this country
// doesn't use but that holds something or is being edited.
pub fn Form.rows(self, country: Template, editing: Field?) -> List<Field> {
  // Switching countries never hides what was typed.
  claim every field in Field.all {
    if @entry.has(field) { result.has(field) }
  }

  var usual = country.order()
  usual.push_unique(:phone)
  usual
    + Field.all.filter(field => not usual.has(field) and (@entry.has(field) or editing == field))
}

// Moves the text of the paste box into the fields.
pub fn Form.sort_draft(edit self, country: Template) {
  claim holds(@entry, sorter.sort(old @draft, country).entry)

  // Pasting never overwrites a field.
  claim every field: Field {
    if (old @entry).has(field) { @entry.get(field) == (old @entry).get(field) }
  }

  // What it added is noted, and that's nothing that was there before.
  claim @last_paste is some(last)
    and last.text == old @draft
    and @entry.leftovers == old @entry.leftovers + last.added.leftovers
    and every field: Field {
      last.added.get(field) == if (old @entry).has(field) { "" } else { @entry.get(field) }
    }

  text = replace(edit @draft, "")
  before = copy @entry
  absorb(edit @entry, sorter.sort(text, country).entry)
  @last_paste = LastPaste { text, added: added_since(before, @entry) }
}

fn added_since(before: Contact, after: Contact) -> Contact {
  require before.leftovers.size <= after.leftovers.size
  claim result.leftovers == after.leftovers[before.leftovers.size..]
  claim every field: Field {
    result.get(field) == if before.has(field) { "" } else { after.get(field) }
  }

  var added = Contact { ..after, leftovers: copy after.leftovers[before.leftovers.size..] }
  for field in Field.all {
    if before.has(field) { added.set(field, "") }
  }

  added
}

// Sorts the last paste again, as after a switch of countries. What the clerk has edited stays.
pub fn Form.sort_again(edit self, country: Template) {
  claim if old @last_paste is none { self == old self }

  // All of the paste is sorted, and all that's found in it is in the form.
  claim if old @last_paste is some(last) {
    holds(@entry, sorter.sort(last.text_before(old @draft), country).entry)
  }

  // Nothing is taken out but what that paste had added.
  claim if old @last_paste is some(last) {
    every field: Field {
      if (old @entry).has(field) and (old @entry).get(field) != last.added.get(field) {
        @entry.get(field) == (old @entry).get(field)
      }
    }
  }

  claim if old @last_paste is some(last) {
    every leftover: Text {
      @entry.leftovers.count_of(leftover)
        >= (old @entry.leftovers).count_of(leftover) - last.added.leftovers.count_of(leftover)
    }
  }

  last = @last_paste.take() else return
  take_back(edit @entry, last.added)
  @draft = last.text_before(@draft)
  @sort_draft(country)
}

fn LastPaste.text_before(self, draft: Str) -> Text {
  claim result.starts_with(@text) and result.ends_with(draft)

  "{@text}\n{draft}"
}

// Takes out what a paste added, unless it has been edited.
fn take_back(edit entry: Contact, added: Contact) {
  claim every field: Field {
    entry.get(field)
      == if (old entry).get(field) == added.get(field) { "" } else { (old entry).get(field) }
  }

  claim every leftover: Text {
    entry.leftovers.count_of(leftover)
      >= (old entry.leftovers).count_of(leftover) - added.leftovers.count_of(leftover)
  }

  for field in Field.all {
    if entry.get(field) == added.get(field) { entry.set(field, "") }
  }

  entry.leftovers = without(entry.leftovers, added.leftovers)
}

// Everything that was found is in its field or among the leftovers.
spec fn holds(entry: Contact, found: Contact) -> Bool {
  (every field: Field {
    if found.has(field) {
      entry.get(field) == found.get(field) or entry.leftovers.has(found.get(field))
    }
  }) and (every leftover in found.leftovers { entry.leftovers.has(leftover) })
}

// Fills the blank fields. A value whose field is taken becomes a leftover.
fn absorb(edit entry: Contact, found: Contact) {
  claim holds(entry, found)

  // Nothing that was there is lost.
  claim every field: Field {
    if (old entry).has(field) { entry.get(field) == (old entry).get(field) }
  }

  claim (old entry.leftovers).is_prefix_of(entry.leftovers)

  for field in Field.all {
    value = found.get(field)
    if not entry.has(field) {
      entry.set(field, value)
    } else if found.has(field) and entry.get(field) != value {
      entry.leftovers.push(value)
    }
  }

  entry.leftovers.append(found.leftovers)
}

// Adds a leftover to the end of a field.
pub fn Form.move_leftover(edit self, index: Size, field: Field) {
  require index < @entry.leftovers.size

  // The field has all that it had, and then the leftover.
  claim @entry.get(field).ends_with((old @entry.leftovers)[index])
  claim if (old @entry).has(field) {
    @entry.get(field) == (old @entry).get(field) + " " + (old @entry.leftovers)[index]
  }

  // Nothing else changes.
  claim @entry.leftovers == (old @entry.leftovers).without(index)
  claim every other: Field {
    other == field or @entry.get(other) == (old @entry).get(other)
  }

  claim @entry.country == old @entry.country and @draft == old @draft

  leftover = @entry.leftovers.remove(index)
  @entry.set(field, if @entry.has(field) { "{@entry.get(field)} {leftover}" } else { leftover })
}
