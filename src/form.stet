// What the clerk has entered so far.
import ./contact { Contact, Field }
import ./sorter
import ./template { Template }

pub data Form {
  entry: Contact,
  // What's in the paste box, and hasn't been sorted yet.
  draft: Text = "",
  last_paste: LastPaste? = none,
}

// A text that was sorted, and what was found in it.
pub data LastPaste { text: Text, found: Contact }

pub fn Form.new(country: Str) -> Form { Form { entry: Contact { country } } }

pub fn Form.is_empty(self) -> Bool {
  @draft.is_blank()
    and @entry.leftovers.is_empty()
    and not Field.all.any(field => @entry.has(field))
}

pub fn Form.switch_country(edit self, country: Str) {
  // The country is the only thing that changes.
  claim self == Form { ..old self, entry: Contact { ..old @entry, country } }

  @entry.country = country
}

// The form's rows follow the label. After those come the phone, and any field that this country
// doesn't use but that holds something or is being edited.
pub fn Form.rows(self, country: Template, editing: Field?) -> List<Field> {
  // Switching countries never hides what was typed.
  claim every field in Field.all {
    if @entry.has(field) { result.has(field) }
  }

  var usual = country.order()
  usual.push_unique(:phone)
  usual
    + Field.all.filter(field => not usual.has(field) and (@entry.has(field) or editing == field))
}

// Moves the text of the paste box into the fields.
pub fn Form.sort_draft(edit self, country: Template) {
  claim holds(@entry, sorter.sort(old @draft, country).entry)

  // Pasting never overwrites a field.
  claim every field: Field {
    if (old @entry).has(field) { @entry.get(field) == (old @entry).get(field) }
  }

  text = replace(edit @draft, "")
  found = sorter.sort(text, country).entry
  absorb(edit @entry, found)
  @last_paste = LastPaste { text, found }
}

// Sorts the last paste again, as after a switch of countries. What the clerk has edited stays.
pub fn Form.sort_again(edit self, country: Template) {
  last = @last_paste.take() else return
  for field in Field.all {
    if @entry.get(field) == last.found.get(field) { @entry.set(field, "") }
  }

  displaced = Field.all.map(field => Text(last.found.get(field)))
  earlier = Set.of(last.found.leftovers + displaced)
  @entry.leftovers.retain(leftover => not earlier.has(leftover))
  @draft = "{last.text}\n{@draft}"
  @sort_draft(country)
}

// Everything that was found is in its field or among the leftovers.
spec fn holds(entry: Contact, found: Contact) -> Bool {
  (every field: Field {
    if found.has(field) {
      entry.get(field) == found.get(field) or entry.leftovers.has(found.get(field))
    }
  }) and (every leftover in found.leftovers { entry.leftovers.has(leftover) })
}

// Fills the blank fields. A value whose field is taken becomes a leftover.
fn absorb(edit entry: Contact, found: Contact) {
  claim holds(entry, found)

  // Nothing that was there is lost.
  claim every field: Field {
    if (old entry).has(field) { entry.get(field) == (old entry).get(field) }
  }

  claim every leftover in old entry.leftovers { entry.leftovers.has(leftover) }

  for field in Field.all {
    value = found.get(field)
    if not entry.has(field) {
      entry.set(field, value)
    } else if found.has(field) and entry.get(field) != value {
      entry.leftovers.push(value)
    }
  }

  entry.leftovers.append(found.leftovers)
}

// Adds a leftover to the end of a field.
pub fn Form.move_leftover(edit self, index: Size, field: Field) {
  require index < @entry.leftovers.size

  leftover = @entry.leftovers.remove(index)
  @entry.set(field, if @entry.has(field) { "{@entry.get(field)} {leftover}" } else { leftover })
}
