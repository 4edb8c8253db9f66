// What the clerk has entered so far.
import ./contact { Contact, Field }
import ./template { Template }

pub data Form { entry: Contact }

pub fn Form.new(country: Str) -> Form { Form { entry: Contact { country } } }

pub fn Form.is_empty(self) -> Bool { not Field.all.any(field => @entry.has(field)) }

pub fn Form.switch_country(edit self, country: Str) {
  // The country is the only thing that changes.
  claim self == Form { ..old self, entry: Contact { ..old @entry, country } }

  @entry.country = country
}

// The form's rows follow the label. After those come the phone, and any field that this country
// doesn't use but that holds something or is being edited.
pub fn Form.rows(self, country: Template, editing: Field?) -> List<Field> {
  // Switching countries never hides what was typed.
  claim every field in Field.all {
    if @entry.has(field) { result.has(field) }
  }

  var usual = country.order()
  usual.push_unique(:phone)
  usual
    + Field.all.filter(field => not usual.has(field) and (@entry.has(field) or editing == field))
}
