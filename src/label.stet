// A mailing label, laid out by a country's template.
import printf
import unicode
import ./contact { Contact, Field }
import ./template { Line, Template }

// Mail that's going abroad ends with the name of its country.
pub fn lines(contact: Contact, country: Template, is_abroad: Bool) -> List<Text> {
  filled = country.lines.map(line => fill(line, contact, country))
  var printed = filled.filter(line => not line.is_empty())
  if is_abroad { printed.push(unicode.upper(country.name)) }
  printed
}

// An empty field takes the punctuation that belongs to it off the line too.
fn fill(line: Line, contact: Contact, country: Template) -> Text {
  var text = ""
  for index, slot in line.slots {
    if not contact.has(slot.field) { continue }
    if index == 0 or not text.is_empty() { text.add(slot.before) }
    text.add(printed_value(contact, slot.field, country))
    if index == line.slots.size - 1 { text.add(line.after) }
  }

  text
}

fn printed_value(contact: Contact, field: Field, country: Template) -> Text {
  var value = printf.replace_control_chars(contact.get(field).trim())

  // A bare "4" would be read as part of the house number.
  if field == :apartment and value[0].is_digit() and not value.has(' ') {
    value = "{country.apartment_prefix} {value}".trim()
  }

  if country.capitals.has(field) { unicode.upper(value) } else { value }
}

// Returns a field without which the mail couldn't be delivered, if one is empty.
pub fn missing_field(contact: Contact) -> Field? {
  if not contact.has(:street) { :street } else if not contact.has(:town) { :town } else { none }
}
