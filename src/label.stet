// A mailing label, laid out by a country's template.
import printf
import unicode
import ./contact { Contact, Field }
import ./template { Line, Template }

// Mail that's going abroad ends with the name of its country.
pub fn lines(contact: Contact, country: Template, is_abroad: Bool) -> List<Text> {
  // The label has the template's lines in their order, apart from those with nothing to print.
  spec used = country.lines.filter(line => line.slots.any(slot => contact.has(slot.field)))
  claim result.size == used.size + Int(is_abroad)
  claim if is_abroad { result.last() == unicode.upper(country.name) }

  // Each line has its fields in their order.
  claim every at, line in used {
    every later, second in line.slots {
      every first in line.slots[..later] {
        if contact.has(first.field) and contact.has(second.field) {
          comes_before(
            result[at],
            as_printed(contact, first.field, country),
            as_printed(contact, second.field, country),
          )
        }
      }
    }
  }

  claim every at, line in used {
    every slot in line.slots {
      if contact.has(slot.field) {
        result[at].contains(as_printed(contact, slot.field, country))
      }
    }
  }

  // However the template has been edited, no field that it has a place for is left off.
  claim every field: Field {
    if country.prints(field) and contact.has(field) {
      result.any(line => line.contains(as_printed(contact, field, country)))
    }
  }

  var printed = country.lines
    .filter(line => line.slots.any(slot => contact.has(slot.field)))
    .map(line => fill(line, contact, country))
  if is_abroad { printed.push(unicode.upper(country.name)) }
  printed
}

spec fn comes_before(text: [u8], first: [u8], second: [u8]) -> Bool {
  opaque
  any cut in 0..text.size + 1 { text[..cut].contains(first) and text[cut..].contains(second) }
}

// An empty field takes the punctuation that belongs to it off the line too.
fn fill(line: Line, contact: Contact, country: Template) -> Text {
  claim every slot in line.slots {
    if contact.has(slot.field) { result.contains(as_printed(contact, slot.field, country)) }
  }

  claim every later, second in line.slots {
    every first in line.slots[..later] {
      if contact.has(first.field) and contact.has(second.field) {
        comes_before(
          result,
          as_printed(contact, first.field, country),
          as_printed(contact, second.field, country),
        )
      }
    }
  }

  var text = ""
  for index, slot in line.slots {
    if not contact.has(slot.field) { continue }
    (before, after) = text_around(line, index, is_first: text.is_empty())
    add_value(
      edit text,
      before + prefix(contact, slot.field, country),
      as_printed(contact, slot.field, country),
      after,
    )
  }

  text
}

// `is_first` says that nothing has been printed on the line yet.
fn text_around(line: Line, index: Size, is_first: Bool) -> (Text, Text) {
  (opening, closing) = brackets(line, index)
  before: Text = if index == 0 {
    line.slots[0].before
  } else if is_first {
    opening
  } else {
    line.slots[index].before.trim_prefix(brackets(line, index - 1).1)
  }

  (before, if index == line.slots.size - 1 { line.after } else { closing })
}

// Returns the brackets that have just this slot's field in them, such as "(c/o " and ")".
fn brackets(line: Line, index: Size) -> (Text, Text) {
  before = line.slots[index].before
  after = line.slots.get(index + 1)?.before else line.after
  start = before.bytes.find_last_where(byte => is_bracket(byte)) else return ("", "")
  end = after.bytes.find_where(byte => is_bracket(byte)) else return ("", "")
  if before[start] is not '(' | '[' or after[end] is not ')' | ']' { return ("", "") }
  (before[start..], after[..end + 1])
}

fn is_bracket(byte: u8) -> Bool { byte is '(' | ')' | '[' | ']' }

fn add_value(edit text: Text, before: Str, value: Str, after: Str) {
  claim text.contains(value)
  claim every earlier: Text {
    if (old text).contains(earlier) {
      text.contains(earlier) and comes_before(text, earlier, value)
    }
  }

  claim every first: Text {
    every second: Text {
      if comes_before(old text, first, second) { comes_before(text, first, second) }
    }
  }

  spec cut = text.size
  text.add("{before}{value}{after}")
  prove text[..cut] == old text and appears_at(text[cut..], value, before.size)
}

// A bare "4" would be read as part of the house number.
fn prefix(contact: Contact, field: Field, country: Template) -> Text {
  value = contact.get(field).trim()
  is_bare = field == :apartment and value[0].is_digit() and not value.has(' ')
  if not is_bare or country.apartment_prefix.is_empty() { return "" }
  in_case("{country.apartment_prefix} ", field, country)
}

pub fn as_printed(contact: Contact, field: Field, country: Template) -> Text {
  // It's the whole field, changed only by capitals, unless it has codes that aren't safe to print.
  claim if not contact.get(field).trim().chars.remaining().any(char => char.is_unsafe_to_print()) {
    result
      == if country.capitals.has(field) {
        unicode.upper(contact.get(field).trim())
      } else {
        contact.get(field).trim()
      }
  }

  in_case(printf.replace_control_chars(contact.get(field).trim()), field, country)
}

fn in_case(text: Str, field: Field, country: Template) -> Text {
  if country.capitals.has(field) { unicode.upper(text) } else { text }
}

// Returns a field without which the mail couldn't be delivered, if one is empty.
pub fn missing_field(contact: Contact) -> Field? {
  if not contact.has(:street) { :street } else if not contact.has(:town) { :town } else { none }
}
