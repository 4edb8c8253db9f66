// A merge of the form into a saved contact, chosen field by field. It changes nothing by itself.
import ./address_comparison
import ./addresses { Address }
import ./book { Seen }
import ./contact { Contact, Field }
import ./duplicates { Duplicate }
import ./template { Template }
import ./world

pub type Row = country | field(Field)

pub data Merge {
  duplicate: Duplicate,
  entry: Contact,
  // The rows that come from the form. The others stay as they're saved.
  taken: List<Row>,
  // The contact that's open in the form, if any, which the merge removes.
  joined: Seen? = none,
}

// Starts by keeping what's saved and filling its blanks, but never mixes two addresses.
pub fn Merge.new(duplicate: Duplicate, entry: Contact, country: Template) -> Merge {
  saved = duplicate.saved
  (before, after) = (Address(saved, country), Address(entry, country))
  are_two_addresses = not address_comparison.may_be_same_town(before, after, country)
    or (duplicate.reason == :name_and_phone and saved.has(:street) and entry.has(:street))

  // With an apartment beside it, "104-20" is a house number.
  printed = Address(only_fields(saved, country.order()), country)
  lacks_apartment = printed.apartment.is_empty()
    and (printed.before_house.is_empty()
      or (printed.numbers == after.numbers and not after.apartment.is_empty()))
  takes_country = world.is_named_in(saved.leftovers + entry.leftovers, country)
    or if are_two_addresses { entry.has(:street) } else { adds_place(saved, entry, country) }

  var taken: List<Row> = if takes_country { [:country] } else { [] }
  for field in Field.all {
    is_taken = if field.is_address and are_two_addresses {
      entry.has(:street)
    } else if field == :apartment {
      lacks_apartment and entry.has(field)
    } else if lacks_apartment and not entry.has(:apartment) and has_door(entry, field, country) {
      true
    } else {
      not saved.has(field)
    }

    if is_taken { taken.push(:field(field)) }
  }

  Merge { duplicate, entry, taken }
}

// An apartment may be written in another field, such as the street or the company.
fn has_door(contact: Contact, field: Field, country: Template) -> Bool {
  not Address(only_fields(contact, [field]), country).door().is_empty()
}

fn only_fields(contact: Contact, fields: [Field]) -> Contact {
  var part = Contact { country: contact.country }
  for field in fields { part.set(field, contact.get(field)) }
  part
}

// Without a postal code, a contact may just have the country that the form happened to be on.
fn adds_place(saved: Contact, entry: Contact, country: Template) -> Bool {
  not saved.has(:postal_code)
    and (country.is_postal_code(entry.postal_code) or (entry.has(:town) and not saved.has(:town)))
}

// The rows in which either side has something.
pub fn Merge.rows(self) -> List<Row> {
  filled = Field.all.filter(field => @entry.has(field) or @duplicate.saved.has(field))
  [Row.country] + filled.map(field => Row.field(field))
}

pub fn value_in(contact: Contact, row: Row) -> Str {
  match row {
    :country => contact.country
    :field(field) => contact.get(field)
  }
}

pub fn Merge.choose(edit self, row: Row, is_taken: Bool) {
  claim @taken.has(row) == is_taken
  claim every other: Row { other == row or @taken.has(other) == (old @taken).has(other) }

  @taken.retain(other => other != row)
  if is_taken { @taken.push(row) }
}

pub fn Merge.merged(self) -> Contact {
  // Each row comes from the side that was chosen for it.
  claim result.country
    == if @taken.has(:country) { @entry.country } else { @duplicate.saved.country }
  claim every field: Field {
    result.get(field)
      == if @taken.has(:field(field)) { @entry.get(field) } else { @duplicate.saved.get(field) }
  }

  // The leftovers of both are kept.
  claim every leftover in @duplicate.saved.leftovers { result.leftovers.has(leftover) }
  claim every leftover in @entry.leftovers { result.leftovers.has(leftover) }

  var contact = @duplicate.saved
  if @taken.has(:country) { contact.country = @entry.country }
  for field in Field.all {
    if @taken.has(:field(field)) { contact.set(field, @entry.get(field)) }
  }

  // There may be thousands, so they're looked up in a set.
  saved_leftovers = Set.of(@duplicate.saved.leftovers)
  contact.leftovers.append(@entry.leftovers.filter(leftover => not saved_leftovers.has(leftover)))
  contact
}
