// Finds the saved contacts that a new one is likely to be a duplicate of.
import unicode
import ./address_comparison {
  Relation, apartment_parts_clash, are_other_apartments, are_written_alike,
}
import ./addresses { Address }
import ./contact { Contact }
import ./names { titles }
import ./spelling { are_close, tokens }
import ./lexicon { Lexicon, key_of }
import ./template { Template }

const company_abbreviations = Lexicon("Limited/Ltd, Company/Co, Brothers/Bros, International/Intl")

// The surest comes first.
pub table Reason            | text: Str {
  name_and_address          | "Like name, same address."
  name_and_fields           | "Like name, and the address fields match."
  name_and_similar          | "Like name, similar address."
  name_and_building         | "Like name, same building. Only one has an apartment."
  name_and_similar_building | "Like name, similar address. Only one has an apartment."
  address_and_phone         | "Same address and phone, but another name."
  fields_and_phone          | "The address fields and the phone match, but not the name."
  similar_and_phone         | "Same phone and a similar address, but another name."
  name_and_phone            | "Like name, same phone, but not the same address."
  name_only                 | "Like name, and little else to go by."
}

// Its text has the words "same address", with no doubt attached.
spec fn Reason.says_same_address(self) -> Bool { self is :name_and_address | :address_and_phone }

// It speaks of one house and one apartment, whether it calls them the same, matching or similar.
spec fn Reason.implies_same_numbers(self) -> Bool {
  self is not :name_and_building | :name_and_similar_building | :name_and_phone | :name_only
}

// It calls the address or the building the same, or says that the fields match.
spec fn Reason.implies_written_alike(self) -> Bool {
  self is not :name_and_similar | :name_and_similar_building | :similar_and_phone | :name_and_phone
    | :name_only
}

// `saved` is the contact as it was when it was compared.
pub data Duplicate { position: Size, saved: Contact, reason: Reason, extras_differ: Bool }

pub data Findings {
  duplicates: List<Duplicate> = [],
  // The position of a contact that would be a duplicate, but for its apartment.
  neighbor: Size? = none,
}

// If the entry is a saved contact that's being edited, `itself` is its position.
pub fn find(
  contacts: [Contact?],
  entry: Contact,
  country: Template,
  itself: Size? = none,
) -> Findings {
  // Each contact that agrees with the entry in enough ways is offered, and no other is.
  claim every position, place in contacts {
    result.duplicates.any(found => found.position == position)
      == (position != itself
        and place is some(saved)
        and is_likely(
          is_same_customer(entry, name_words(entry.name), name_words(entry.company), saved),
          address_comparison.compare(Address(entry, country), Address(saved, country), country),
          compare_phones(dialed(entry.phone), dialed(saved.phone)),
        ))
  }

  // A contact that's entered a second time is always offered.
  claim every position, saved in contacts {
    if position != itself and saved == entry and entry.has_name() {
      result.duplicates.any(found => found.position == position)
    }
  }

  // A contact in a different apartment is never offered as a duplicate.
  claim every found in result.duplicates {
    not are_other_apartments(Address(entry, country), Address(found.saved, country))
  }

  claim every found in result.duplicates {
    not apartment_parts_clash(Address(entry, country), Address(found.saved, country))
  }

  // Nor is one with another number in its apartment field, whatever is read from the other fields.
  claim every found in result.duplicates {
    if addresses.is_plain_number(entry.apartment, country)
        and addresses.is_plain_number(found.saved.apartment, country) {
      found.saved.apartment == entry.apartment
    }
  }

  // An address is only called the same if it has just the same numbers, in the same order.
  claim every found in result.duplicates {
    (ours, theirs) = (Address(entry, country), Address(found.saved, country))
    if found.reason.implies_same_numbers() {
      ours.apartment + ours.numbers == theirs.apartment + theirs.numbers
    }
  }

  // Nor is it said to be the same, or to match, if its street or town is written with other words.
  claim every found in result.duplicates {
    not found.reason.implies_written_alike()
      or are_written_alike(Address(entry, country), Address(found.saved, country), country)
  }

  // An address isn't called the same if an apartment that wasn't recognized could set it apart.
  claim every found in result.duplicates {
    if found.reason.says_same_address() {
      not have_different_numbers(entry.leftovers, found.saved.leftovers)
        and not have_own_words(entry, found.saved)
    }
  }

  claim every found in result.duplicates {
    found.extras_differ
      == (have_different_numbers(entry.leftovers, found.saved.leftovers)
        or have_own_words(entry, found.saved))
  }

  claim every found in result.duplicates {
    found.position < contacts.size and contacts[found.position] == found.saved
  }

  address = Address(entry, country)
  (name, company) = (name_words(entry.name), name_words(entry.company))
  number = dialed(entry.phone)
  keys = extra_keys(entry)
  var findings = Findings {}
  for position, place in contacts {
    invariant every found in findings.duplicates {
      found.position < position and contacts[found.position] == found.saved
    }

    invariant every found in findings.duplicates {
      theirs = Address(found.saved, country)
      not are_other_apartments(address, theirs)
        and (not found.reason.implies_same_numbers()
          or address.apartment + address.numbers == theirs.apartment + theirs.numbers)
    }

    invariant every found in findings.duplicates {
      found.extras_differ
          == (have_different_numbers(entry.leftovers, found.saved.leftovers)
            or have_own_words(entry, found.saved))
        and not (found.extras_differ and found.reason.says_same_address())
    }

    invariant every earlier in 0..position {
      findings.duplicates.any(found => found.position == earlier)
        == (earlier != itself
          and contacts[earlier] is some(other)
          and is_likely(
            is_same_customer(entry, name, company, other),
            address_comparison.compare(address, Address(other, country), country),
            compare_phones(number, dialed(other.phone)),
          ))
    }

    if position == itself { continue }
    saved = place else continue
    is_name_alike = is_same_customer(entry, name, company, saved)
    phones = compare_phones(number, dialed(saved.phone))

    // Every reason needs one of these, and the address is the slow part.
    if not is_name_alike and phones != :same { continue }
    saved_address = Address(saved, country)
    relation = address_comparison.compare(address, saved_address, country)
    extras_differ =
      numbers_differ(entry.leftovers, saved.leftovers) or extra_words_differ(entry, keys, saved)
    is_written_alike = are_written_alike(address, saved_address, country)
    if reason_for(is_name_alike, relation, is_written_alike, phones, extras_differ)
        is some(reason) {
      findings.duplicates.push(Duplicate { position, saved, reason, extras_differ })
    } else if is_name_alike and relation == :other_apartment {
      is_near =
        phones == :same or address_comparison.may_be_same_street(address, saved_address, country)
      if is_near { findings.neighbor = position }
    }
  }

  Findings { ..findings, duplicates: surest_first(findings.duplicates) }
}

fn surest_first(take duplicates: List<Duplicate>) -> List<Duplicate> {
  claim every found in result { (old duplicates).has(found) }
  claim every found in old duplicates { result.has(found) }

  duplicates.sort_by(found => Int(found.reason))
  duplicates
}

// This is the rule as NOTES.md has it.
spec fn is_likely(is_name_alike: Bool, address: Relation, phones: Phones) -> Bool {
  agreements = Int(is_name_alike) + Int(address == :may_be_same) + Int(phones == :same)
  address != :other_apartment
    and (agreements >= 2
      or (is_name_alike and address == :one_has_apartment)
      or (is_name_alike and address == :one_has_no_street and phones == :unknown))
}

// Both have leftovers with a digit, and one has such a leftover that the other lacks.
spec fn have_different_numbers(first: [Text], second: [Text]) -> Bool {
  opaque
  first.any(text => has_digit(text))
    and second.any(text => has_digit(text))
    and (first.any(text => has_digit(text) and not second.has(text))
      or second.any(text => has_digit(text) and not first.has(text)))
}

// A paste may have thousands of leftovers, so they're looked up in sets.
fn numbers_differ(first: [Text], second: [Text]) -> Bool {
  claim result == have_different_numbers(first, second)

  if not second.any(text => has_digit(text)) or not first.any(text => has_digit(text)) {
    return false
  }

  (in_first, in_second) = (Set.of(first), Set.of(second))
  first.any(text => has_digit(text) and not in_second.has(text))
    or second.any(text => has_digit(text) and not in_first.has(text))
}

// An apartment that isn't recognized is taken for one of these.
pub fn extras(contact: Contact) -> List<Text> {
  [contact.company, contact.district] + contact.leftovers
}

spec fn have_own_words(first: Contact, second: Contact) -> Bool {
  opaque
  lacks_extra(first, second) and lacks_extra(second, first)
}

spec fn lacks_extra(ours: Contact, theirs: Contact) -> Bool {
  any key: Text { has_extra(theirs, key) and not has_extra(ours, key) }
}

spec fn has_extra(contact: Contact, key: Text) -> Bool {
  not key.is_empty()
    and ([contact.company, contact.district] + contact.leftovers).any(text => key_of(text) == key)
}

pub fn extra_keys(contact: Contact) -> Set<Text> {
  claim every key: Text { result.has(key) == has_extra(contact, key) }

  Set.of(extras(contact).map(text => key_of(text)).filter(key => not key.is_empty()))
}

// The entry's `keys` are only worked out once, for all of the saved contacts.
fn extra_words_differ(entry: Contact, keys: Set<Text>, saved: Contact) -> Bool {
  proved require every key: Text { keys.has(key) == has_extra(entry, key) }
  claim result == have_own_words(entry, saved)

  saved_keys = extra_keys(saved)
  not keys.has_all(saved_keys) and not saved_keys.has_all(keys)
}

pub fn has_digit(text: Str) -> Bool { text.chars.any(char => unicode.is_digit(char)) }

type Phones = same | different | unknown

table reason_for(
  is_name_alike: Bool,
  address: Relation,
  is_written_alike: Bool,
  phones: Phones,
  extras_differ: Bool,
) -> Reason? {
  _     | :other_apartment   | _     | _        | _     => none
  true  | :may_be_same       | true  | _        | false => :name_and_address
  true  | :may_be_same       | true  | _        | true  => :name_and_fields
  true  | :may_be_same       | false | _        | _     => :name_and_similar
  true  | :one_has_apartment | true  | _        | _     => :name_and_building
  true  | :one_has_apartment | false | _        | _     => :name_and_similar_building
  false | :may_be_same       | true  | :same    | false => :address_and_phone
  false | :may_be_same       | true  | :same    | true  => :fields_and_phone
  false | :may_be_same       | false | :same    | _     => :similar_and_phone
  true  | _                  | _     | :same    | _     => :name_and_phone
  true  | :one_has_no_street | _     | :unknown | _     => :name_only
  _     | _                  | _     | _        | _     => none
}

// Two people at one company are two customers. `name` and `company` are the entry's words.
fn is_same_customer(entry: Contact, name: [Text], company: [Text], saved: Contact) -> Bool {
  claim if entry == saved and entry.has_name() { result }

  // A name such as Herr is all title, and so has no words.
  if entry.name == saved.name and entry.company == saved.company { return entry.has_name() }

  saved_name = name_words(saved.name)
  if not name.is_empty() and not saved_name.is_empty() { return names_match(name, saved_name) }
  saved_company = name_words(saved.company)
  names_match(company, saved_company)
    or names_match(name, saved_company)
    or names_match(company, saved_name)
}

fn name_words(name: Str) -> List<Text> {
  tokens(name).filter(word => not titles.has(word) and word is not "and" | "the")
}

// Each word of the shorter name has to be in the longer, in any order, and not all as initials.
fn names_match(first: [Text], second: [Text]) -> Bool {
  if first.is_empty() or second.is_empty() { return false }
  if first.join("") == second.join("") { return true }
  (short, long) = if first.size <= second.size { (first, second) } else { (second, first) }

  // Whole words are paired first, so that an initial doesn't take one that's needed.
  var unpaired = copy long, shortened = List<Str>()
  for word in short {
    if unpaired.find_where(other => is_same_word(word, other)) is some(index) {
      _ = unpaired.remove(index)
    } else {
      shortened.push(word)
    }
  }

  if shortened.size == short.size { return false }
  for word in shortened {
    index = unpaired.find_where(other => other.starts_with(word) or word.starts_with(other))
      else return false
    _ = unpaired.remove(index)
  }

  true
}

fn is_same_word(first: Str, second: Str) -> Bool {
  are_close(first, second) or company_abbreviations.spellings_of(first).has(second)
}

// The digits, without an extension or the zeros that are dialed first.
fn dialed(phone: Str) -> List<u8> {
  number = phone.bytes[..phone.bytes.find_where(byte => byte.is_letter()) else phone.size]
  digits = number.filter(byte => byte.is_digit())
  copy digits[digits.skip(0, "0")..]
}

// One may have a country or an area code that the other lacks.
fn compare_phones(first: [u8], second: [u8]) -> Phones {
  claim if first == second { result != :different }

  if min(first.size, second.size) < 6 { return :unknown }
  if first.ends_with(second) or second.ends_with(first) { :same } else { :different }
}
