// Reads a contact's address into the form in which it's compared, with its apartment gathered from
// wherever that was written.
import ./apartments
import ./captions
import ./contact { Contact, Field }
import ./double_numbers
import ./lexicon { Lexicon, key_of }
import ./paste { Paste }
import ./remarks
import ./spelling { tokens }
import ./street_names
import ./template { Template }

const ordinal_endings = Lexicon("st, nd, rd, th")

pub data Address {
  // This is empty if no apartment is given.
  apartment: List<Text>,
  // The numbers or letters that follow each apartment word, as 4 follows Lot in "Lot 4 Unit 2".
  by_word: Map<Text, List<Text>>,
  // The apartment with those words left in, so that "Suite B #4" is known to be "Ste B-4".
  wording: List<Text>,
  // The street's numbers, with their letters.
  numbers: List<Text>,
  // The 4 of "4/12 Main St" or "4-12 Main St", which `numbers` starts with too.
  before_house: List<Text>,
  // Whether a number or letter that isn't the house's, or the 34 of "34th St", may be an apartment.
  has_spare_number: Bool,
  street: List<Text>,
  // The street's numbers and its words together, in their order.
  whole_street: List<Text>,
  town: List<Text>,
  region: Text,
  postal_code: Text,
}

pub fn Address.new(contact: Contact, country: Template) -> Address {
  // The apartment field is never overlooked, whatever the other fields say.
  claim apartment_tokens(contact.apartment, country).is_prefix_of(result.apartment)

  claim if is_plain_number(contact.apartment, country) {
    result.apartment.first() == contact.apartment
  }

  // What's read before the house number is kept, and is among the street's numbers too.
  claim result.before_house
    == if double_numbers.read_first(without_apartments(contact.street, country), country)
        is some(double) {
          tokens(double.apartment)
        } else {
          []
        }

  claim result.before_house.is_prefix_of(result.numbers)

  var street = without_apartments(contact.street, country)
  var before_house = List<Text>(), numbers = List<Text>(), words = List<Text>()
  if double_numbers.read_first(street, country) is some(double) {
    before_house = tokens(double.apartment)
    numbers = before_house + tokens(double.house)
    street.put(double.span, :marker)
  }

  var is_street_numbered = false, whole_street = copy numbers
  for position, word in street.words {
    if word.place == :marker { continue }
    names_street = double_numbers.is_numbered_street(street, position, country)
    if names_street and not numbers.is_empty() { is_street_numbered = true }

    for token in tokens(word.text) {
      if word.starts_with_digit() and ordinal_endings.has(token) {
        if not names_street { whole_street.push(token) }
        continue
      }

      pieces = split_ending(token, country)
      whole_street.extend(pieces)
      if token[0].is_digit()
          or (word.has_digit() and (token.size <= 2 or apartments.is_door_mark(token)))
          or is_house_letter(street, position, country) {
        numbers.push(token)
      } else {
        words.extend(pieces)
      }
    }
  }

  region = key_of(contact.region)
  has_spare_number = numbers.size > 1 + Int(is_street_numbered)
  elsewhere = apartments_elsewhere(contact, country)
  parts = ([contact.apartment] + elsewhere).flat_map(phrase => parts_of(phrase, country))
  Address {
    apartment: apartment_of(contact.apartment, elsewhere, country),
    by_word: marks_by_word(parts, country),
    wording: parts.flat_map(part => part),
    numbers,
    before_house,
    has_spare_number,
    street: words,
    whole_street,
    town: tokens(contact.town),
    region: country.regions.spellings_of(region).first() else region,
    postal_code: key_of(contact.postal_code),
  }
}

// "hauptstrasse" becomes "haupt" and "strasse".
fn split_ending(token: Str, country: Template) -> List<Text> {
  ending = country.street_endings.ending_of(token) else return [token]
  if ending == token { [token] } else { [token.trim_suffix(ending), ending] }
}

fn without_apartments(written: Str, country: Template) -> Paste {
  var street = Paste(written)
  for span in street_names.find_apartments(street, country, :field) { street.put(span, :marker) }
  street
}

// As are the letters in "12 A Main St", "12 Main St 4 N" and "Kerkweg 2 II", but not the one in
// "12 N Main St".
fn is_house_letter(street: Paste, at: Int, country: Template) -> Bool {
  key = street.key(at)
  is_word = country.directions.has(key) or country.is_street_word(key)
  apartments.is_door_mark(key)
    and street.words.get(at - 1)?.is_number() == true
    and (not is_word or at == street.words.size - 1)
}

// What comes before the house number is the apartment, unless there's another, as there is in
// "104-20 Queens Blvd Apt 4".
pub fn Address.door(self) -> List<Text> {
  if @apartment.is_empty() { @before_house } else { @apartment }
}

pub fn Address.without_door(self) -> [Text] { @whole_street[@before_house.size..] }

// An apartment counts wherever it was written, even if that's in the street or among the leftovers.
fn apartments_elsewhere(contact: Contact, country: Template) -> List<Text> {
  fields: List<Field> = [:person, :company, :street, :district, :town, :region]

  texts = fields.map(field => Text(contact.get(field))) + [after_code(contact.postal_code)]

  // "Number: 77" is only the apartment if the field has none.
  leftovers = contact.leftovers.filter(text => {
    is_number = apartments.number_words.has(key_of(text.cut(':').0))
    not (is_number and contact.has(:apartment)) and not captions.asks_for_apartment(text, country)
  })

  texts.flat_map(text => apartments_in(text, country))
    + remarks.apartments_among(leftovers, country)
}

fn apartments_in(field: Str, country: Template) -> List<Text> {
  split = Paste(field)
  apartments.find(split, country, :field).map(span => split.written(span))
}

fn apartment_of(field: Str, elsewhere: [Text], country: Template) -> List<Text> {
  claim apartment_tokens(field, country).is_prefix_of(result)

  var phrases: List<List<Text>> = [apartment_tokens(field, country)]
  spec own = phrases[0]
  for phrase in elsewhere {
    invariant phrases.first() == own

    phrases.push_unique(apartment_tokens(phrase, country))
  }

  proof flat_map_join(phrases[..1], phrases[1..], phrase => phrase)
  phrases.flat_map(phrase => phrase)
}

// In "Suite No. 4", the number goes with Suite.
fn marks_by_word(parts: [List<Text>], country: Template) -> Map<Text, List<Text>> {
  var found = Map<Text, List<Text>>()
  for part in parts {
    word = part[0]
    if not country.apartment_words.has(word) { continue }
    marks = part.filter(token => not country.apartment_words.has(token))
    if not marks.is_empty() { found.get_or_insert(word, []).push(marks.join(" ")) }
  }

  for _, edit marks in found {
    marks.sort()
    marks.dedup()
  }

  found
}

// A part ends at the next apartment or floor word, or at a number that's set off from it, as the 2
// is in "Lot 4 #2", "Lot 4, 2" and "Apt 4 2nd floor". Apartment words get their first spelling.
fn parts_of(phrase: Str, country: Template) -> List<List<Text>> {
  text = Paste(phrase)
  var parts = List<List<Text>>(), has_mark = false
  for at, word in text.words {
    written = with_digits(word.text)
    is_floor = country.floor_words.has(text.key(at + 1)) and not word.is_number()
    is_set_off = written[0] == '#'
      or (written[0].is_digit() and (text.starts_part(at) or is_floor))
      or (word.key.size == 1
        and text.starts_part(at)
        and at > 0
        and not text.words[at - 1].has_digit())
    for index, token in tokens(written) {
      is_word = country.apartment_words.has(token)
      starts_part = is_word or country.floor_words.has(token) or (is_set_off and index == 0)
      if parts.is_empty() or (has_mark and starts_part) { parts.push([]) }
      parts[parts.size - 1].push(country.apartment_words.spellings_of(token).first() else token)
      has_mark = not is_word
    }
  }

  parts
}

// Leaves out the start of a postal code, which may look like an apartment, as "RM1 2AB" does.
fn after_code(written: Str) -> Text {
  (first, rest) = written.trim().cut(' ')
  is_code = not first.starts_with("#") and first.bytes.any(byte => byte.is_digit())
  if is_code { rest else "" } else { written }
}

// A template could list a number as a word, as in "floor words = Ground/0".
pub spec fn is_plain_number(text: Str, country: Template) -> Bool {
  spelling.is_number(text)
    and not country.apartment_words.has(text)
    and not country.floor_words.has(text)
}

// "Apt 4B" and "#4-b" are the same, but "Floor 4" and "Apt -4" are not "Apt 4".
fn apartment_tokens(phrase: Str, country: Template) -> List<Text> {
  claim if is_plain_number(phrase, country) { result.size == 1 and result[0] == phrase }

  spec is_plain = is_plain_number(phrase, country)
  prove if is_plain { phrase.bytes.word_list() == [phrase.bytes] }

  var found = List<Text>()
  for word in phrase.words() {
    invariant if is_plain { found + _rest.remaining() == [phrase] }

    if word.size > 1 and word[0] == '-' and word[1].is_digit() { found.push("-") }
    pieces = tokens(with_digits(word))
    for at, token in pieces {
      invariant if is_plain { found == pieces[..at] }

      if country.apartment_words.has(token) { continue }
      found.push(country.floor_words.spellings_of(token).first() else token)
    }
  }

  found
}

// "Second" becomes "2nd".
fn with_digits(word: Str) -> Text {
  claim if spelling.is_number(word) { result == word }

  if word.bytes.any(byte => byte.is_digit()) { return word }
  apartments.ordinals.spellings_of(key_of(word)).first() else word
}
