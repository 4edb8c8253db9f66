// Decides whether two addresses may be the same. Words may be abbreviated or misspelled, but
// numbers and apartments have to match exactly.
import ./apartments
import ./captions
import ./contact { Contact, Field }
import ./double_numbers
import ./lexicon { Lexicon, key_of }
import ./paste { Paste }
import ./remarks
import ./spelling { are_close, tokens }
import ./street_names
import ./template { Template }

const ordinal_endings = Lexicon("st, nd, rd, th")

// An address in the form in which it's compared.
pub data Address {
  // This is empty if no apartment is given.
  apartment: List<Text>,
  // The numbers or letters that follow each apartment word, as 4 follows Lot in "Lot 4 Unit 2".
  by_word: Map<Text, List<Text>>,
  // The apartment with those words left in, so that "Suite B #4" is known to be "Ste B-4".
  wording: List<Text>,
  // The street's numbers, with their letters.
  numbers: List<Text>,
  // The 4 of "4/12 Main St" or "4-12 Main St", which `numbers` starts with too.
  before_house: List<Text>,
  // Whether a number or letter that isn't the house's, or the 34 of "34th St", may be an apartment.
  has_spare_number: Bool,
  street: List<Text>,
  // The street's numbers and its words together, in their order.
  whole_street: List<Text>,
  town: List<Text>,
  region: Text,
  postal_code: Text,
}

pub type Relation = same | one_has_apartment | other_apartment | different | one_has_no_street

pub fn Address.new(contact: Contact, country: Template) -> Address {
  // The apartment field is never overlooked, whatever the other fields say.
  claim apartment_tokens(contact.apartment, country).is_prefix_of(result.apartment)

  claim if is_plain_number(contact.apartment, country) {
    result.apartment.first() == contact.apartment
  }

  // What's read before the house number is kept, and is among the street's numbers too.
  claim result.before_house
    == if double_numbers.read_first(without_apartments(contact.street, country), country)
        is some(double) {
          tokens(double.apartment)
        } else {
          []
        }

  claim result.before_house.is_prefix_of(result.numbers)

  var street = without_apartments(contact.street, country)
  var before_house = List<Text>(), numbers = List<Text>(), words = List<Text>()
  if double_numbers.read_first(street, country) is some(double) {
    before_house = tokens(double.apartment)
    numbers = before_house + tokens(double.house)
    street.put(double.span, :marker)
  }

  var is_street_numbered = false, whole_street = copy numbers
  for position, word in street.words {
    if word.place == :marker { continue }
    names_street = double_numbers.is_numbered_street(street, position, country)
    if names_street and not numbers.is_empty() { is_street_numbered = true }

    for token in tokens(word.text) {
      if word.starts_with_digit() and ordinal_endings.has(token) {
        if not names_street { whole_street.push(token) }
        continue
      }

      pieces = split_ending(token, country)
      whole_street.extend(pieces)
      if token[0].is_digit()
          or (word.has_digit() and (token.size <= 2 or apartments.is_door_mark(token)))
          or is_house_letter(street, position, country) {
        numbers.push(token)
      } else {
        words.extend(pieces)
      }
    }
  }

  region = key_of(contact.region)
  has_spare_number = numbers.size > 1 + Int(is_street_numbered)
  elsewhere = apartments_elsewhere(contact, country)
  parts = ([contact.apartment] + elsewhere).flat_map(phrase => parts_of(phrase, country))
  Address {
    apartment: apartment_of(contact.apartment, elsewhere, country),
    by_word: marks_by_word(parts, country),
    wording: parts.flat_map(part => part),
    numbers,
    before_house,
    has_spare_number,
    street: words,
    whole_street,
    town: tokens(contact.town),
    region: country.regions.spellings_of(region).first() else region,
    postal_code: key_of(contact.postal_code),
  }
}

// "hauptstrasse" becomes "haupt" and "strasse".
fn split_ending(token: Str, country: Template) -> List<Text> {
  ending = country.street_endings.ending_of(token) else return [token]
  if ending == token { [token] } else { [token.trim_suffix(ending), ending] }
}

fn without_apartments(written: Str, country: Template) -> Paste {
  var street = Paste(written)
  for span in street_names.find_apartments(street, country, :field) { street.put(span, :marker) }
  street
}

// As are the letters in "12 A Main St", "12 Main St 4 N" and "Kerkweg 2 II", but not the one in
// "12 N Main St".
fn is_house_letter(street: Paste, at: Int, country: Template) -> Bool {
  key = street.key(at)
  is_word = country.directions.has(key) or country.is_street_word(key)
  apartments.is_door_mark(key)
    and street.words.get(at - 1)?.is_number() == true
    and (not is_word or at == street.words.size - 1)
}

// What comes before the house number is the apartment, unless there's another, as there is in
// "104-20 Queens Blvd Apt 4".
pub fn Address.door(self) -> List<Text> {
  if @apartment.is_empty() { @before_house } else { @apartment }
}

// An apartment counts wherever it was written, even if that's in the street or among the leftovers.
fn apartments_elsewhere(contact: Contact, country: Template) -> List<Text> {
  fields: List<Field> = [:person, :company, :street, :district, :town, :region]

  texts = fields.map(field => Text(contact.get(field))) + [after_code(contact.postal_code)]

  // "Number: 77" is only the apartment if the field has none.
  leftovers = contact.leftovers.filter(text => {
    is_number = apartments.number_words.has(key_of(text.cut(':').0))
    not (is_number and contact.has(:apartment)) and not captions.asks_for_apartment(text, country)
  })

  texts.flat_map(text => apartments_in(text, country))
    + remarks.apartments_among(leftovers, country)
}

fn apartments_in(field: Str, country: Template) -> List<Text> {
  split = Paste(field)
  apartments.find(split, country, :field).map(span => split.written(span))
}

fn apartment_of(field: Str, elsewhere: [Text], country: Template) -> List<Text> {
  claim apartment_tokens(field, country).is_prefix_of(result)

  var phrases: List<List<Text>> = [apartment_tokens(field, country)]
  spec own = phrases[0]
  for phrase in elsewhere {
    invariant phrases.first() == own

    phrases.push_unique(apartment_tokens(phrase, country))
  }

  proof flat_map_join(phrases[..1], phrases[1..], phrase => phrase)
  phrases.flat_map(phrase => phrase)
}

// In "Suite No. 4", the number goes with Suite.
fn marks_by_word(parts: [List<Text>], country: Template) -> Map<Text, List<Text>> {
  var found = Map<Text, List<Text>>()
  for part in parts {
    word = part[0]
    if not country.apartment_words.has(word) { continue }
    marks = part.filter(token => not country.apartment_words.has(token))
    if not marks.is_empty() { found.get_or_insert(word, []).push(marks.join(" ")) }
  }

  for _, edit marks in found {
    marks.sort()
    marks.dedup()
  }

  found
}

// A part ends at the next apartment or floor word, or at a number that's set off from it, as the 2
// is in "Lot 4 #2", "Lot 4, 2" and "Apt 4 2nd floor". Apartment words get their first spelling.
fn parts_of(phrase: Str, country: Template) -> List<List<Text>> {
  text = Paste(phrase)
  var parts = List<List<Text>>(), has_mark = false
  for at, word in text.words {
    written = with_digits(word.text)
    is_floor = country.floor_words.has(text.key(at + 1)) and not word.is_number()
    is_set_off = written[0] == '#'
      or (written[0].is_digit() and (text.starts_part(at) or is_floor))
      or (word.key.size == 1
        and text.starts_part(at)
        and at > 0
        and not text.words[at - 1].has_digit())
    for index, token in tokens(written) {
      is_word = country.apartment_words.has(token)
      starts_part = is_word or country.floor_words.has(token) or (is_set_off and index == 0)
      if parts.is_empty() or (has_mark and starts_part) { parts.push([]) }
      parts[parts.size - 1].push(country.apartment_words.spellings_of(token).first() else token)
      has_mark = not is_word
    }
  }

  parts
}

// Leaves out the start of a postal code, which may look like an apartment, as "RM1 2AB" does.
fn after_code(written: Str) -> Text {
  (first, rest) = written.trim().cut(' ')
  is_code = not first.starts_with("#") and first.bytes.any(byte => byte.is_digit())
  if is_code { rest else "" } else { written }
}

// A template could list a number as a word, as in "floor words = Ground/0".
pub spec fn is_plain_number(text: Str, country: Template) -> Bool {
  spelling.is_number(text)
    and not country.apartment_words.has(text)
    and not country.floor_words.has(text)
}

// "Apt 4B" and "#4-b" are the same, but "Floor 4" and "Apt -4" are not "Apt 4".
fn apartment_tokens(phrase: Str, country: Template) -> List<Text> {
  claim if is_plain_number(phrase, country) { result.size == 1 and result[0] == phrase }

  spec is_plain = is_plain_number(phrase, country)
  prove if is_plain { phrase.bytes.word_list() == [phrase.bytes] }

  var found = List<Text>()
  for word in phrase.words() {
    invariant if is_plain { found + _rest.remaining() == [phrase] }

    if word.size > 1 and word[0] == '-' and word[1].is_digit() { found.push("-") }
    pieces = tokens(with_digits(word))
    for at, token in pieces {
      invariant if is_plain { found == pieces[..at] }

      if country.apartment_words.has(token) { continue }
      found.push(country.floor_words.spellings_of(token).first() else token)
    }
  }

  found
}

// "Second" becomes "2nd".
fn with_digits(word: Str) -> Text {
  claim if spelling.is_number(word) { result == word }

  if word.bytes.any(byte => byte.is_digit()) { return word }
  apartments.ordinals.spellings_of(key_of(word)).first() else word
}

pub fn apartments_differ(first: Address, second: Address) -> Bool {
  claim result
    == (first.apartment != [] and second.apartment != [] and first.apartment != second.apartment)

  not first.apartment.is_empty()
    and not second.apartment.is_empty()
    and first.apartment != second.apartment
}

// One apartment word stands in both, with different numbers or letters.
pub fn words_disagree(first: Address, second: Address) -> Bool {
  claim if first == second { not result }

  first.wording != second.wording and first.by_word.keys().any(word => {
    second.by_word.has(word) and first.by_word.get(word) != second.by_word.get(word)
  })
}

// Each gives an apartment, under its own word or before the house number, and they aren't the same.
// That leaves out "104-20 Queens Blvd" with and without "Apt 4", and "Unit 4-12" beside "4-12".
pub spec fn are_other_apartments(first: Address, second: Address) -> Bool {
  match (first.apartment != [], second.apartment != []) {
    (true, true) => first.apartment != second.apartment
    (true, false) => differs_from_double(first, second)
    (false, true) => differs_from_double(second, first)
    (false, false) => first.before_house != []
      and second.before_house != []
      and first.before_house != second.before_house
  }
}

spec fn differs_from_double(named: Address, double: Address) -> Bool {
  double.before_house != []
    and double.before_house != named.apartment
    and double.numbers != named.numbers
    and double.numbers != named.apartment + named.numbers
}

pub fn compare(first: Address, second: Address, country: Template) -> Relation {
  // Different apartments are never the same address, however well the rest matches.
  claim if apartments_differ(first, second) { result == :other_apartment }
  claim if are_other_apartments(first, second) { result == :other_apartment }
  claim if words_disagree(first, second) { result == :other_apartment }

  // Nor is an address with any other number, even one that wasn't taken for an apartment.
  claim if result == :same {
    first.apartment + first.numbers == second.apartment + second.numbers
  }

  // With the same apartment or none, it takes a number besides the house's to be another.
  claim if first.apartment == second.apartment
      and first.door() == second.door()
      and not words_disagree(first, second) {
    result != :other_apartment or (first.has_spare_number and second.has_spare_number)
  }

  // An address is the same as itself.
  claim if first == second {
    result == if first.street == [] { :one_has_no_street } else { :same }
  }

  if apartments_differ(first, second) or words_disagree(first, second) { return :other_apartment }

  // A second number in the street may be an apartment.
  (first_marks, second_marks) = (first.apartment + first.numbers, second.apartment + second.numbers)
  doors_differ = first.door() != [] and second.door() != [] and first.door() != second.door()
  may_be_one = first.apartment != second.apartment
    and (first.numbers == second.numbers or first_marks == second_marks)
  if doors_differ and not may_be_one { return :other_apartment }

  if first.street.is_empty() or second.street.is_empty() { return :one_has_no_street }
  if not is_same_street(first, second, country) { return :different }
  if first.numbers == second.numbers {
    return if first.apartment == second.apartment { :same } else { :one_has_apartment }
  }

  if first_marks == second_marks and (first.before_house != [] or second.before_house != []) {
    return :same
  }

  if is_house_of(first, second) or is_house_of(second, first) { return :one_has_apartment }
  may_be_doors = may_have_other_door(first, second) and may_have_other_door(second, first)
  if may_be_doors { :other_apartment } else { :different }
}

fn may_have_other_door(ours: Address, theirs: Address) -> Bool {
  ours.has_spare_number or (ours.apartment != [] and ours.apartment != theirs.apartment)
}

// As "12 Main St" is of "4-12 Main St".
fn is_house_of(house: Address, inside: Address) -> Bool {
  house.door() == []
    and inside.apartment == []
    and inside.numbers == inside.before_house + house.numbers
}

// The streets differ in nothing but capitals, accents, punctuation, spacing and abbreviations, and
// so do the towns if both have one. What looks like a misspelling may be an apartment, as in
// "12 Main St PHA".
pub fn are_written_alike(first: Address, second: Address, country: Template) -> Bool {
  (is_respelling(first.whole_street, second.whole_street, country)
      or is_respelling(first.without_door(), second.without_door(), country))
    and (first.town.is_empty()
      or second.town.is_empty()
      or is_respelling(first.town, second.town, country))
    and not have_other_unlisted_regions(first, second, country)
}

// These may be apartments too, as in "Salem, Upstairs 97301".
fn have_other_unlisted_regions(first: Address, second: Address, country: Template) -> Bool {
  first.region != second.region
    and country.share_line(:town, :region)
    and [first.region, second.region].all(
      region => region != "" and not country.regions.has(region)
    )
}

fn Address.without_door(self) -> [Text] { @whole_street[@before_house.size..] }

fn is_respelling(first: [Text], second: [Text], country: Template) -> Bool {
  // Only a word that the template lists can be written with other letters.
  claim if result and first.join("") != second.join("") {
    first.any(word => spellings(word, country) != [])
      or second.any(word => spellings(word, country) != [])
  }

  first.join("") == second.join("")
    or in_full(first, country).join("") == in_full(second, country).join("")
    or (first.size == second.size and every at, word in first {
      word == second[at] or spellings(word, country).has(second[at])
    })
}

fn in_full(words: [Text], country: Template) -> List<Text> {
  words.map(word => spellings(word, country).first() else word)
}

pub fn is_same_street(first: Address, second: Address, country: Template) -> Bool {
  phrases_match(first.street, second.street, country) and is_same_town(first, second, country)
}

// Returns true if there's too little to tell.
pub fn is_same_town(first: Address, second: Address, country: Template) -> Bool {
  // In "12 Main St Space 14 Salem OR", an apartment that isn't recognized ends up in the town.
  (ours, theirs) = (marks_in(first.town), marks_in(second.town))
  if ours != [] and theirs != [] and ours != theirs { return false }

  // One postal code settles it. Failing that, nothing that both give may disagree.
  (a, b) = (first.postal_code, second.postal_code)
  has_codes = not a.is_empty() and not b.is_empty()
  if has_codes and (a.starts_with(b) or b.starts_with(a)) { return true }
  has_regions = not first.region.is_empty() and not second.region.is_empty()
  if has_regions and not are_close(first.region, second.region) { return false }
  if first.town.is_empty() or second.town.is_empty() { return not has_codes }
  phrases_match(first.town, second.town, country) and (not has_codes or spelling.is_within(a, b, 2))
}

// Returns a town's numbers, and a letter that it starts with, as in "12 Main St B Salem OR".
fn marks_in(town: [Text]) -> List<Text> {
  town.first_items(1).filter(word => apartments.is_door_mark(word))
    + town.filter(word => word.to_int() is not none)
}

fn phrases_match(first: [Text], second: [Text], country: Template) -> Bool {
  claim if first == second { result }

  if first == second { return true }
  (short, long) = if first.size <= second.size { (first, second) } else { (second, first) }

  // The longer one may have a "Street" or a "North" that the other left out.
  var matched = 0, is_aligned = true
  for word in long {
    if matched < short.size and words_match(short[matched], word, country) {
      matched += 1
    } else if not country.is_street_word(word) and not country.directions.has(word) {
      is_aligned = false
    }
  }

  if is_aligned and matched == short.size { return true }
  if short.size == long.size { return false }

  // Or it may be spaced differently, as "Oak Wood" is. A lone letter is never a slip.
  words = in_full(short + long, country)
  slips = if words.all(word => word.size > 2) { 1 } else { 0 }
  spelling.is_within(words[..short.size].join(""), words[short.size..].join(""), slips)
}

fn words_match(first: Str, second: Str, country: Template) -> Bool {
  (a, b) = (spellings(first, country), spellings(second, country))

  // Northeast isn't a misspelling of Northwest.
  if not a.is_empty() and not b.is_empty() { return a.has(second) }
  are_close(first, second)
    or a.any(word => word.size > 3 and are_close(word, second))
    or b.any(word => word.size > 3 and are_close(first, word))
}

fn spellings(word: Str, country: Template) -> List<Text> {
  country.street_words.spellings_of(word)
    + country.street_endings.spellings_of(word)
    + country.directions.spellings_of(word)
    + country.abbreviations.spellings_of(word)
}
