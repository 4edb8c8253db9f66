// Reads captions, such as "Name:", "Ship to:" and "Fax:".
import ./apartments { number_words }
import ./contact { Field }
import ./lexicon { Lexicon, key_of }
import ./paste { AddressLine, Paste, Span }
import ./phones
import ./spelling { tokens }
import ./template { Template }

const max_caption_words = 3
const max_apartment_caption_words = 10  // As in "Apt / Suite / Unit / Room # (optional):".
const max_value_words = 8
const max_door_size = 4

// Order forms use these in any country, besides the template's own words.
const usual_apartment_words = Lexicon("apartment, apt, unit, flat, suite, Wohnung")
const usual_floor_words = Lexicon("floor, level, building, bldg")
const fillers = Lexicon("or, and, etc, optional")

type Meaning =
  | field(Field)
  | name_part
  | number
  | country
  | address
  | address_line(AddressLine)
  | introduction
  | unknown

const meanings: List<(Lexicon, Meaning)> = [
  (Lexicon("name, full name, customer, customer name, contact, attn, nom, naam"), :field(:person)),
  (Lexicon("first name, last name, surname, Vorname, Nachname, prénom"), :name_part),
  (Lexicon("company, company name, business, organization, Firma, société"), :field(:company)),
  (Lexicon("street, street address, Straße"), :field(:street)),
  (usual_apartment_words, :field(:apartment)),
  (Lexicon("town, city, suburb, Ort, Stadt, ville"), :field(:town)),
  (Lexicon("state, province, county, region"), :field(:region)),
  (Lexicon("ZIP, ZIP code, postal code, postcode, PLZ, code postal"), :field(:postal_code)),
  (Lexicon("country, Land, pays"), :country),
  (Lexicon("address, shipping address, address 1, ship to, send to, to"), :address),
  (Lexicon("Adresse, Anschrift, adres, recipient"), :address),
  (
    Lexicon("address line 1, street address line 1, shipping address line 1"),
    :address_line(:first),
  ),
  (Lexicon("address line 2, street address line 2, address 2"), :address_line(:second)),
  (Lexicon("shipping address line 2"), :address_line(:second)),
]

// With a slash in it, each of these means what its first word does.
const two_name_captions = Lexicon("state province, ZIP postal code, country region")

data Caption { span: Span, meaning: Meaning }

// Returns whether the whole phrase is a caption that says what its value is. An apartment's may
// have given its first word to that field, and left only "(optional):".
pub fn is_known(phrase: Str, country: Template) -> Bool {
  words = tokens(phrase).filter(word => word is not "or" | "and")
  is_apartments = not words.is_empty()
    and words.all(word => names_part(word, country) or number_words.has(word) or fillers.has(word))
  phrase.ends_with(":") and (is_apartments or meaning_of(phrase) is not none)
}

// As "Apt or Suite" does. It has no word that tells one door from another.
pub fn asks_for_apartment(phrase: Str, country: Template) -> Bool {
  words = tokens(phrase).filter(word => not fillers.has(word) and not number_words.has(word))
  words.all(word => is_apartment_word(word, country) or usual_floor_words.has(word))
}

fn meaning_of(phrase: Str) -> Meaning? {
  whole = key_of(phrase)
  key = if two_name_captions.has(whole) {
    try phrase.split('/').map(name => key_of(name)).first_where(name => not name.is_empty())
  } else {
    whole
  }

  (_, meaning) = try meanings.first_where(((names, _)) => names.has(key))
  meaning
}

pub fn place(edit text: Paste, country: Template) {
  var captions = find(text, country)
  if captions.is_empty() { return }

  // The second address line may start with a caption of its own.
  var added_break: Int? = none
  second_line = captions.first_where(caption => caption.meaning == :address_line(:second))?.span.end
  if second_line is some(at) and not text.starts_line(at) {
    text.break_line_before(at)
    (captions, added_break) = (find(text, country), at)
  }

  // "Number:" by itself only gives the apartment if nothing else does.
  has_apartment = gives_apartment(text, captions, country)
  for edit caption in captions {
    if caption.meaning == :number and not has_apartment and has_short_value(text, caption) {
      caption.meaning = :field(:apartment)
    }
  }

  // A value ends with its line, or at the next caption.
  var filled = List<Field>()
  for position, caption in captions {
    next = captions[position + 1..].first_where(later => {
      later.meaning != :unknown or caption.meaning != :address_line(:second)
    })

    limit = next?.span.start else text.words.size
    var end = caption.span.end
    while end < limit and (not text.starts_line(end) or end == added_break) { end += 1 }

    // A single word below a field's caption is its value too, but a town below "Floor:" isn't.
    is_floor = is_floor_word(text.key(caption.span.start), country)
    is_below = end == caption.span.end
      and end < limit
      and text.starts_line(end + 1)
      and (not is_floor or may_be_floor(text, end, country) or says_none(text, end))
    if is_below and caption.meaning is :field(_) | :address_line(_) { end += 1 }

    line = Span(caption.span.end, end)
    for at in line.start..line.end { text.words[at].is_captioned_floor = is_floor }

    // A further caption adds to the apartment, unless it's only "Number:".
    may_add =
      caption.meaning == :field(:apartment) and not says_only_number(text.written(caption.span))
    is_repeated = caption.meaning is :field(field) and filled.has(field) and not may_add
    place_value(edit text, caption, line, is_repeated, country)
    if line.size() > 0 and text.words[line.start].place is :field(field) {
      filled.push_unique(field)
    }
  }
}

fn find(text: Paste, country: Template) -> List<Caption> {
  var captions = List<Caption>(), seen = List<AddressLine>()
  for index, word in text.words {
    if not word.text.ends_with(":") { continue }
    var caption = apartment_caption(text, index, country) else caption_ending_at(text, index)

    // An address line that's repeated belongs to another address.
    if copy caption.meaning is :address_line(which) {
      if seen.has(which) { caption.meaning = :address } else { seen.push(which) }
    }

    captions.push(caption)
  }

  captions
}

fn gives_apartment(take text: Paste, captions: [Caption], country: Template) -> Bool {
  for caption in captions.filter(caption => caption.meaning == :field(:apartment)) {
    if not says_none(text, caption.span.end) { return true }
    text.put(caption.span, :marker)
  }

  apartments.find(text, country).any(span => not says_only_number(text.words[span.start].text))
}

// Finds a caption such as "Apt/Suite:" or "Floor number:", but not "Order number:".
fn apartment_caption(text: Paste, last: Int, country: Template) -> Caption? {
  var found: Caption? = none, meaning: Meaning = :number
  for start in reverse last + 1 - max_apartment_caption_words..last + 1 {
    word = text.words[start].text
    if start < last and word.ends_with(":") { break }
    keys = tokens(word).filter(key => not fillers.has(key))
    if not keys.all(key => names_part(key, country) or number_words.has(key)) { break }
    if not keys.all(key => number_words.has(key)) { meaning = :field(:apartment) }

    // In "Company: Tea Room Suite: 4" and "Tea Room - Suite: 4", the caption starts after Room.
    is_joined = (text.key(start + 1) is "" | "or" | "and" or word.ends_with("/"))
      and text.words.get(start + 1)?.is_dash() != true
    may_start = if keys.any(key => is_apartment_word(key, country)) {
      text.starts_part(start) or (meaning != :number and (found is none or is_joined))
    } else {
      // In "2nd Floor / Suite: 4" and "Basement, Apt: 4", the floor word is no part of it.
      is_first =
        text.starts_line(start) and text.words[start].part_number == text.words[last].part_number
      keys.any(key => is_floor_word(key, country)) and (found is none or is_first)
    }

    if may_start { found = Caption { span: Span(start, last + 1), meaning } }
    if text.starts_line(start) { break }
  }

  span = (try found).span
  if is_false_floor(text, span, country) { return none }
  is_sure_floor =
    text.words[span.start].text == "Floor:" and text.words.get(span.end)?.has_digit() == true
  if is_sure_floor or not is_in_remark(text, span.start) { found } else { none }
}

// As are those in "Ph: 555-0134", "Miami, FL: 33101" and "2nd floor: ring twice", but not "PH: 2".
fn is_false_floor(text: Paste, caption: Span, country: Template) -> Bool {
  (start, value) = (caption.start, caption.end)
  if text.at(caption).any(word => phones.is_cue(word.key)) {
    is_one_word = not text.starts_part(value) and text.starts_part(value + 1)
    return not is_one_word or not may_be_floor(text, value, country)
  }

  if country.regions.has(text.key(start)) { return not may_be_floor(text, value, country) }

  is_floor_word(text.key(start), country)
    and not text.starts_part(start)
    and apartments.ordinals.has(text.key(start - 1))
    and not text.words[start - 1].is_number()
}

fn may_be_floor(text: Paste, at: Int, country: Template) -> Bool {
  word = text.words.get(at) else return false
  (word.has_digit() and word.key.size <= max_door_size)
    or apartments.is_door_mark(word.key)
    or apartments.ordinals.has(word.key)
    or is_floor_word(word.key, country)
}

// Such a word names one part of an apartment, as in "Suite 4, Floor 3".
pub fn names_part(key: Str, country: Template) -> Bool {
  is_apartment_word(key, country) or is_floor_word(key, country)
}

// "Re:" starts a letter's subject, though it's also short for the German floor word rechts.
pub fn is_floor_word(key: Str, country: Template) -> Bool {
  (country.floor_words.has(key) and key != "re") or usual_floor_words.has(key)
}

fn is_apartment_word(key: Str, country: Template) -> Bool {
  country.apartment_words.has(key) or usual_apartment_words.has(key)
}

// As are "No." and "Number/No:".
fn says_only_number(word: Str) -> Bool {
  keys = tokens(word)
  not keys.is_empty() and keys.all(key => number_words.has(key))
}

// As is the end of "Leave it in the mail room:". A caption follows a street or another's value.
fn is_in_remark(text: Paste, at: Int) -> Bool {
  before = text.words[..at].last_items(max_value_words)
    .filter(word => word.part_number == text.words[at].part_number)
  not before.is_empty() and not before.any(word => word.has_digit() or word.text.ends_with(":"))
}

// As "N/A" and "None." do.
fn says_none(text: Paste, at: Int) -> Bool {
  text.key(at) == "none" or (text.key(at) == "na" and text.words[at].text.has('/'))
}

// Returns whether what follows the caption is too short to be a phone number.
fn has_short_value(text: Paste, caption: Caption) -> Bool {
  at = caption.span.end
  text.key(at).size < 7
    and (text.starts_part(at + 1) or text.words.get(at + 1)?.has_digit() != true)
}

fn caption_ending_at(text: Paste, last: Int) -> Caption {
  // "Billing address line 2:" and "ZIP / Postal code:" have one word more than other captions.
  is_long = text.key(last - 1) == "line"
    or (text.key(last - 3) == "zip" and text.words[last - 2].text == "/")
  most = max_caption_words + Int(is_long)
  var first = last
  while last - first + 1 < most and not text.starts_part(first) {
    if text.words[first - 1].text.ends_with(":") { break }
    first -= 1
  }

  for start in first..=last {
    span = Span(start, last + 1)
    meaning = meaning_of(text.written(span)) else continue

    // In "Billing address:" or "Maiden name:", the words before it change what it means.
    is_qualified = start > first and text.starts_line(first) and not text.words[first].has_digit()
    if not is_qualified { return Caption { span, meaning } }
    return Caption {
      span: Span(first, last + 1),
      meaning: if meaning is :address | :address_line(_) { :introduction } else { :unknown },
    }
  }

  // These are the ends of longer captions, such as "Gate code:" and "Tracking No:".
  is_end = text.words[last].text[0] is 'a'..='z'
    or (number_words.has(text.key(last)) and not text.words[first].has_digit())
  is_longer = is_end and text.starts_line(first)
  Caption { span: Span(if is_longer { first } else { last }, last + 1), meaning: :unknown }
}

fn place_value(
  edit text: Paste,
  caption: Caption,
  line: Span,
  is_repeated: Bool,
  country: Template,
) {
  var end = min(line.start + 1, line.end)
  while end < line.end and not text.starts_part(end) { end += 1 }
  value = Span(line.start, end)
  whole = Span(caption.span.start, value.end)

  is_optional = caption.meaning is :field(:apartment) | :address_line(_)
  if is_optional and line.size() > 0 and says_none(text, line.start) {
    text.put(caption.span, :marker)
    text.words[line.start].place = :aside
    return
  }

  match caption.meaning {
    :address => text.put(caption.span, :marker)
    :address_line(which) => {
      text.put(caption.span, :marker)
      for at in line.start..line.end { text.words[at].address_line = which }
    }
    :introduction => text.put(caption.span, :leftover)
    :name_part => {
      text.put(caption.span, :marker)
      text.put(value, :field(:person))
    }
    :country => if country.names.has(text.key_of(value)) {
      text.put(caption.span, :marker)
      text.put(value, :country)
    } else {
      text.put(whole, :other_country)
    }
    :field(_) if is_repeated => text.put(whole, :leftover)
    :field(field) => {
      text.put(caption.span, :marker)

      // With a number in it, the value may run on into other fields, so it's sorted like the rest.
      has_digit = text.at(line).any(word => word.has_digit())
      if field == :person and not has_digit {
        text.put(line, :field(field))
      } else if field is not :person | :street | :town
          or not text.at(value).any(word => word.has_digit()) {
        text.put(value, :field(field))
      }
    }
    :number | :unknown => {
      last = caption.span.end - 1
      if phones.is_cue(text.key(last)) or phones.is_cue(text.key(last - 1)) { return }

      // If several parts follow, they may be the address.
      text.put(if value == line { whole } else { caption.span }, :leftover)
    }
  }
}
