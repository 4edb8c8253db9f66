// Recognizes an apartment and a house number that are written together, as in "302-1450 Oak St".
// Such a pair may look just like a phone number, so it's told by the street's name that follows.
import unicode
import ./lexicon { Lexicon, is_word_char, key_of }
import ./paste { Paste, Span, Word }
import ./phones
import ./po_boxes
import ./template { Template }

const max_name_words = 6
const max_code_letters = 4  // As in "BSMT-1450".

// What follows one of these is no apartment.
const other_numbers = Lexicon("order, invoice, ref, account, customer, fax, box, BP")

// What starts with one of these has a number of its own.
const whole_streets = Lexicon("PO, GPO, RR, BP, one")

const phone_remarks =
  Lexicon("home, work, office, fax, day, days, evening, evenings, x, ext, extension, or")

// These are the kinds of street that are named by a bare number, as 104 Ave is.
const grid_words = Lexicon("Street, St, Avenue, Ave")

pub data DoubleNumber { span: Span, apartment: Text, joint: Text, house: Text }

// Reads "302-1450", "3 - 961" or "4B/12".
pub fn read_at(text: Paste, start: Int) -> DoubleNumber? {
  first = try text.words.get(start)
  if first.key.size > 1 and not first.has_digit() { return none }

  var written = ""
  for at in start..start + 3 {
    if not text.is_open(at) or (at > start and text.starts_part(at)) { break }
    written.add(" {text.words[at].text}")
    (before, rest) = unicode.split_prefix_where(written, char => not is_dash_or_slash(char))
    (joint, after) = unicode.split_prefix_where(rest, char => is_dash_or_slash(char))
    (apartment, house) = (before.trim(), after.trim())
    if is_apartment(apartment) and is_house(house) {
      return DoubleNumber { span: Span(start, at + 1), apartment, joint, house }
    }
  }

  none
}

// Reads the double number that a street starts with. There it may also be like "UPH-1450".
pub fn read_first(street: Paste, country: Template) -> DoubleNumber? {
  if read_at(street, 0) is some(number) { return number }
  if not street.is_open(0) { return none }
  first = street.words[0]
  (letters, rest) = unicode.split_prefix_where(first.text, char => not is_dash_or_slash(char))
  (joint, house) = unicode.split_prefix_where(rest, char => is_dash_or_slash(char))
  is_code =
    1 <= key_of(letters).size <= max_code_letters and not country.is_street_word(key_of(letters))
  if not country.is_number_first or not is_code or not is_house(house) { return none }
  DoubleNumber { span: Span(0, 1), apartment: letters, joint, house }
}

fn is_dash_or_slash(char: Char) -> Bool { char is '-' | '‐'..='—' | '−' | '/' }

fn is_apartment(written: Str) -> Bool {
  name = written.trim_prefix("#")
  name.chars.all(char => is_word_char(char))
    and (name.size == 1 or name.bytes.any(byte => byte.is_digit()))
}

fn is_house(written: Str) -> Bool {
  (digits, letter) = unicode.split_prefix_where(written, char => char.is_digit())
  not digits.is_empty() and letter.size <= 1 and letter.bytes.all(byte => byte.is_letter())
}

// What follows a double number is a street such as "Oak St", or just a name such as "Kingsway".
pub type Evidence = street | name

pub data Candidate { number: DoubleNumber, evidence: Evidence }

// Returns the double numbers that could start a street, among the words that have no place yet.
pub fn find(text: Paste, country: Template) -> List<Candidate> {
  if not country.is_number_first { return [] }
  var found = List<Candidate>()
  for run in text.runs() {
    for start in run.start..run.end {
      number = read_at(text, start) else continue
      if belongs_to_words_before(text, run, number, country) { continue }
      evidence = evidence_after(text, number, country) else continue
      found.push(Candidate { number, evidence })
    }
  }

  found
}

// As in "Tel 555-0134", "217 555 0134 - 12", "Order 77 - 12", "Doe, J - 12" and "Flat 2/1".
fn belongs_to_words_before(
  text: Paste,
  run: Span,
  number: DoubleNumber,
  country: Template,
) -> Bool {
  start = number.span.start
  phones.is_unfinished_at(text, run, start)
    or (start > run.start and other_numbers.has(text.key(start - 1)))
    or (not text.words[start].has_digit() and may_be_initial(text, start))
    or (number.joint == "/" and has_apartment_word(text, number, country))
}

// As is the letter in "Doe J" and "Doe, J", but not the one in "Jane Doe, B".
fn may_be_initial(text: Paste, at: Int) -> Bool {
  not text.starts_line(at) and (not text.starts_part(at) or text.starts_part(at - 1))
}

fn has_apartment_word(text: Paste, number: DoubleNumber, country: Template) -> Bool {
  before = if text.starts_part(number.span.start) { "" } else { text.key(number.span.start - 1) }
  number.apartment.starts_with("#")
    or text.words.get(number.span.start - 1)?.text == "#"
    or country.apartment_words.has(before)
    or country.floor_words.has(before)
}

// Returns none unless the words that follow could be a street that lacks its house number.
fn evidence_after(text: Paste, number: DoubleNumber, country: Template) -> Evidence? {
  start = number.span.end
  if not text.is_open(start) or text.starts_line(start) { return none }
  first = text.words[start]
  if first.key.is_empty() or whole_streets.has(first.key) { return none }

  // Only French puts a comma here, as in "302-1450, rue Cler" and "302-1450, 5e Avenue".
  is_french = country.is_street_word(first.key) or is_numbered_street(text, start, country)
  if text.starts_part(start) and not is_french { return none }

  var evidence: Evidence = :name
  for at in start..start + max_name_words {
    word = text.words[at]
    is_last = text.starts_part(at + 1) or not text.is_open(at + 1)
    if is_numbered_street(text, at, country) { return :street }
    if at > start and word.is_capitals() and country.regions.has(word.key) { break }
    if word.is_chatter() and word.text[0] is 'a'..='z' {
      if at == start { return none }
      break
    }

    if word.starts_with_digit() and at == start {
      // No phone has spaces around its dash, so "3 - 961 8 Mile Rd" isn't like "555-0134 8 Elm St".
      if number.span.size() == 1 { return none }
    } else if word.has_digit() {
      if is_own_number(text, at, evidence, country) { return none }
      break
    }

    // "St Louis" and "Dr Doe" aren't streets.
    if country.is_street_word(word.key) and (at > start or word.key.size > 2) { evidence = :street }
    if is_last { break }
  }

  is_remark = first.has_digit()
    or phones.is_cue(first.key)
    or phone_remarks.has(first.key)
    or country.apartment_words.has(first.key)
  if evidence == :name and is_remark { none } else { evidence }
}

// As are the numbers in "Box 7", "Lois Lane 12 Main St" and "Jane Doe 1 Broadway", but not those in
// "Highway 7 East" or "Oak St 3rd floor".
fn is_own_number(text: Paste, at: Int, before: Evidence, country: Template) -> Bool {
  word = text.words[at]
  after = text.words[at + 1..].first_items(3).filter(next => next.part_number == word.part_number)
  po_boxes.has_number_at(text, at)
    or (word.starts_with_digit() and after.any(next => country.is_street_word(next.key)))
    or (before == :name and word.is_number() and after.first()?.text[0] is some('A'..='Z'))
}

// As are "5th Ave" and "102 St NW", but not "12 St James Rd" or "1 Avenue of the Americas".
pub fn is_numbered_street(text: Paste, at: Int, country: Template) -> Bool {
  word = text.words[at]
  if not word.starts_with_digit() or text.starts_part(at + 1) { return false }
  if not country.is_street_word(text.key(at + 1)) { return false }
  if not is_house(word.text) or text.starts_part(at + 2) { return true }

  next = text.words[at + 2]
  has_own_kind = not text.starts_part(at + 3)
    and (country.is_street_word(text.key(at + 3)) or country.is_street_word(text.key(at + 4)))
  is_name = has_own_kind or next.key.size is 1 | 2 or country.is_street_word(next.key)
  country.directions.has(next.key) or (grid_words.has(text.key(at + 1)) and not is_name)
}

// Returns the text with one word for each of these that's marked as a house number. After a word
// such as "Unit" that's the house alone, and otherwise it's both numbers.
pub fn mark(text: Paste, candidates: [Candidate], country: Template) -> Paste {
  var words = List<Word>(), done = 0
  for candidate in candidates {
    number = candidate.number
    first = text.words[number.span.start]
    words.extend(text.at(Span(done, number.span.start)))
    if has_apartment_word(text, number, country) {
      for piece in [number.apartment, number.joint, number.house] {
        words.push(Word { ..first, text: piece, key: key_of(piece) })
      }
    } else {
      written = text.at(number.span).map(word => word.text).join(" ")
      words.push(Word { ..first, text: written, key: key_of(written) })
    }

    words[words.size - 1].is_house_number = true
    done = number.span.end
  }

  words.extend(text.words[done..])
  Paste { words }
}

// Returns the candidates that are house numbers after all, given the text as it's sorted with all
// of them `marked`, and with none.
pub fn confirm(candidates: [Candidate], marked: Paste, plain: Paste) -> List<Candidate> {
  street_start = marked.find(:field(:street))?.start

  // A street from here on is a further one, so it isn't in the street's field.
  further_start =
    marked.find(:field(:postal_code))?.end else marked.address_end() else marked.words.size

  // There's no street in "Jane 555-0134 Salem OR" or in "555-0134 Jane Doe".
  leaves_town = marked.has(:town) or (plain.find(:field(:town))?.size() else 0) > 1

  var confirmed = List<Candidate>(), next = 0
  for at, word in marked.words {
    if not word.is_house_number { continue }
    candidate = candidates[next]
    next += 1
    places = plain.at(candidate.number.span).map(unmarked => unmarked.place)
    is_phone = places[0] is :field(:phone) | :leftover

    // As in "IL 62704 - 12 Main St".
    takes_code = places.has(:field(:postal_code)) and not marked.has(:postal_code)
    is_confirmed = match candidate.evidence {
      :street if at >= further_start => true
      :street => word.place == :field(:street) and (marked.starts_part(at) or not takes_code)
      :name => street_start == at and not takes_code and (leaves_town or not is_phone)
    }

    if is_confirmed { confirmed.push(candidate) }
  }

  confirmed
}
