// Finds the street and its house number in a paste.
import ./paste { Paste, Span }
import ./po_boxes
import ./template { Template }

const max_line_words = 16  // This is room for a street, an apartment and a town.

// How much some words look like a street, the least first.
table Likeness     | is_likely: Bool | is_likely_and_numbered: Bool {
  unlike           | false           | false
  number_elsewhere | false           | false  // "Jane 1200 Broadway"
  street_word_only | true            | false  // "High Street"
  number_only      | true            | true   // "1200 Broadway"
  number_and_word  | true            | true   // "12 Main St"
}

pub fn place(edit text: Paste, country: Template) {
  if text.has(:street) { return }
  run = captioned_run(text, country) else likeliest_run(text, country) else return
  street = if country.is_number_first {
    number_first_street(text, run, country)
  } else {
    number_last_street(text, run, country)
  }

  text.put(street, :field(:street))
  place_lone_numbers(edit text, street, country)
}

// Returns whether a street has been placed, or one with a house number starts before `end`.
pub fn has_one_before(text: Paste, end: Int, country: Template) -> Bool {
  text.has(:street)
    or captioned_run(text, country) is not none
    or text.runs()
      .any(run => run.start < end and likeness(text, run, country).is_likely_and_numbered)
}

// Returns the end of the street, or of the first words that are likely one if none is placed yet.
pub fn earliest_end(text: Paste, country: Template) -> Int? {
  street = text.find(:field(:street))
    else captioned_run(text, country)
    else text.runs().first_where(run => likeness(text, run, country).is_likely)
  street?.end
}

// Returns whether the street, whose `earliest_end` is given, is whole before the word at `at`.
pub fn is_given_before(text: Paste, at: Int, first_end: Int?, country: Template) -> Bool {
  var start = at
  while at - start < max_line_words and not text.starts_part(start) and text.is_open(start - 1) {
    start -= 1
  }

  for house in start..at {
    before = if house > start { text.key(house - 1) } else { "" }
    is_door = country.apartment_words.has(before) or country.floor_words.has(before)
    if is_door or not text.words[house].may_number_house() { continue }

    // In the same part, a box's number has to be followed by a town, and a house's by a street word
    // and then a town.
    if po_boxes.is_word(before) { return house + 1 < at }
    return any kind in house + 2..at - 1 { country.is_street_word(text.key(kind)) }
  }

  first_end is some(end) and end <= start
}

// The first address line has the street, whatever it looks like, unless it's only a number.
fn captioned_run(text: Paste, country: Template) -> Span? {
  runs = text.runs().filter(run => {
    text.at(run).any(word => word.address_line == :first and not word.may_number_house())
  })

  runs.max_by(run => (Int(likeness(text, run, country)), -run.start))
}

// Of those that are equally like one, the last before the postal code wins, or else the first.
fn likeliest_run(text: Paste, country: Template) -> Span? {
  code_start = text.find(:field(:postal_code))?.start else 0
  var runs = text.runs().filter(run => likeness(text, run, country) != :unlike)

  // Below a whole address, "14 Park Ave" doesn't take the place of "1200 Broadway".
  if country.is_before(:street, :town) and has_one_before(text, code_start, country) {
    runs.retain(run => {
      run.start < code_start
        or text.words[run.start].line == text.words[code_start].line
        or (text.words[run.start - 1].place == :marker
          and text.words[run.start - 1].text.ends_with(":"))
    })
  }

  runs.max_by(run => {
    (Int(likeness(text, run, country)), if run.start < code_start { run.start } else { -run.start })
  })
}

fn likeness(text: Paste, run: Span, country: Template) -> Likeness {
  words = text.at(run)
  (first, last) = (words[0], words[words.size - 1])
  has_number = words.any(word => word.may_number_house())
  if has_number and words.any(word => country.is_street_word(word.key)) { return :number_and_word }
  if words.any(word => word.is_chatter()) {
    return if words.any(word => word.is_house_number) { :number_elsewhere } else { :unlike }
  }

  // "St Louis" isn't a street, but "rue Cler" is.
  is_named =
    country.is_street_word(last.key) or (country.is_street_word(first.key) and first.key.size > 2)
  if is_named and has_lone_number(text, run, country) { return :number_and_word }

  if has_number and words.any(word => not word.has_digit() and not word.key.is_empty()) {
    numbered = if country.is_number_first { first } else { last }
    return if numbered.may_number_house() { :number_only } else { :number_elsewhere }
  }

  if is_named { :street_word_only } else { :unlike }
}

// Leaves out what comes before and after it in a line such as "Jane Doe 12 Main St Springfield".
fn number_first_street(text: Paste, run: Span, country: Template) -> Span {
  var number =
    run.start + (text.at(run).find_where(word => word.may_number_house()) else return run)
  if po_boxes.ending_at(text, run, number) is some(box) { return box }

  // These are "Main St 12" and "RR 2 Box 152".
  if number == run.end - 1
      or (number == run.start + 1 and country.is_street_word(text.key(run.start))) {
    return run
  }

  // In "12 Court St" and "12 St James Rd", the first word is the street's name.
  name_start = number + 2
  kind = name_start
    + (text.at(Span(name_start, run.end)).find_where(word => { country.is_street_word(word.key) })
      else return Span(number, run.end))

  // In "send 2 boxes to 12 Main St", the first number isn't the house's.
  for at in number + 1..kind {
    if text.words[at].starts_with_digit() and text.words[at - 1].is_chatter() { number = at }
  }

  var end = kind + 1
  while end < run.end and continues_street(text, end, run, country) { end += 1 }
  has_apartment = end + 1 == run.end and text.words[end].has_digit()
  Span(number, if has_apartment or runs_into_town(text, run, country) { end } else { run.end })
}

// As do the ends of "Old Court Rd", "Main St NW" and "County Road 9", but not the start of a town
// such as "St Louis" or "West Bend".
fn continues_street(text: Paste, at: Int, run: Span, country: Template) -> Bool {
  word = text.words[at]
  is_last = at + 1 == run.end
  word.is_number()
    or (country.is_street_word(word.key) and (word.key != "st" or is_last))
    or (country.directions.has(word.key) and (word.key.size <= 2 or is_last))
}

fn runs_into_town(text: Paste, run: Span, country: Template) -> Bool {
  if text.has(:town) or not country.is_before(:town, :postal_code) { return false }
  text.words.get(run.end)?.place is some(:field(:region | :postal_code))
    or (not text.has(:postal_code) and text.runs().last() == run)
}

// Leaves out the name in a line such as "Hans Müller Hauptstraße 5 a 10115 Berlin".
fn number_last_street(text: Paste, run: Span, country: Template) -> Span {
  words = text.at(run)
  number = words.find_last_where(word => word.starts_with_digit()) else return run
  if number == 0 { return run }
  has_letter = words.get(number + 1)?.key.size == 1
  end = run.start + number + if has_letter { 2 } else { 1 }

  kind = words[..number].find_last_where(word => country.is_street_word(word.key)) else 0
  is_own_word =
    country.street_endings.has(words[kind].key) or country.street_words.has(words[kind].key)
  name_start = if is_own_word { kind - 1 } else { kind }
  is_one_line = run.start == 0 and not text.starts_part(run.end)
  Span(if is_one_line and name_start >= 2 { name_start } else { run.start }, end)
}

fn is_lone_number(text: Paste, at: Int) -> Bool {
  text.is_open(at)
    and text.words[at].has_digit()
    and (text.key(at).size <= 4 or text.words[at].is_house_number)
    and (text.starts_part(at) or not text.is_open(at - 1))
    and (text.starts_part(at + 1) or not text.is_open(at + 1))
}

// As in "12, rue Cler".
fn has_lone_number(text: Paste, street: Span, country: Template) -> Bool {
  is_lone_number(text, if country.is_number_first { street.start - 1 } else { street.end })
}

// A short number by itself next to the street is the house's if that has none, and otherwise the
// apartment's.
fn place_lone_numbers(edit text: Paste, street: Span, country: Template) {
  lacks_number = not text.at(street).any(word => word.has_digit())
    or text.words.get(street.start - 1)?.is_house_number == true
  if lacks_number and has_lone_number(text, street, country) {
    at = if country.is_number_first { street.start - 1 } else { street.end }
    text.words[at].place = :field(:street)
  }

  for at in [street.end, street.start - 1] {
    if is_lone_number(text, at) { text.words[at].place = :field(:apartment) }
  }
}
