// Recognizes the words that tell one apartment from another: "Apt 4B", "#4", "2nd floor, rear".
import unicode
import ./lexicon { Lexicon, is_word_char }
import ./paste { Paste, Span, Word }
import ./spelling { tokens }
import ./template { Template }

const max_designators = 4  // As in "top floor front flat".

const ordinal_endings = Lexicon("st, nd, rd, th, e, er, ère, ème, de, ste")

const spelled_numbers = Lexicon(
  "one, two, three, four, five, six, seven, eight, nine, ten, eleven, twelve, iii, vii, viii"
)

// The first spelling of each is how it's written with digits.
pub const ordinals = Lexicon(
  "1st/first, 2nd/second, 3rd/third, 4th/fourth, 5th/fifth, 6th/sixth, 7th/seventh, 8th/eighth, "
    + "9th/ninth, 10th/tenth, 11th/eleventh, 12th/twelfth, 1er/premier, 1e/eerste, "
    + "2e/deuxième/tweede, 3e/troisième/derde, 4e/quatrième/vierde, 5e/cinquième/vijfde, "
    + "1./erste/erster/első, 2./zweite/zweiter/második, 3./dritte/dritter/harmadik, "
    + "4./vierte/vierter/negyedik, 5./fünfte/fünfter/ötödik"
)

pub const roman_numerals = Lexicon("i, ii, iii, iv, v, vi, vii, viii, ix, x, xi, xii")

pub const number_words = Lexicon("number, no, nr, num")

// These only mean an apartment if a number follows: Flat Rock and Ste Foy are towns.
pub const everyday_words = Lexicon("flat, lot, no, number, room, shop, ste, bureau, porte, Zimmer")

// A field was checked by the clerk, but other text may be a remark, such as "ticket #123".
pub type Source = field | loose_text

// Returns each such phrase among the words that have no place yet.
pub fn find(text: Paste, country: Template, source: Source = :loose_text) -> List<Span> {
  var found = List<Span>()
  for run in text.runs() {
    var at = run.start, is_after_street = false, is_remark = false
    while at < run.end {
      word = text.words[at]
      end = phrase_end(text, run, at, country)

      // In a remark it's something else, as in "ticket #123" or "leave at flat 2".
      is_before_street = (end < run.end and text.words[end].starts_with_digit())
        or (text.key(end).is_empty() and text.words.get(end + 1)?.is_house_number == true)
      is_after_name = not is_remark
        and not ends_other_name(word)
        and end == run.end
        and text.words[end - 1].has_digit()

      // "Acme Suite B" has one, but "Tea Room Co" doesn't.
      is_in_field = source == :field
        and text.at(Span(at, end)).any(part => part.has_digit() or is_door_mark(part.key))
      is_placed = at == run.start or is_after_street or is_before_street or is_after_name
      if end > at and (is_placed or is_in_field) {
        found.push(Span(at, end))
        at = end
      } else {
        if word.is_chatter() { is_remark = true }
        if word.has_digit() or country.is_street_word(word.key) { is_after_street = true }
        at = max(end, at + 1)
      }
    }
  }

  found
}

// As the second word does in "Ticket #123", "Tracking number 77" and "Parking lot: 7".
fn ends_other_name(word: Word) -> Bool {
  word.text[0] == '#'
    or number_words.has(word.key)
    or (everyday_words.has(word.key) and word.text.ends_with(":"))
}

// Returns `start` if no phrase starts there. A phrase is a row of pieces, such as the two in
// "Bldg 2 Apt 4".
pub fn phrase_end(text: Paste, run: Span, start: Int, country: Template) -> Int {
  // "12 Front North" and "100 First Front St" are streets.
  follows_house = start == run.start + 1 and text.words[run.start].starts_with_digit()
  var end = start
  while end < run.end {
    designators = designators_at(text, run, end, country)
    if designators.end == run.end {
      // These need no number: "ground floor", and the ends of "Apt 4 rear" and "2nd floor flat".
      is_floor = text.at(designators).any(word => country.floor_words.has(word.key))
      return if is_floor or end > start { run.end } else { end }
    }

    end = piece_end(text, run, designators, follows_house, country) else break
  }

  end
}

// Returns the apartment and floor words that start at `start`, of which there may be none.
fn designators_at(text: Paste, run: Span, start: Int, country: Template) -> Span {
  var end = start
  while end < min(run.end, start + max_designators) and is_designator(text, end, country) {
    end += 1
  }

  Span(start, end)
}

// Returns none unless the word after the `designators` says which apartment or floor it is.
fn piece_end(
  text: Paste,
  run: Span,
  designators: Span,
  follows_house: Bool,
  country: Template,
) -> Int? {
  at = designators.end
  if is_self_contained(text.words[at], country) or is_joined_apartment(text, run, at, country) {
    at + 1
  } else if designators.size() > 0 {
    identifier_end(text, run, at, follows_house, country)
  } else {
    leading_floor_end(text, run, at, follows_house, country)
  }
}

// Reads what follows the designator in "Apt 4", "Apt 4 B", "Apt ABC" and "Bldg North".
fn identifier_end(text: Paste, run: Span, at: Int, follows_house: Bool, country: Template) -> Int? {
  is_last = at + 1 == run.end
  if is_identifier(text.words[at], is_last, country) {
    has_letter = not is_last and text.key(at + 1).size == 1 and not text.words[at + 1].has_digit()
    return at + if has_letter { 2 } else { 1 }
  }

  is_name = is_last and is_named_apartment(text.key(at - 1), text.key(at), country)
  if is_name or (not follows_house and is_side(text, run, at, country)) { at + 1 } else { none }
}

// Reads a floor whose number or name comes before its word, and any door that ends the run after
// it, as in "2nd floor" and "II. em. 5.".
fn leading_floor_end(
  text: Paste,
  run: Span,
  at: Int,
  follows_house: Bool,
  country: Template,
) -> Int? {
  is_floor = is_numbered_floor(text, run, at, country)
    or (not follows_house and is_named_floor(text, run, at, country))
  if not is_floor { return none }
  has_door =
    at + 3 == run.end and is_identifier(text.words[at + 2], is_last: true, country: country)
  if has_door { run.end } else { at + 2 }
}

fn is_designator(text: Paste, at: Int, country: Template) -> Bool {
  word = text.words[at]

  // FL is a floor in "Fl 2", and otherwise it's Florida.
  if country.regions.has(word.key) and text.key(at + 1).size is not 1 | 2 { return false }
  word.text == "#"
    or country.apartment_words.has(word.key)
    or (word.text.has('/')
      and word.text.split('/').all(piece => country.apartment_words.has(lexicon.key_of(piece))))
    or country.floor_words.has(word.key)
}

// Returns whether the word at `at` is sure to be followed by an apartment, as Room is in
// "12 Main St Room", but not in "Tea Room".
pub fn awaits_number(text: Paste, at: Int, country: Template) -> Bool {
  key = text.key(at)
  if not country.apartment_words.has(key) or number_words.has(key) { return false }
  not everyday_words.has(key) or text.starts_part(at) or country.is_street_word(text.key(at - 1))
}

// As are "#4" and "Apt.4".
fn is_self_contained(word: Word, country: Template) -> Bool {
  (letters, rest) = unicode.split_prefix_where(word.key, char => not char.is_digit())
  (word.text.starts_with("#") and not word.key.is_empty())
    or (country.apartment_words.has(letters) and not rest.is_empty())
}

// "Apt.B" and "Unit-PHA" count where they would with a space.
fn is_joined_apartment(text: Paste, run: Span, at: Int, country: Template) -> Bool {
  if text.words[at].text.bytes.all(byte => byte.is_letter() or byte.is_digit()) { return false }
  (start, rest) = unicode.split_prefix_where(text.words[at].text, char => is_word_char(char))
  if rest.is_empty() or not country.apartment_words.has(lexicon.key_of(start)) { return false }
  var name = text.words[at]
  name.rewrite(rest)
  if name.key.is_empty() or country.apartment_words.has(name.key) { return false }
  is_last = at + 1 == run.end
  is_identifier(name, is_last, country)
    or (is_last and is_named_apartment(lexicon.key_of(start), name.key, country))
}

fn is_identifier(word: Word, is_last: Bool, country: Template) -> Bool {
  // As are the second words of "Left at door" and "Porte de Clichy".
  is_small_word = not is_last and word.text == unicode.lower(word.text)
  word.has_digit()
    or spelled_numbers.has(word.key)
    or (word.key.size == 2 and not is_small_word and not country.is_street_word(word.key))
    or word.key.size == 1
}

// As is the last word of "Apt ABC" or "Wohnung Nord".
fn is_named_apartment(designator: Str, name: Str, country: Template) -> Bool {
  country.apartment_words.has(designator)
    and not everyday_words.has(designator)
    and not country.is_street_word(name)
}

// As is North in "Bldg North Apt 4", but not in "12 Upper North St".
fn is_side(text: Paste, run: Span, at: Int, country: Template) -> Bool {
  country.directions.has(text.key(at)) and may_end_before(text, run, at + 1, country)
}

fn may_end_before(text: Paste, run: Span, at: Int, country: Template) -> Bool {
  at == run.end or is_designator(text, at, country)
}

// As are "Second Floor", "II. em. 5." and "East Unit", but not "First Building Society".
fn is_named_floor(text: Paste, run: Span, at: Int, country: Template) -> Bool {
  word = text.words[at]
  if word.has_digit() or at + 1 == run.end or not is_designator(text, at + 1, country) {
    return false
  }

  if country.directions.has(word.key) { return run == Span(at, at + 2) }
  (ordinals.has(word.key) or roman_numerals.has(word.key))
    and country.floor_words.has(text.key(at + 1))
    and (at > run.start
      or may_end_before(text, run, at + 2, country)
      or text.words[at + 2].has_digit())
}

// As are "2nd floor" and "3. OG", but not the house number in "utca 12. fszt".
fn is_numbered_floor(text: Paste, run: Span, at: Int, country: Template) -> Bool {
  word = text.words[at]
  (digits, ending) = unicode.split_prefix_where(word.text, char => char.is_digit())
  is_ordinal =
    not digits.is_empty() and (ending == "." or ordinal_endings.has(lexicon.key_of(ending)))
  is_house_number =
    not country.is_number_first and at > run.start and not text.words[at - 1].has_digit()
  is_ordinal
    and not is_house_number
    and at + 1 < run.end
    and country.floor_words.has(text.key(at + 1))
}

// Places what `find` has found. A second apartment below the postal code belongs to another
// address.
pub fn place(edit text: Paste, found: [Span]) {
  code_end = text.find(:field(:postal_code))?.end else text.words.size
  var has_one =
    text.words.any(word => word.place == :field(:apartment) and not word.is_captioned_floor)
  for span in found {
    is_another =
      has_one and span.start >= code_end and text.words[span.start - 1].place != :field(:apartment)
    text.put(span, if is_another { :leftover } else { :field(:apartment) })
    has_one = true
  }
}

// The dash in "Apt 4 - B" and "Apt - 4" has been taken for one between two parts.
pub fn join_at_dashes(edit text: Paste, country: Template) {
  for at in 1..text.words.size - 1 {
    if text.words[at].place != :marker or not text.key(at).is_empty() { continue }
    if text.starts_part(at) or text.starts_part(at + 1) { continue }
    (before, after) = (text.words[at - 1], text.words[at + 1])
    starts_apartment = before.place == :field(:apartment)
      or (before.place is :open | :field(:street) and country.apartment_words.has(before.key))
    ends_apartment = after.place is :open | :field(:apartment)
      and (after.key.size == 1 or (after.has_digit() and after.key.size <= 4))
      and (text.starts_part(at + 2) or not text.is_open(at + 2))
    if starts_apartment and ends_apartment { text.put(Span(at - 1, at + 2), :field(:apartment)) }
  }
}

// Places a word that's stranded after the apartment or the street, as in "Apt 4 East", "Apt 4, B"
// and "Keizersgracht 12 II". The town has to be placed first, since it may be as short.
pub fn place_tails(edit text: Paste, country: Template) {
  for run in text.runs() {
    if run.size() > 1 or not text.starts_part(run.end) { continue }
    before =
      text.words[..run.start].last_where(word => word.place is not :marker | :aside) else continue
    if before.place is not :field(:street | :apartment) { continue }

    word = text.words[run.start]
    is_joined = before.part_number == word.part_number
    is_suffix = 1 <= word.key.size <= (if word.has_digit() { 4 } else { 2 })
      or word.key is "bis" | "ter"
      or country.directions.has(word.key)
    if is_door_mark(word.key) or (is_joined and is_suffix and not word.is_chatter()) {
      text.put(run, if is_joined { before.place } else { :field(:apartment) })
    }
  }
}

// Returns whether the phrase has a number or a lone letter. "No one" has neither if its sentence
// runs on.
pub fn has_mark(phrase: [Word], runs_on: Bool) -> Bool {
  phrase.any(word => {
    tokens(word.text).any(token => {
      token[0].is_digit()
        or is_door_mark(token)
        or ordinals.has(token)
        or (spelled_numbers.has(token) and not (runs_on and token == "one"))
    })
  })
}

// A letter or a Roman numeral may be all that tells two doors apart.
pub fn is_door_mark(key: Str) -> Bool { key.size == 1 or roman_numerals.has(key) }
