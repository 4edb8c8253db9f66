// Sorts a pasted text into fields. The guessing is in the modules that this calls, and whatever
// they guess is checked here, so that a wrong guess can misplace text but never lose it.
import ./apartments
import ./caption_words
import ./captions
import ./contact { Contact, Field }
import ./countries { is_built_in }
import ./double_numbers
import ./lexicon { key_of }
import ./names
import ./other_countries
import ./paste { Paste, Sorted, Span, Word, is_separator, unquoted }
import ./phones
import ./postal
import ./remarks
import ./street_names
import ./streets
import ./template { Template }

pub fn sort(pasted: Str, country: Template) -> Sorted {
  // Either every character is accounted for, or the whole text is a leftover.
  claim accounts_for(result, pasted) or result.entry.leftovers.has(pasted)

  // Nothing is left out of the form but captions, punctuation and the name of its own country.
  claim every phrase in result.understood { may_be_dropped(phrase, country) }

  sorted = guess(pasted, country)
  if accounts_for(sorted, pasted) and drops_only_captions(sorted, country) { return sorted }
  Sorted { entry: Contact { country: country.name, leftovers: [pasted] } }
}

// Returns whether `sorted` has just the characters of `pasted`, apart from spaces and commas.
fn accounts_for(sorted: Sorted, pasted: Str) -> Bool {
  var kept = sorted.understood.join("") + sorted.entry.leftovers.join("")
  for field in Field.all { kept.add(sorted.entry.get(field)) }
  characters_of(kept) == characters_of(pasted)
}

fn drops_only_captions(sorted: Sorted, country: Template) -> Bool {
  sorted.understood.all(phrase => may_be_dropped(phrase, country))
}

// This goes by the phrase alone, whatever the guess took it for.
fn may_be_dropped(phrase: Str, country: Template) -> Bool {
  key = key_of(phrase)
  key.is_empty()
    or country.names.has(key)
    or phones.is_caption(phrase)
    or captions.is_known(phrase, country)
}

fn characters_of(text: Str) -> List<Char> {
  text.char_list().filter(char => not is_separator(char)).sorted()
}

fn guess(pasted: Str, country: Template) -> Sorted {
  text = unquoted(pasted)
  words = Paste(text)
  var placed = place_words(words, country)
  other_countries.place(edit placed, country)
  caption_words.settle(edit placed, words, country)
  var sorted = placed.gather(country.name)
  sorted.understood.push(">".repeat(pasted.size - text.size))
  trim_punctuation(sorted)
}

// The surest things are placed first, and each step only looks at the words that are still open.
fn place_words(take text: Paste, country: Template) -> Paste {
  captions.place(edit text, country)
  for edit word in text.words {
    if word.place != :marker and is_internet_address(word.text) { word.place = :leftover }
  }

  second_line = text.words.find_where(word => word.address_line == :second)
    else return place_uncaptioned(text, country)

  // The second address line is sorted as if it followed the street, so that has to be found first.
  in_order = place_uncaptioned(text, country)
  if streets.address_end(in_order) is some(end)
      and streets.find_further(in_order, end, country) is some(other)
      and in_order.words[other].position < second_line {
    return in_order
  }

  street_end = street_line_end(in_order) else return in_order
  var placed = place_uncaptioned(with_second_line_at(text, street_end), country)
  placed.words.sort_by_int(word => word.position)
  for edit word in placed.words {
    original = text.words[word.position]
    (word.line, word.part_number) = (original.line, original.part_number)
  }

  placed
}

// Returns the position after the street, and after an apartment that follows it on its line.
fn street_line_end(placed: Paste) -> Int? {
  var end = (try placed.find(:field(:street))).end
  while not placed.starts_line(end) and placed.words[end].place == :field(:apartment) { end += 1 }
  placed.words[end - 1].position + 1
}

// Moves the second address line to a line of its own. The doubling leaves room for its numbers.
fn with_second_line_at(text: Paste, street_end: Int) -> Paste {
  // If it has the street itself, it only moves ahead of its caption.
  before = text.words[..street_end].find_last_where(word => {
    word.address_line != :second and word.place != :marker
  })

  position = (before else -1) + 1
  var words = text.words.map(word => {
    step = Int(word.address_line == :second)
    Word { ..word, line: word.line * 2 + step, part_number: word.part_number * 2 + step }
  })

  words.sort_by_int(word => {
    if word.address_line == :second { 1 } else if word.position < position { 0 } else { 2 }
  })

  Paste { words }
}

fn place_uncaptioned(take text: Paste, country: Template) -> Paste {
  // Whether "302-1450" starts the street depends on the rest of the text, so both ways are tried.
  candidates = double_numbers.find(text, country)
  if candidates.is_empty() { return place_open_words(text, country) }
  plain = place_open_words(text, country)
  marked = place_open_words(double_numbers.mark(text, candidates, country), country)
  confirmed = double_numbers.confirm(candidates, marked, plain)
  place_open_words(double_numbers.mark(text, confirmed, country), country)
}

fn place_open_words(take text: Paste, country: Template) -> Paste {
  phones.place(edit text, country)
  for edit word in text.words {
    if word.place == :open and (word.is_dash() or word.text is "/" | "//") { word.place = :marker }
  }

  postal.place_code(edit text, country)
  postal.place_country(edit text, country)
  found = street_names.find_apartments(text, country, :loose_text)
  var placed = place_address(text, found, country)
  if without_remarks(text, found, placed, country) is some(rest) {
    placed = place_address(rest, street_names.find_apartments(rest, country, :loose_text), country)
  }

  apartments.place_tails(edit placed, country)
  names.place_district(edit placed, country)
  names.place_recipient(edit placed, country)
  postal.place_other_countries(edit placed)
  remarks.join_at_dashes(edit placed)
  placed
}

// `found` has the phrases that read as apartments.
fn place_address(take text: Paste, found: [Span], country: Template) -> Paste {
  place_apartments(edit text, found)
  streets.place(edit text, country)
  join_dashed_apartments(edit text, country)
  names.place_unlisted_region(edit text, country)
  postal.place_region(edit text, country)
  names.place_town(edit text, country)
  text
}

// Remarks are told by where the address ends, so that takes a `draft` of it. Returns none if there
// are none that read as an apartment.
fn without_remarks(text: Paste, found: [Span], draft: Paste, country: Template) -> Paste? {
  below = draft.words[(try streets.address_end(draft))..]
  if not below.any(word => word.place is :field(:apartment) | :leftover) { return none }

  var marked = text, rest = text
  for span in found { marked.put(span, :field(:apartment)) }
  join_dashed_apartments(edit marked, country)
  remarks.leave_over(edit rest, marked, draft, country)
  if rest == text { none } else { rest }
}

// A second apartment below the postal code belongs to another address.
fn place_apartments(edit text: Paste, found: [Span]) {
  address_end = text.find(:field(:postal_code))?.end else text.words.size
  var has_one =
    text.words.any(word => word.place == :field(:apartment) and not word.is_captioned_floor)
  for span in found {
    is_another = has_one
      and span.start >= address_end
      and text.words[span.start - 1].place != :field(:apartment)
    text.put(span, if is_another { :leftover } else { :field(:apartment) })
    has_one = true
  }
}

// The dash in "Apt 4 - B" and "Apt - 4" has been taken for one between two parts.
fn join_dashed_apartments(edit text: Paste, country: Template) {
  for at in 1..text.words.size - 1 {
    if text.words[at].place != :marker or not text.key(at).is_empty() { continue }
    if text.starts_part(at) or text.starts_part(at + 1) { continue }
    (before, after) = (text.words[at - 1], text.words[at + 1])
    starts_apartment = before.place == :field(:apartment)
      or (before.place is :open | :field(:street) and country.apartment_words.has(before.key))
    ends_apartment = after.place is :open | :field(:apartment)
      and (after.key.size == 1 or (after.has_digit() and after.key.size <= 4))
      and (text.starts_part(at + 2) or not text.is_open(at + 2))
    if starts_apartment and ends_apartment { text.put(Span(at - 1, at + 2), :field(:apartment)) }
  }
}

// Takes off the period that ended a sentence, and the brackets around a region.
fn trim_punctuation(take sorted: Sorted) -> Sorted {
  edit entry = sorted.entry
  if entry.postal_code.ends_with(".") {
    entry.postal_code = entry.postal_code.trim_suffix(".")
    sorted.understood.push(".")
  }

  if entry.region.strip_prefix("(")?.strip_suffix(")") is some(inside) {
    entry.region = inside
    sorted.understood.push("()")
  }

  sorted
}

fn is_internet_address(word: Str) -> Bool {
  word.has('@') or word.contains("://") or word.starts_with("www.")
}

// Returns the country whose template makes the most sense of the text. That's `current`, unless
// another fits better and has its name or its kind of postal code there. Of others that fit equally
// well, one that comes with the program wins.
pub fn guess_country(pasted: Str, candidates: [Template], current: Template) -> Text {
  words = Paste(unquoted(pasted))
  ranked = candidates.sorted_by(country => not is_built_in(country.name))
  placings = ranked.map(country => place_words(copy words, country))
  address_end = List
      .filled_by(ranked.size, at => region_and_code_end(placings[at], ranked[at]) else 0)
      .max()
    else 0
  var best: Text = current.name, best_fit = fit(place_words(words, current), current, address_end)
  for index, country in ranked {
    placed = placings[index]
    is_plausible = is_named(placed, address_end) or placed.has(:postal_code)
    if is_plausible and fit(placed, country, address_end) > best_fit {
      (best, best_fit) = (country.name, fit(placed, country, address_end))
    }
  }

  best
}

// Returns the part in which something like "MI 49423" ends.
fn region_and_code_end(placed: Paste, country: Template) -> Int? {
  code = try placed.find(:field(:postal_code))
  region = try placed.find(:field(:region))
  if region.end != code.start or not country.regions.has(placed.key_of(region)) { return none }
  placed.words[code.end - 1].part_number
}

// Before the address's last part, as in "Holland / MI 49423", it's a town or a surname.
fn is_named(placed: Paste, address_end: Int) -> Bool {
  name = placed.find(:country) else return false
  has_caption = placed.words.get(name.start - 1)?.text.ends_with(":") == true
  follows_code = placed.find(:field(:postal_code)) is some(code) and code.end <= name.start
  has_caption or follows_code or placed.words[name.end - 1].part_number >= address_end
}

fn fit(placed: Paste, country: Template, address_end: Int) -> Int {
  entry = trim_punctuation(placed.gather(country.name)).entry
  street = Paste(entry.street).words
  numbered = if country.is_number_first { street.first() } else { street.last() }
  has_code = country.is_postal_code(entry.postal_code)
  signs = [
    (8, is_named(placed, address_end)),
    (2, has_code),
    (2, has_code and entry.postal_code.bytes.any(byte => byte.is_letter())),
    (2, country.regions.has(key_of(entry.region))),
    (2, not country.phone_prefix.is_empty() and entry.phone.starts_with(country.phone_prefix)),
    (2, street.any(word => country.is_street_word(word.key))),
    (1, numbered?.starts_with_digit() == true),
    (1, entry.has(:town)),
  ]
  signs.sum(((points, is_there)) => if is_there { points } else { 0 })
}
