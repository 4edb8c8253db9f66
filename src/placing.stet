// The order in which a paste's words are given their places. Each kind of word is recognized by a
// module of its own.
import ./address_lines
import ./apartments
import ./caption_words
import ./captions
import ./double_numbers
import ./names
import ./other_countries
import ./paste { Paste, Sorted, Span, unquoted }
import ./phones
import ./postal
import ./regions
import ./remarks
import ./street_names
import ./streets
import ./template { Template }

pub fn guess(pasted: Str, country: Template) -> Sorted {
  text = unquoted(pasted)
  words = Paste(text)
  var placed = place_words(words, country)
  other_countries.place(edit placed, country)
  caption_words.settle(edit placed, words, country)
  var sorted = placed.gather(country.name)
  sorted.understood.push(">".repeat(pasted.size - text.size))
  trim_punctuation(sorted)
}

// The surest things are placed first, and each step only looks at the words that are still open.
pub fn place_words(take text: Paste, country: Template) -> Paste {
  captions.place(edit text, country)
  for edit word in text.words {
    if word.place != :marker and is_internet_address(word.text) { word.place = :leftover }
  }

  if not address_lines.has_second(text) { return place_uncaptioned(text, country) }

  // The second address line is sorted as if it followed the street, so that has to be found first.
  draft = place_uncaptioned(text, country)
  moved = address_lines.move_second(text, draft, country) else return draft
  address_lines.move_back(place_uncaptioned(moved, country), text)
}

fn place_uncaptioned(take text: Paste, country: Template) -> Paste {
  // Whether "302-1450" starts the street depends on the rest of the text, so both ways are tried.
  candidates = double_numbers.find(text, country)
  if candidates.is_empty() { return place_open_words(text, country) }
  plain = place_open_words(text, country)
  marked = place_open_words(double_numbers.mark(text, candidates, country), country)
  confirmed = double_numbers.confirm(candidates, marked, plain)
  place_open_words(double_numbers.mark(text, confirmed, country), country)
}

fn place_open_words(take text: Paste, country: Template) -> Paste {
  phones.place(edit text, country)
  for edit word in text.words {
    if word.place == :open and (word.is_dash() or word.text is "/" | "//") { word.place = :marker }
  }

  postal.place_code(edit text, country)
  postal.place_country(edit text, country)
  found = street_names.find_apartments(text, country, :loose_text)
  var placed = place_address(text, found, country)

  // Remarks are told by where the address ends, so it's placed again if there are any.
  if remarks.leave_over(text, found, draft: placed, country: country) is some(rest) {
    placed = place_address(rest, street_names.find_apartments(rest, country, :loose_text), country)
  }

  apartments.place_tails(edit placed, country)
  names.place_district(edit placed, country)
  names.place_recipient(edit placed, country)
  postal.place_other_countries(edit placed)
  remarks.join_at_dashes(edit placed)
  placed
}

// `found` has the phrases that read as apartments.
fn place_address(take text: Paste, found: [Span], country: Template) -> Paste {
  apartments.place(edit text, found)
  streets.place(edit text, country)
  apartments.join_at_dashes(edit text, country)
  regions.place_unlisted(edit text, country)
  regions.place_listed(edit text, country)
  names.place_town(edit text, country)
  text
}

// Takes off the period that ended a sentence, and the brackets around a region.
pub fn trim_punctuation(take sorted: Sorted) -> Sorted {
  edit entry = sorted.entry
  if entry.postal_code.ends_with(".") {
    entry.postal_code = entry.postal_code.trim_suffix(".")
    sorted.understood.push(".")
  }

  if entry.region.strip_prefix("(")?.strip_suffix(")") is some(inside) {
    entry.region = inside
    sorted.understood.push("()")
  }

  sorted
}

fn is_internet_address(word: Str) -> Bool {
  word.has('@') or word.contains("://") or word.starts_with("www.")
}
