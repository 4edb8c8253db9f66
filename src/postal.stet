// Finds the postal code, the region and the country's name in a paste.
import ./lexicon { Lexicon }
import ./paste { Paste, Span }
import ./streets
import ./template { Template }
import ./world

const max_name_words = 4  // As in "United States of America".

pub fn place_code(edit text: Paste, country: Template) {
  if text.has(:postal_code) { return }
  first_figure = text.words.find_where(word => word.place == :open and word.has_digit()) else return
  street_end = streets.earliest_end(text, country)

  // Of those that score the same, the first wins.
  var best: Span? = none, best_score = -1
  for run in text.runs() {
    for start in run.start..run.end {
      code = code_at(text, run, start, country) else continue
      has_region = region_before(text, code, street_end, country) is not none
      if not has_region and is_other_number(text, run, code, country) { continue }

      is_beside_town = if country.is_before(:town, :postal_code) {
        start > run.start
      } else {
        code.end < run.end
      }

      score = (if has_region { 4 } else { 0 })
        + (if is_beside_town or code == run { 2 } else { 0 })
        + (if start > first_figure { 1 } else { 0 })
      if score > best_score { (best, best_score) = (code, score) }
    }
  }

  code = best else return
  text.put(code, :field(:postal_code))
  if not text.has(:region) and region_before(text, code, street_end, country) is some(region) {
    text.put(region, :field(:region))
  }
}

fn code_at(text: Paste, run: Span, start: Int, country: Template) -> Span? {
  if text.words[start].is_house_number { return none }

  // In "9 W 34th St" and "8500 No. 3 Rd", two words have the shape of a British or a Dutch code.
  is_in_street = country.directions.has(text.key(start))
    or (start + 2 < run.end
      and text.words[start + 1].text.ends_with(".")
      and text.words[start + 2].has_digit())
  first = text.words[start].text
  if start + 1 < run.end
      and not is_in_street
      and country.postal_shapes.any(shape => shape.has(' '))
      and country.is_postal_code(first + text.words[start + 1].text.trim_suffix(".")) {
    return Span(start, start + 2)
  }

  if country.is_postal_code(first.trim_suffix(".")) { Span(start, start + 1) } else { none }
}

// As are the numbers in "Suite 1200", "PO Box 12345", "Order 12345" and "12345 Main St".
fn is_other_number(text: Paste, run: Span, code: Span, country: Template) -> Bool {
  if not text.at(code).all(word => word.is_number()) { return false }
  if code.start > run.start {
    before = text.words[code.start - 1]
    is_box = country.is_street_word(before.key)
      and code.start - run.start <= 3
      and not text.words[run.start].has_digit()
    if is_box or before.is_chatter() or country.apartment_words.has(before.key) { return true }
  }

  after = text.at(Span(code.end, min(code.end + 4, run.end)))
  if not country.is_number_first or after.is_empty() { return false }
  if after.any(word => country.is_street_word(word.key)) { return true }
  code.start == run.start
    and country.is_before(:town, :postal_code)
    and listed_before(text, run.end, country.names)?.start != code.end
}

fn region_before(text: Paste, code: Span, street_end: Int?, country: Template) -> Span? {
  region = try listed_before(text, code.start, country.regions)

  // Ct is Connecticut in "12 Main St, Hartford Ct 06103", but not in "12 Oak Ct 62704".
  word = text.words[region.start]
  may_be_street = country.is_street_word(word.key) and not word.is_capitals()
  if may_be_street and not streets.is_given_before(text, region.start, street_end, country) {
    none
  } else {
    region
  }
}

// Finds a region that wasn't just before a postal code. It has to come after the street.
pub fn place_region(edit text: Paste, country: Template) {
  if text.has(:region) { return }
  street = text.find(:field(:street)) else return
  for run in text.runs() {
    if run.start < street.end { continue }

    // It may be followed by a mistyped postal code.
    end = if text.words[run.end - 1].has_digit() { run.end - 1 } else { run.end }
    region = listed_before(text, end, country.regions) else continue

    // IN, ME and OR are words too.
    word = text.words[region.start]
    if word.key.size > 2 or word.is_capitals() or region == run {
      return text.put(region, :field(:region))
    }
  }
}

// The name stands alone or ends the postal code's line, unlike those in "Air Canada" and
// "Holland, MI 49423".
pub fn place_country(edit text: Paste, country: Template) {
  for run in reverse text.runs() {
    name = listed_before(text, run.end, country.names) else continue
    follows_code = text.words.get(run.start - 1)?.place == :field(:postal_code)
      and not text.starts_part(run.start)
    ends_line = text.starts_line(run.end) or not text.is_open(run.end)
    if (name == run or follows_code) and ends_line { return text.put(name, :country) }
  }
}

// Sets apart the name in "20121 Milano, Italy, m@example.it", but not the one in "Thanks, Jordan".
pub fn place_other_countries(edit text: Paste) {
  address = text.find(:field(:town)) else text.find(:field(:postal_code)) else return
  for run in text.runs() {
    is_apart = text.starts_line(run.start)
      or (text.starts_part(run.start) and not text.is_open(run.start - 1))
    if run.start >= address.end and is_apart and world.is_name(text.key_of(run)) {
      text.put(run, :other_country)
    }
  }
}

// Returns the longest listed name that's made of the open words just before `end`.
fn listed_before(text: Paste, end: Int, names: Lexicon) -> Span? {
  var found: Span? = none
  for start in reverse end - max_name_words..end {
    if not text.is_open(start) or text.key(start).is_empty() { break }
    if names.has(text.key_of(Span(start, end))) { found = Span(start, end) }
    if text.starts_part(start) { break }
  }

  found
}
