// Finds the postal code and the country's name in a paste.
import ./paste { Paste, Span }
import ./regions
import ./streets
import ./template { Template }
import ./world

// A listed region just before it is what tells a code most surely, so that is placed with it.
pub fn place_code(edit text: Paste, country: Template) {
  if text.has(:postal_code) { return }
  first_figure = text.words.find_where(word => word.place == :open and word.has_digit()) else return
  street_end = streets.earliest_end(text, country)

  // Of those that score the same, the first wins.
  var best: Span? = none, best_score = -1
  for run in text.runs() {
    for start in run.start..run.end {
      code = code_at(text, run, start, country) else continue
      has_region = regions.listed_before_code(text, code, street_end, country) is not none
      if not has_region and is_other_number(text, run, code, country) { continue }

      is_beside_town = if country.is_before(:town, :postal_code) {
        start > run.start
      } else {
        code.end < run.end
      }

      score = (if has_region { 4 } else { 0 })
        + (if is_beside_town or code == run { 2 } else { 0 })
        + (if start > first_figure { 1 } else { 0 })
      if score > best_score { (best, best_score) = (code, score) }
    }
  }

  code = best else return
  text.put(code, :field(:postal_code))
  if not text.has(:region)
      and regions.listed_before_code(text, code, street_end, country) is some(region) {
    text.put(region, :field(:region))
  }
}

fn code_at(text: Paste, run: Span, start: Int, country: Template) -> Span? {
  if text.words[start].is_house_number { return none }

  // In "9 W 34th St" and "8500 No. 3 Rd", two words have the shape of a British or a Dutch code.
  is_in_street = country.directions.has(text.key(start))
    or (start + 2 < run.end
      and text.words[start + 1].text.ends_with(".")
      and text.words[start + 2].has_digit())
  first = text.words[start].text
  if start + 1 < run.end
      and not is_in_street
      and country.postal_shapes.any(shape => shape.has(' '))
      and country.is_postal_code(first + text.words[start + 1].text.trim_suffix(".")) {
    return Span(start, start + 2)
  }

  if country.is_postal_code(first.trim_suffix(".")) { Span(start, start + 1) } else { none }
}

// As are the numbers in "Suite 1200", "PO Box 12345", "Order 12345" and "12345 Main St".
fn is_other_number(text: Paste, run: Span, code: Span, country: Template) -> Bool {
  if not text.at(code).all(word => word.is_number()) { return false }
  if code.start > run.start {
    before = text.words[code.start - 1]
    is_box = country.is_street_word(before.key)
      and code.start - run.start <= 3
      and not text.words[run.start].has_digit()
    if is_box or before.is_chatter() or country.apartment_words.has(before.key) { return true }
  }

  after = text.at(Span(code.end, min(code.end + 4, run.end)))
  if not country.is_number_first or after.is_empty() { return false }
  if after.any(word => country.is_street_word(word.key)) { return true }
  code.start == run.start
    and country.is_before(:town, :postal_code)
    and text.listed_before(run.end, country.names)?.start != code.end
}

// The name stands alone or ends the postal code's line, unlike those in "Air Canada" and
// "Holland, MI 49423".
pub fn place_country(edit text: Paste, country: Template) {
  for run in reverse text.runs() {
    name = text.listed_before(run.end, country.names) else continue
    follows_code = text.words.get(run.start - 1)?.place == :field(:postal_code)
      and not text.starts_part(run.start)
    ends_line = text.starts_line(run.end) or not text.is_open(run.end)
    if (name == run or follows_code) and ends_line { return text.put(name, :country) }
  }
}

// Sets apart the name in "20121 Milano, Italy, m@example.it", but not the one in "Thanks, Jordan".
pub fn place_other_countries(edit text: Paste) {
  address = text.find(:field(:town)) else text.find(:field(:postal_code)) else return
  for run in text.runs() {
    is_apart = text.starts_line(run.start)
      or (text.starts_part(run.start) and not text.is_open(run.start - 1))
    if run.start >= address.end and is_apart and world.is_name(text.key_of(run)) {
      text.put(run, :other_country)
    }
  }
}
