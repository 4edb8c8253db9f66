// Tells an apartment from the start of a street's name, as in "8500 No. 3 Rd".
import ./apartments
import ./paste { Paste, Span }
import ./po_boxes
import ./streets
import ./template { Template }

// Returns the apartments in a text that has the street too.
pub fn find_apartments(text: Paste, country: Template, source: apartments.Source) -> List<Span> {
  var found = apartments.find(text, country, source)
  follows_number = found.any(span => text.words.get(span.start - 1)?.may_number_house() == true)
  if not country.is_number_first or not follows_number { return found }
  var placed = text
  for span in found { placed.put(span, :field(:apartment)) }

  var doubtful = List<Int>()
  for index, span in copy found {
    if not follows_house_number(placed, span) { continue }
    name = name_in(text, span, country)
    if has_street_word(text, span, country) or text.words[span.start - 1].is_house_number {
      placed.put(name, :open)
      found[index].start = name.end
    } else if placed.starts_part(span.start - 1)
        or placed.words[span.start - 2].place == :marker
        or is_two_words(text, name) {
      doubtful.push(index)
    }
  }

  // "58 Upper Ground" has the shape of "4 Lower Rear", so it's only the street if there's no other.
  if doubtful.max_by(index => name_in(text, found[index], country).size()) is some(index) {
    end = max(text.find(:field(:postal_code))?.start else text.words.size, found[index].start)
    if not streets.has_one_before(placed, end, country) {
      found[index].start = name_in(text, found[index], country).end
    }
  }

  found.filter(span => span.size() > 0)
}

// That's the first number of its words, and isn't a PO box's.
fn follows_house_number(placed: Paste, span: Span) -> Bool {
  house = span.start - 1
  if not placed.is_open(house) or placed.starts_part(span.start) { return false }
  if placed.words[house].is_house_number { return true }
  if not placed.words[house].starts_with_digit() or placed.words[span.start].text[0] == '#' {
    return false
  }

  var start = house
  while not placed.starts_part(start) and placed.is_open(start - 1) {
    start -= 1
    if placed.words[start].has_digit() { return false }
  }

  not po_boxes.has_number_at(placed, house)
}

fn has_street_word(text: Paste, span: Span, country: Template) -> Bool {
  text.is_open(span.end)
    and not text.starts_part(span.end)
    and country.is_street_word(text.key(span.end))
}

// Without a street word, the name may run into a real apartment, as in "58 Upper Ground Flat 4".
fn name_in(text: Paste, span: Span, country: Template) -> Span {
  if span.size() == 1 or has_street_word(text, span, country) { return span }
  second = span.start + 1
  starts_apartment = not country.floor_words.has(text.key(second))
    and apartments.phrase_end(text, Span(second, span.end), second, country) > second
  Span(span.start, if starts_apartment { second } else { second + 1 })
}

// As is the name in "Ann Lee 58 Upper Ground", but not the end of "Broadway 12 Apt 4".
fn is_two_words(text: Paste, name: Span) -> Bool {
  text.at(name).count(word => not word.has_digit() and word.key.size > 2) == 2
}
