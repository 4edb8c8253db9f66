// Sets apart another country's name at the end of an address, as in "20121 Milano Italy". By now it
// may have been taken for the end of a field.
import ./lexicon { Lexicon }
import ./names
import ./paste { Paste, Span, Word }
import ./template { Template }
import ./world

const max_name_words = 7  // As in "( Democratic Republic of the Congo )".

// None of these is a place by itself, so "West Jordan" and "New Lebanon" stay whole.
const place_prefixes = Lexicon("north, south, east, west, new, mount, port, fort, lake")

pub fn place(edit text: Paste, country: Template) {
  text.words = text.words.flat_map(word => split_at_bracket(word))
  var run_end = code_and_town_end(text, country) else return
  while not text.starts_part(run_end) and text.words[run_end].place is :open | :field(:street) {
    run_end += 1
  }

  var line_end = run_end
  while not text.starts_line(line_end) { line_end += 1 }

  // A phone or an email address may follow the name on its line.
  for end in [run_end, line_end] {
    name = name_before(text, end, country) else continue
    if text.words[name.start].place is :open | :leftover or may_leave_field(text, name, country) {
      set_apart(edit text, name, country)
    }
  }
}

// As in "Madrid(Spain)".
fn split_at_bracket(word: Word) -> List<Word> {
  (before, some(inside)) = word.text.cut('(') else return [word]
  if before.is_empty() or not world.is_name(lexicon.key_of(inside)) { return [word] }
  var first = word, second = Word { ..word, gap: "" }
  first.rewrite(before)
  second.rewrite("({inside}")
  [first, second]
}

// Returns the end of the postal code or of the town, whichever is later.
fn code_and_town_end(text: Paste, country: Template) -> Int? {
  code_end = try (text.find(:field(:postal_code))?.end else unknown_code_end(text, country))
  if text.find(:field(:town)) is some(town) { return max(code_end, town.end) }

  // With a long name after it, the town may not have been recognized.
  code_end + Int(text.has(:postal_code) and text.is_open(code_end))
}

// A code that no template has, as in "1100-053 Lisboa", is a long number after the house's.
fn unknown_code_end(text: Paste, country: Template) -> Int? {
  house =
    try text.words.find_where(word => word.has_digit() and word.place is :open | :field(:street))
  offset = try text.words[house + 1..].find_where(word => {
    word.place is :open | :field(:street) and word.text.bytes.count(byte => byte.is_digit()) >= 3
  })

  code = house + 1 + offset
  var end = code + 1
  while not text.starts_part(end) and text.words[end].place != :field(:phone) { end += 1 }

  // The DR of "DR Congo" is no street word.
  is_other_number = text.words[..name_before(text, end, country)?.start else end].any(word => {
    word.part_number == text.words[code].part_number
      and (word.is_chatter() or country.is_street_word(word.key))
  })

  if is_other_number { none } else { code + 1 }
}

// Returns the longest name, unless it's the country's own, or only the end of "New Mexico".
fn name_before(text: Paste, end: Int, country: Template) -> Span? {
  var found: Span? = none
  for start in reverse end - max_name_words..end {
    key = text.key_of(Span(start, end))
    may_start = not text.key(start).is_empty() or text.words[start].text is "(" | "["
    if world.is_name(key) {
      if may_start { found = Span(start, end) }
    } else if country.regions.has(key) {
      return none
    }

    if text.starts_part(start) { break }
  }

  if world.is_named_in([text.written(try found)], country) { none } else { found }
}

fn may_leave_field(text: Paste, name: Span, country: Template) -> Bool {
  :field(field) = text.words[name.start].place else return false
  start = text.find(:field(field))?.start else panic("the field has no words")
  if name.start == start {
    has_caption = text.words.get(start - 1)?.text.ends_with(":") == true
    return field is :person | :company | :town and not has_caption
  }

  match field {
    :postal_code => true
    :street => not text.has(:postal_code)
    :town | :region => {
      is_prefixed = name.start == start + 1 and place_prefixes.has(text.key(start))
      has_known_region =
        text.find(:field(:region)) is some(region) and country.regions.has(text.key_of(region))
      text.words[name.start].text[0] is '(' | '[' or not (is_prefixed or has_known_region)
    }
    else => false
  }
}

// The name may be all of the town. "Milano 20121 Italy" has another town, but "98000 Monaco"
// doesn't.
fn set_apart(edit text: Paste, name: Span, country: Template) {
  var changed = text
  changed.put(name, :other_country)
  if text.has(:postal_code) and not changed.has(:town) {
    if changed.find(:field(:district)) is some(district) { changed.put(district, :open) }
    names.place_town(edit changed, country)
    town = changed.find(:field(:town)) else return
    if town.start > name.start { return }
  }

  text = changed
}
