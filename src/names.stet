// Finds the town, the district, the person and the company. No shape gives these away, so they're
// told apart by where the template puts them, next to what has already been found.
import unicode
import ./contact { Field }
import ./lexicon { Lexicon }
import ./paste { Paste, Side, Span }
import ./template { Template }

const max_name_words = 6

pub const titles =
  Lexicon("Mr, Mrs, Ms, Miss, Mx, Dr, Prof, Herr, Herrn, Frau, Mme, Monsieur, Madame")

const suffixes = Lexicon("Jr, Sr, II, III, PhD, MD, Esq")

const company_words = Lexicon(
  "Inc, LLC, LLP, Ltd, Limited, PLC, Pty, Corp, Corporation, Co, Company, Group, "
    + "GmbH, AG, KG, SARL, SAS, BV, NV, Kft, Zrt"
)

pub fn place_town(edit text: Paste, country: Template) {
  if text.has(:town) { return }
  if (town_beside_code(text, country) else town_by_layout(text, country)) is some(town) {
    text.put(town, :field(:town))
  } else {
    // In "New York 10001", what looked like the region is the town.
    region = text.find(:field(:region)) else return
    if text.key_of(region).size > 3 and text.has(:street) { text.put(region, :field(:town)) }
  }
}

pub fn place_district(edit text: Paste, country: Template) {
  town = text.find(:field(:town)) else return
  street = text.find(:field(:street)) else return
  district = text.run_beside(town, :before) else return
  if country.prints(:district) and district.start >= street.end and is_name(text, district) {
    text.put(district, :field(:district))
  }
}

// Words in the same part as the postal code are the town, whatever they look like.
fn town_beside_code(text: Paste, country: Template) -> Span? {
  code = try text.find(:field(:postal_code))
  side: Side = if country.is_before(:town, :postal_code) { :before } else { :after }
  for tried in [side, opposite(side)] {
    run = text.run_beside(code, tried) else continue
    is_same_part = text.words[run.start].part_number == text.words[code.start].part_number
    if is_same_part and (tried == side or not text.has(:region)) { return run }
  }

  none
}

// Tries the fields on the town's line of the label, then those after it, then those before it.
fn town_by_layout(text: Paste, country: Template) -> Span? {
  anchors: List<Field> = [:region, :postal_code, :street]
  ranked = anchors.filter(field => country.prints(field)).sorted_by(field => {
    (
      not country.share_line(:town, field),
      country.is_before(field, :town),
      country.order().find(field) else 0,
    )
  })

  for field in ranked {
    anchor = text.find(:field(field)) else continue
    side: Side = if country.is_before(:town, field) { :before } else { :after }
    if text.run_beside(anchor, side) is some(run) and is_name(text, run) { return run }
  }

  none
}

fn opposite(side: Side) -> Side {
  if side == :before { :after } else { :before }
}

pub fn place_recipient(edit text: Paste, country: Template) {
  candidates = joined_runs(text).filter(run => is_name(text, run))
  start = text.words.find_where(word => word.place is :field(:street | :town | :postal_code))
    else text.words.size
  above = candidates.filter(run => run.end <= start)
  below = candidates.filter(run => run.end > start)
  is_above = country.is_before(:person, :street)
  var near = copy if is_above { above.last_items(3) } else { below.first_items(3) }

  // Otherwise the name may be a signature.
  if near.is_empty() and not text.has(:person) {
    near.extend(if is_above { below.last_items(1) } else { above.last_items(1) })
  }

  if not text.has(:company) and near.find_where(run => is_company(text, run)) is some(index) {
    text.put(near.remove(index), :field(:company))
  }

  if not text.has(:person)
      and near.find_where(run => titles.has(text.key(run.start))) is some(index) {
    text.put(near.remove(index), :field(:person))
  }

  var open = country.order().filter(field => field is :person | :company and not text.has(field))
  if open.size == 2 and near.size == 1 { open = [:person] }
  for index, run in near.last_items(if open.size == 2 { 2 } else { 3 }).first_items(open.size) {
    text.put(run, :field(open[index]))
  }
}

// Keeps together "Acme, Inc.", "Doe, Jane", and a title and the name on the line below it.
fn joined_runs(text: Paste) -> List<Span> {
  var joined = List<Span>()
  for run in text.runs() {
    if joined.last() is some(last) and last.end == run.start and belong_together(text, last, run) {
      joined[joined.size - 1].end = run.end
    } else {
      joined.push(run)
    }
  }

  joined
}

fn belong_together(text: Paste, first: Span, second: Span) -> Bool {
  if first.size() == 1 and titles.has(text.key(first.start)) { return true }
  if text.starts_line(second.start) or second.size() > 1 { return false }
  key = text.key(second.start)
  is_whole_line =
    first.size() == 1 and text.starts_line(first.start) and text.starts_line(second.end)
  suffixes.has(key) or company_words.has(key) or is_whole_line
}

pub fn is_company(text: Paste, run: Span) -> Bool {
  text.at(run).any(word => company_words.has(word.key))
}

// Tells a name from a remark by its length, its words and its capitals.
pub fn is_name(text: Paste, run: Span) -> Bool {
  words = text.at(run)
  if words.size > max_name_words or text.key_of(run).is_empty() { return false }
  if words.any(word => word.text.bytes.last() is some('!' | '?' | ':')) { return false }
  if is_company(text, run) { return true }
  if words[0].is_chatter() { return false }
  if words.any(word => word.has_digit() or (word.is_chatter() and word.key.size > 2)) {
    return false
  }

  // Short words such as "van" and "of" are in lower case either way.
  is_capitalized = words.all(word => word.key.size <= 3 or word.text != unicode.lower(word.text))
  is_capitalized or (words.size <= 3 and words.all(word => word.text == unicode.lower(word.text)))
}
