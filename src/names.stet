// Finds the town, the district, the person, the company and a region that isn't listed. No shape
// gives these away, so they're told apart by where the template puts them, next to what has already
// been found.
import unicode
import ./apartments
import ./contact { Field }
import ./lexicon { Lexicon }
import ./paste { Paste, Span }
import ./streets
import ./template { Template }
import ./world

const max_name_words = 6

pub const titles =
  Lexicon("Mr, Mrs, Ms, Miss, Mx, Dr, Prof, Herr, Herrn, Frau, Mme, Monsieur, Madame")

const suffixes = Lexicon("Jr, Sr, II, III, PhD, MD, Esq")

const company_words = Lexicon(
  "Inc, LLC, LLP, Ltd, Limited, PLC, Pty, Corp, Corporation, Co, Company, Group, "
    + "GmbH, AG, KG, SARL, SAS, BV, NV, Kft, Zrt"
)

type Side = before | after

// Takes what's between the town's comma and the postal code, as in "Portland, Ore. 97201".
pub fn place_unlisted_region(edit text: Paste, country: Template) {
  if not country.share_line(:town, :region) or not country.share_line(:town, :postal_code) {
    return
  }

  region = words_before_code(text, country) else return
  key = text.key_of(region)
  if world.is_name(key) or country.names.has(key) { return }
  if text.starts_line(region.start) or not text.words[region.start].gap.has(',') { return }

  var changed = text
  changed.put(region, :field(:region))

  // In "12 Main St Portland, Ore. 97201", the street has taken the town.
  if text.words[region.start - 1].place == :field(:street) {
    changed.put(text.find(:field(:street)) else panic("the street has no words"), :open)
    streets.place(edit changed, country)
  }

  if follows_town(changed, region) { text = changed }
}

fn words_before_code(text: Paste, country: Template) -> Span? {
  code = try text.find(:field(:postal_code))

  // The town or the region may come after the code, and these words are then something else.
  if text.runs().first_where(run => run.start == code.end) is some(after)
      and not text.starts_line(code.end) {
    if country.is_before(:postal_code, :town) or country.regions.has(text.key_of(after)) {
      return none
    }
  }

  listed = text.find(:field(:region)) else return run_beside(text, code, :before)

  // Only the end of "W. Va." is listed.
  first = listed.start - 1
  is_end = listed.end == code.start and text.is_open(first) and not text.starts_part(listed.start)
  is_side = text.key(first).size == 1 or country.directions.has(text.key(first))
  if is_end and is_side { Span(first, listed.end) } else { none }
}

// The comma may also follow an apartment's end or the recipient, as in "Apt 4 East, Salem 97301"
// and "Jane Doe, Salem 97301". Where it may, the region has to look like one.
fn follows_town(text: Paste, region: Span) -> Bool {
  if text.has(:town) { return text.words[region.start - 1].place == :field(:town) }
  runs = text.runs()
  town = runs.first_where(run => run.end == region.start) else return false
  if not is_name(text, town)
      or is_company(text, town)
      or apartments.is_door_mark(text.key_of(town)) {
    return false
  }

  is_apart = text.starts_part(town.start) or text.words[town.start - 1].place == :marker
  is_below = text.words[..town.start].any(word => word.place is :field(:street | :person))
    or runs.any(run => run.end <= town.start and is_name(text, run))
  (is_apart and is_below) or is_abbreviation(text, region)
}

fn is_abbreviation(text: Paste, span: Span) -> Bool {
  text.key_of(span).size <= 2 or text.words[span.end - 1].text.ends_with(".")
}

pub fn place_town(edit text: Paste, country: Template) {
  if text.has(:town) { return }
  if (town_beside_code(text, country) else town_by_layout(text, country)) is some(town) {
    text.put(town, :field(:town))
  } else {
    // In "New York 10001", what looked like the region is the town.
    region = text.find(:field(:region)) else return
    if text.key_of(region).size > 3 and text.has(:street) { text.put(region, :field(:town)) }
  }
}

pub fn place_district(edit text: Paste, country: Template) {
  town = text.find(:field(:town)) else return
  street = text.find(:field(:street)) else return
  district = run_beside(text, town, :before) else return
  if country.prints(:district) and district.start >= street.end and is_name(text, district) {
    text.put(district, :field(:district))
  }
}

// Words in the same part as the postal code are the town, whatever they look like.
fn town_beside_code(text: Paste, country: Template) -> Span? {
  code = try text.find(:field(:postal_code))
  side: Side = if country.is_before(:town, :postal_code) { :before } else { :after }
  for tried in [side, opposite(side)] {
    run = run_beside(text, code, tried) else continue
    is_same_part = text.words[run.start].part_number == text.words[code.start].part_number
    if is_same_part and (tried == side or not text.has(:region)) { return run }
  }

  none
}

// Tries the fields on the town's line of the label, then those after it, then those before it.
fn town_by_layout(text: Paste, country: Template) -> Span? {
  anchors: List<Field> = [:region, :postal_code, :street]
  ranked = anchors.filter(field => country.prints(field)).sorted_by(field => {
    (
      not country.share_line(:town, field),
      country.is_before(field, :town),
      country.order().find(field) else 0,
    )
  })

  for field in ranked {
    anchor = text.find(:field(field)) else continue
    side: Side = if country.is_before(:town, field) { :before } else { :after }
    if run_beside(text, anchor, side) is some(run) and is_name(text, run) { return run }
  }

  none
}

fn opposite(side: Side) -> Side {
  if side == :before { :after } else { :before }
}

// Returns the open words next to `span`, looking past an apartment or a marker.
fn run_beside(text: Paste, span: Span, side: Side) -> Span? {
  var at = if side == :before { span.start - 1 } else { span.end }
  while text.words.get(at)?.place is some(:marker | :aside | :field(:apartment)) {
    at += if side == :before { -1 } else { 1 }
  }

  text.runs().first_where(run => run.start <= at < run.end)
}

pub fn place_recipient(edit text: Paste, country: Template) {
  candidates = joined_runs(text).filter(run => is_name(text, run))
  start = text.words.find_where(word => word.place is :field(:street | :town | :postal_code))
    else text.words.size
  above = candidates.filter(run => run.end <= start)
  below = candidates.filter(run => run.end > start)
  is_above = country.is_before(:person, :street)
  var near = copy if is_above { above.last_items(3) } else { below.first_items(3) }

  // Otherwise the name may be a signature.
  if near.is_empty() and not text.has(:person) {
    near.extend(if is_above { below.last_items(1) } else { above.last_items(1) })
  }

  if not text.has(:company) and near.find_where(run => is_company(text, run)) is some(index) {
    text.put(near.remove(index), :field(:company))
  }

  if not text.has(:person)
      and near.find_where(run => titles.has(text.key(run.start))) is some(index) {
    text.put(near.remove(index), :field(:person))
  }

  var open = country.order().filter(field => field is :person | :company and not text.has(field))
  if open.size == 2 and near.size == 1 { open = [:person] }
  for index, run in near.last_items(if open.size == 2 { 2 } else { 3 }).first_items(open.size) {
    text.put(run, :field(open[index]))
  }
}

// Keeps together "Acme, Inc.", "Doe, Jane", and a title and the name on the line below it.
fn joined_runs(text: Paste) -> List<Span> {
  var joined = List<Span>()
  for run in text.runs() {
    if joined.last() is some(last) and last.end == run.start and belong_together(text, last, run) {
      joined[joined.size - 1].end = run.end
    } else {
      joined.push(run)
    }
  }

  joined
}

fn belong_together(text: Paste, first: Span, second: Span) -> Bool {
  if first.size() == 1 and titles.has(text.key(first.start)) { return true }
  if text.starts_line(second.start) or second.size() > 1 { return false }
  key = text.key(second.start)
  is_whole_line =
    first.size() == 1 and text.starts_line(first.start) and text.starts_line(second.end)
  suffixes.has(key) or company_words.has(key) or is_whole_line
}

fn is_company(text: Paste, run: Span) -> Bool {
  text.at(run).any(word => company_words.has(word.key))
}

// Tells a name from a remark by its length, its words and its capitals.
fn is_name(text: Paste, run: Span) -> Bool {
  words = text.at(run)
  if words.size > max_name_words or text.key_of(run).is_empty() { return false }
  if words.any(word => word.text.bytes.last() is some('!' | '?' | ':')) { return false }
  if is_company(text, run) { return true }
  if words[0].is_chatter() { return false }
  if words.any(word => word.has_digit() or (word.is_chatter() and word.key.size > 2)) {
    return false
  }

  // Short words such as "van" and "of" are in lower case either way.
  is_capitalized = words.all(word => word.key.size <= 3 or word.text != unicode.lower(word.text))
  is_capitalized or (words.size <= 3 and words.all(word => word.text == unicode.lower(word.text)))
}
