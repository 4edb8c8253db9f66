// Finds the region in a paste. One that the template lists is known by its name, and any other only
// by its place.
import ./apartments
import ./names { is_company, is_name }
import ./paste { Paste, Span }
import ./streets
import ./template { Template }
import ./world

// `street_end` is from `streets.earliest_end`.
pub fn listed_before_code(text: Paste, code: Span, street_end: Int?, country: Template) -> Span? {
  region = try text.listed_before(code.start, country.regions)

  // Ct is Connecticut in "12 Main St, Hartford Ct 06103", but not in "12 Oak Ct 62704".
  word = text.words[region.start]
  may_be_street = country.is_street_word(word.key) and not word.is_capitals()
  if may_be_street and not streets.is_given_before(text, region.start, street_end, country) {
    none
  } else {
    region
  }
}

// Finds a region that wasn't just before a postal code. It has to come after the street.
pub fn place_listed(edit text: Paste, country: Template) {
  if text.has(:region) { return }
  street = text.find(:field(:street)) else return
  for run in text.runs() {
    if run.start < street.end { continue }

    // It may be followed by a mistyped postal code.
    end = if text.words[run.end - 1].has_digit() { run.end - 1 } else { run.end }
    region = text.listed_before(end, country.regions) else continue

    // IN, ME and OR are words too.
    word = text.words[region.start]
    if word.key.size > 2 or word.is_capitals() or region == run {
      return text.put(region, :field(:region))
    }
  }
}

// Takes what's between the town's comma and the postal code, as in "Portland, Ore. 97201".
pub fn place_unlisted(edit text: Paste, country: Template) {
  if not country.share_line(:town, :region) or not country.share_line(:town, :postal_code) {
    return
  }

  region = words_before_code(text, country) else return
  key = text.key_of(region)
  if world.is_name(key) or country.names.has(key) { return }
  if text.starts_line(region.start) or not text.words[region.start].gap.has(',') { return }

  var changed = text
  changed.put(region, :field(:region))

  // In "12 Main St Portland, Ore. 97201", the street has taken the town.
  if text.words[region.start - 1].place == :field(:street) {
    changed.put(text.find(:field(:street)) else panic("the street has no words"), :open)
    streets.place(edit changed, country)
  }

  if follows_town(changed, region) { text = changed }
}

fn words_before_code(text: Paste, country: Template) -> Span? {
  code = try text.find(:field(:postal_code))

  // The town or the region may come after the code, and these words are then something else.
  if text.runs().first_where(run => run.start == code.end) is some(after)
      and not text.starts_line(code.end) {
    if country.is_before(:postal_code, :town) or country.regions.has(text.key_of(after)) {
      return none
    }
  }

  listed = text.find(:field(:region)) else return text.run_beside(code, :before)

  // Only the end of "W. Va." is listed.
  first = listed.start - 1
  is_end = listed.end == code.start and text.is_open(first) and not text.starts_part(listed.start)
  is_side = text.key(first).size == 1 or country.directions.has(text.key(first))
  if is_end and is_side { Span(first, listed.end) } else { none }
}

// The comma may also follow an apartment's end or the recipient, as in "Apt 4 East, Salem 97301"
// and "Jane Doe, Salem 97301". Where it may, the region has to look like one.
fn follows_town(text: Paste, region: Span) -> Bool {
  if text.has(:town) { return text.words[region.start - 1].place == :field(:town) }
  runs = text.runs()
  town = runs.first_where(run => run.end == region.start) else return false
  if not is_name(text, town)
      or is_company(text, town)
      or apartments.is_door_mark(text.key_of(town)) {
    return false
  }

  is_apart = text.starts_part(town.start) or text.words[town.start - 1].place == :marker
  is_below = text.words[..town.start].any(word => word.place is :field(:street | :person))
    or runs.any(run => run.end <= town.start and is_name(text, run))
  (is_apart and is_below) or is_abbreviation(text, region)
}

fn is_abbreviation(text: Paste, span: Span) -> Bool {
  text.key_of(span).size <= 2 or text.words[span.end - 1].text.ends_with(".")
}
