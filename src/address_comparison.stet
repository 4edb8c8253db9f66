// Decides whether two addresses may be the same. Words may be abbreviated or misspelled, but
// numbers and apartments have to match exactly.
import ./addresses { Address }
import ./apartments
import ./spelling { are_close }
import ./template { Template }

// Addresses that may be the same are only called so on the screen if they `are_written_alike`, and
// are otherwise "similar".
pub type Relation =
  | may_be_same
  | one_has_apartment
  | other_apartment
  | different
  | one_has_no_street

fn apartments_differ(first: Address, second: Address) -> Bool {
  claim result
    == (first.apartment != [] and second.apartment != [] and first.apartment != second.apartment)

  not first.apartment.is_empty()
    and not second.apartment.is_empty()
    and first.apartment != second.apartment
}

// One apartment word stands in both, with different numbers or letters.
pub fn apartment_parts_clash(first: Address, second: Address) -> Bool {
  claim if first == second { not result }

  first.wording != second.wording and first.by_word.keys().any(word => {
    second.by_word.has(word) and first.by_word.get(word) != second.by_word.get(word)
  })
}

// Each gives an apartment, under its own word or before the house number, and they aren't the same.
// That leaves out "104-20 Queens Blvd" with and without "Apt 4", and "Unit 4-12" beside "4-12".
pub spec fn are_other_apartments(first: Address, second: Address) -> Bool {
  match (first.apartment != [], second.apartment != []) {
    (true, true) => first.apartment != second.apartment
    (true, false) => differs_from_double(first, second)
    (false, true) => differs_from_double(second, first)
    (false, false) => first.before_house != []
      and second.before_house != []
      and first.before_house != second.before_house
  }
}

spec fn differs_from_double(named: Address, double: Address) -> Bool {
  double.before_house != []
    and double.before_house != named.apartment
    and double.numbers != named.numbers
    and double.numbers != named.apartment + named.numbers
}

pub fn compare(first: Address, second: Address, country: Template) -> Relation {
  // Different apartments are never the same address, however well the rest matches.
  claim if are_other_apartments(first, second) { result == :other_apartment }
  claim if apartment_parts_clash(first, second) { result == :other_apartment }

  // Nor is an address with any other number, even one that wasn't taken for an apartment.
  claim if result == :may_be_same {
    first.apartment + first.numbers == second.apartment + second.numbers
  }

  // With the same apartment or none, it takes a number besides the house's to be another.
  claim if first.apartment == second.apartment
      and first.door() == second.door()
      and not apartment_parts_clash(first, second) {
    result != :other_apartment or (first.has_spare_number and second.has_spare_number)
  }

  // An address always matches itself.
  claim if first == second {
    result == if first.street == [] { :one_has_no_street } else { :may_be_same }
  }

  if apartments_differ(first, second) or apartment_parts_clash(first, second) {
    return :other_apartment
  }

  // A second number in the street may be an apartment.
  (first_marks, second_marks) = (first.apartment + first.numbers, second.apartment + second.numbers)
  doors_differ = first.door() != [] and second.door() != [] and first.door() != second.door()
  may_be_one = first.apartment != second.apartment
    and (first.numbers == second.numbers or first_marks == second_marks)
  if doors_differ and not may_be_one { return :other_apartment }

  if first.street.is_empty() or second.street.is_empty() { return :one_has_no_street }
  if not may_be_same_street(first, second, country) { return :different }
  if first.numbers == second.numbers {
    return if first.apartment == second.apartment { :may_be_same } else { :one_has_apartment }
  }

  if first_marks == second_marks and (first.before_house != [] or second.before_house != []) {
    return :may_be_same
  }

  if is_house_of(first, second) or is_house_of(second, first) { return :one_has_apartment }
  may_be_doors = may_have_other_door(first, second) and may_have_other_door(second, first)
  if may_be_doors { :other_apartment } else { :different }
}

fn may_have_other_door(ours: Address, theirs: Address) -> Bool {
  ours.has_spare_number or (ours.apartment != [] and ours.apartment != theirs.apartment)
}

// As "12 Main St" is of "4-12 Main St".
fn is_house_of(house: Address, inside: Address) -> Bool {
  house.door() == []
    and inside.apartment == []
    and inside.numbers == inside.before_house + house.numbers
}

// The streets differ in nothing but capitals, accents, punctuation, spacing and abbreviations, and
// so do the towns if both have one. What looks like a misspelling may be an apartment, as in
// "12 Main St PHA".
pub fn are_written_alike(first: Address, second: Address, country: Template) -> Bool {
  (is_respelling(first.whole_street, second.whole_street, country)
      or is_respelling(first.without_door(), second.without_door(), country))
    and (first.town.is_empty()
      or second.town.is_empty()
      or is_respelling(first.town, second.town, country))
    and not have_other_unlisted_regions(first, second, country)
}

// These may be apartments too, as in "Salem, Upstairs 97301".
fn have_other_unlisted_regions(first: Address, second: Address, country: Template) -> Bool {
  first.region != second.region
    and country.share_line(:town, :region)
    and [first.region, second.region].all(
      region => region != "" and not country.regions.has(region)
    )
}

fn is_respelling(first: [Text], second: [Text], country: Template) -> Bool {
  // Only a word that the template lists can be written with other letters.
  claim if result and first.join("") != second.join("") {
    first.any(word => spellings(word, country) != [])
      or second.any(word => spellings(word, country) != [])
  }

  first.join("") == second.join("")
    or in_full(first, country).join("") == in_full(second, country).join("")
    or (first.size == second.size and every at, word in first {
      word == second[at] or spellings(word, country).has(second[at])
    })
}

fn in_full(words: [Text], country: Template) -> List<Text> {
  words.map(word => spellings(word, country).first() else word)
}

pub fn may_be_same_street(first: Address, second: Address, country: Template) -> Bool {
  phrases_match(first.street, second.street, country) and may_be_same_town(first, second, country)
}

// Returns true if there's too little to tell.
pub fn may_be_same_town(first: Address, second: Address, country: Template) -> Bool {
  // In "12 Main St Space 14 Salem OR", an apartment that isn't recognized ends up in the town.
  (ours, theirs) = (marks_in(first.town), marks_in(second.town))
  if ours != [] and theirs != [] and ours != theirs { return false }

  // One postal code settles it. Failing that, nothing that both give may disagree.
  (a, b) = (first.postal_code, second.postal_code)
  has_codes = not a.is_empty() and not b.is_empty()
  if has_codes and (a.starts_with(b) or b.starts_with(a)) { return true }
  has_regions = not first.region.is_empty() and not second.region.is_empty()
  if has_regions and not are_close(first.region, second.region) { return false }
  if first.town.is_empty() or second.town.is_empty() { return not has_codes }
  phrases_match(first.town, second.town, country) and (not has_codes or spelling.is_within(a, b, 2))
}

// Returns a town's numbers, and a letter that it starts with, as in "12 Main St B Salem OR".
fn marks_in(town: [Text]) -> List<Text> {
  town.first_items(1).filter(word => apartments.is_door_mark(word))
    + town.filter(word => word.to_int() is not none)
}

fn phrases_match(first: [Text], second: [Text], country: Template) -> Bool {
  claim if first == second { result }

  if first == second { return true }
  (short, long) = if first.size <= second.size { (first, second) } else { (second, first) }

  // The longer one may have a "Street" or a "North" that the other left out.
  var matched = 0, is_aligned = true
  for word in long {
    if matched < short.size and words_match(short[matched], word, country) {
      matched += 1
    } else if not country.is_street_word(word) and not country.directions.has(word) {
      is_aligned = false
    }
  }

  if is_aligned and matched == short.size { return true }
  if short.size == long.size { return false }

  // Or it may be spaced differently, as "Oak Wood" is. A lone letter is never a slip.
  words = in_full(short + long, country)
  slips = if words.all(word => word.size > 2) { 1 } else { 0 }
  spelling.is_within(words[..short.size].join(""), words[short.size..].join(""), slips)
}

fn words_match(first: Str, second: Str, country: Template) -> Bool {
  (a, b) = (spellings(first, country), spellings(second, country))

  // Northeast isn't a misspelling of Northwest.
  if not a.is_empty() and not b.is_empty() { return a.has(second) }
  are_close(first, second)
    or a.any(word => word.size > 3 and are_close(word, second))
    or b.any(word => word.size > 3 and are_close(first, word))
}

fn spellings(word: Str, country: Template) -> List<Text> {
  country.street_words.spellings_of(word)
    + country.street_endings.spellings_of(word)
    + country.directions.spellings_of(word)
    + country.abbreviations.spellings_of(word)
}
