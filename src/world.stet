// The world's countries by their usual English names, whether or not they have a template.
import ./contact { Contact }
import ./lexicon { key_of }
import ./template { Template }

// Commas and lines separate the countries, and slashes the names of one.
const listing: [u8] = embed "world.txt"

// A name as it's written, and the keys of all of that country's names.
data Name { written: Text, keys: List<Text> }

const names = names_by_key()

fn names_by_key() -> Map<Text, Name> {
  var found = Map<Text, Name>()
  for country in listing.utf8_lossy().trim().split_in(ascii_set(",\n")) {
    spellings = country.split('/').map(name => name.trim())
    keys = spellings.flat_map(written => keys_of(written))
    for written in spellings {
      for key in keys_of(written) { found[key] = Name { written, keys } }
    }
  }

  found
}

// These allow for "The Gambia" and "St. Kitts & Nevis".
fn keys_of(name: Str) -> List<Text> {
  [Text(name), name.replace("Saint ", "St ")]
    .flat_map(text => [text, text.replace(" and ", " & ")])
    .flat_map(text => [key_of(text), key_of("The {text}")])
}

fn name_in(leftover: Str) -> read Name? {
  (caption, value) = leftover.cut(':')
  is_captioned = key_of(caption) is "country" | "countryregion"
  names.get(key_of(if is_captioned { value else "" } else { leftover }))
}

pub fn is_name(key: Str) -> Bool { names.has(key) }

fn Name.is_of(self, country: Template) -> Bool { @keys.any(key => country.names.has(key)) }

// Returns the first country, other than this one, that a leftover is nothing but the name of.
pub fn other_country(contact: Contact, country: Template) -> Text? {
  claim (result is none) == every leftover in contact.leftovers {
    if name_in(leftover) is some(name) { name.is_of(country) }
  }

  for leftover in contact.leftovers {
    if name_in(leftover) is some(name) and not name.is_of(country) { return name.written }
  }

  none
}

pub fn is_named_in(leftovers: [Text], country: Template) -> Bool {
  leftovers.any(leftover => name_in(leftover)?.is_of(country) == true)
}
