// Guesses which country a paste is from, by placing its words for each.
import ./countries { is_built_in }
import ./lexicon { key_of }
import ./paste { Paste, unquoted }
import ./placing
import ./template { Template }

// Returns the country whose template makes the most sense of the text. That's `current`, unless
// another fits better and has its name or its kind of postal code there. Of others that fit equally
// well, one that comes with the program wins.
pub fn guess(pasted: Str, candidates: [Template], current: Template) -> Text {
  words = Paste(unquoted(pasted))
  ranked = candidates.sorted_by(country => not is_built_in(country.name))
  placings = ranked.map(country => placing.place_words(copy words, country))

  // The number of the address's last part, by whichever template finds the latest.
  last_part = List
      .filled_by(ranked.size, at => region_and_code_part(placings[at], ranked[at]) else 0)
      .max()
    else 0
  var best: Text = current.name
  var best_fit = fit(placing.place_words(words, current), current, last_part)
  for index, country in ranked {
    placed = placings[index]
    is_plausible = is_named(placed, last_part) or placed.has(:postal_code)
    if is_plausible and fit(placed, country, last_part) > best_fit {
      (best, best_fit) = (country.name, fit(placed, country, last_part))
    }
  }

  best
}

// Returns the number of the part in which something like "MI 49423" ends.
fn region_and_code_part(placed: Paste, country: Template) -> Int? {
  code = try placed.find(:field(:postal_code))
  region = try placed.find(:field(:region))
  if region.end != code.start or not country.regions.has(placed.key_of(region)) { return none }
  placed.words[code.end - 1].part_number
}

// Before the address's last part, as in "Holland / MI 49423", it's a town or a surname.
fn is_named(placed: Paste, last_part: Int) -> Bool {
  name = placed.find(:country) else return false
  has_caption = placed.words.get(name.start - 1)?.text.ends_with(":") == true
  follows_code = placed.find(:field(:postal_code)) is some(code) and code.end <= name.start
  has_caption or follows_code or placed.words[name.end - 1].part_number >= last_part
}

fn fit(placed: Paste, country: Template, last_part: Int) -> Int {
  entry = placing.trim_punctuation(placed.gather(country.name)).entry
  street = Paste(entry.street).words
  numbered = if country.is_number_first { street.first() } else { street.last() }
  has_code = country.is_postal_code(entry.postal_code)
  signs = [
    (8, is_named(placed, last_part)),
    (2, has_code),
    (2, has_code and entry.postal_code.bytes.any(byte => byte.is_letter())),
    (2, country.regions.has(key_of(entry.region))),
    (2, not country.phone_prefix.is_empty() and entry.phone.starts_with(country.phone_prefix)),
    (2, street.any(word => country.is_street_word(word.key))),
    (1, numbered?.starts_with_digit() == true),
    (1, entry.has(:town)),
  ]
  signs.sum(((points, is_there)) => if is_there { points } else { 0 })
}
