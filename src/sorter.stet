// Sorts a pasted text into fields. The guessing is in the modules that this calls, and whatever
// they guess is checked here, so that a wrong guess can misplace text but never lose it.
import ./apartments
import ./captions
import ./contact { Contact, Field }
import ./names
import ./paste { Paste, Sorted, Span, is_separator }
import ./phones
import ./postal
import ./streets
import ./template { Template }

pub fn sort(pasted: Str, country: Template) -> Sorted {
  // Either every character is accounted for, or the whole text is a leftover.
  claim accounts_for(result, pasted) or result.entry.leftovers.has(pasted)

  sorted = place_words(Paste(pasted), country).gather(country.name)
  if accounts_for(sorted, pasted) { return sorted }
  Sorted { entry: Contact { country: country.name, leftovers: [pasted] } }
}

// Returns whether `sorted` has just the characters of `pasted`, apart from spaces and commas.
fn accounts_for(sorted: Sorted, pasted: Str) -> Bool {
  var kept = sorted.understood.join("") + sorted.entry.leftovers.join("")
  for field in Field.all { kept.add(sorted.entry.get(field)) }
  characters_of(kept) == characters_of(pasted)
}

fn characters_of(text: Str) -> List<Char> {
  text.char_list().filter(char => not is_separator(char)).sorted()
}

// The surest things are placed first, and each step only looks at the words that are still open.
fn place_words(take text: Paste, country: Template) -> Paste {
  captions.place(edit text, country)
  for edit word in text.words {
    if is_internet_address(word.text) { word.place = :leftover }
  }

  phones.place(edit text, country)
  for edit word in text.words {
    if word.place == :open and word.text is "-" | "–" | "—" | "/" | "//" { word.place = :marker }
  }

  postal.place_code(edit text, country)
  postal.place_country(edit text, country)
  for span in apartments.find(text, country) { text.put(span, :field(:apartment)) }
  streets.place(edit text, country)
  postal.place_region(edit text, country)
  names.place_town(edit text, country)
  names.place_recipient(edit text, country)
  text
}

fn is_internet_address(word: Str) -> Bool {
  word.has('@') or word.contains("://") or word.starts_with("www.")
}
