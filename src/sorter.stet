// Sorts a pasted text into fields. The guessing is left to placing.stet, and whatever that guesses
// is checked here, so that a wrong guess can misplace text but never lose it.
import ./captions
import ./contact { Contact, Field }
import ./lexicon { key_of }
import ./paste { Sorted, is_separator }
import ./phones
import ./placing
import ./template { Template }

pub fn sort(pasted: Str, country: Template) -> Sorted {
  // Either every character is accounted for, or the whole text is a leftover.
  claim accounts_for(result, pasted) or result.entry.leftovers.has(pasted)

  // Nothing is left out of the form but captions, punctuation and the name of its own country.
  claim every phrase in result.understood { may_be_dropped(phrase, country) }

  sorted = placing.guess(pasted, country)
  if accounts_for(sorted, pasted) and drops_only_captions(sorted, country) { return sorted }
  Sorted { entry: Contact { country: country.name, leftovers: [pasted] } }
}

// Returns whether `sorted` has just the characters of `pasted`, apart from spaces and commas.
fn accounts_for(sorted: Sorted, pasted: Str) -> Bool {
  var kept = sorted.understood.join("") + sorted.entry.leftovers.join("")
  for field in Field.all { kept.add(sorted.entry.get(field)) }
  characters_of(kept) == characters_of(pasted)
}

fn drops_only_captions(sorted: Sorted, country: Template) -> Bool {
  sorted.understood.all(phrase => may_be_dropped(phrase, country))
}

// This goes by the phrase alone, whatever the guess took it for.
fn may_be_dropped(phrase: Str, country: Template) -> Bool {
  key = key_of(phrase)
  key.is_empty()
    or country.names.has(key)
    or phones.is_caption(phrase)
    or captions.is_known(phrase, country)
}

fn characters_of(text: Str) -> List<Char> {
  text.char_list().filter(char => not is_separator(char)).sorted()
}
