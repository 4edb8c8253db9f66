// The saved contacts as a list to search.
import ./contact { Contact, Field }
import ./lexicon { fold }

// The lists are frozen because the whole state is copied at each key.
pub type Directory {
  pub readonly contacts: Frozen<List<Contact>>,
  folded: Frozen<List<Text>>,
  // The positions of the contacts that match the search, the newest first.
  pub readonly matches: Frozen<List<Int>> = Frozen.of([]),
}

pub fn Directory.new(contacts: [Contact]) -> Directory {
  folded = contacts.map(contact => fold("{summary(contact)} {contact.leftovers.join(" ")}"))
  var directory = Directory { contacts: Frozen.of(copy contacts), folded: Frozen.of(folded) }
  directory.search("")
  directory
}

// A contact matches if it has every word of the query.
pub fn Directory.search(edit self, query: Str) {
  words = fold(query).words().map(word => Text(word))
  var matches = List<Int>()
  for position, text in reverse @folded.value {
    if words.all(word => text.contains(word)) { matches.push(position) }
  }

  @matches = Frozen.of(matches)
}

pub fn summary(contact: Contact) -> Text {
  filled = Field.all.filter(field => contact.has(field)).map(field => Text(contact.get(field)))
  (filled + [contact.country]).join(", ")
}
