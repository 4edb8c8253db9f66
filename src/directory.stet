// The saved contacts as a list to search.
import ./contact { Contact, Field }
import ./lexicon { fold }

// The lists are frozen because the whole state is copied at each key.
pub type Directory {
  pub readonly contacts: Frozen<List<Contact?>>,
  // This leaves out the gaps of removed contacts.
  pub readonly count: Int,
  folded: Frozen<List<Text?>>,
  // The positions of the contacts that match the search, the newest first.
  pub readonly matches: Frozen<List<Int>> = Frozen.of([]),
}

pub fn Directory.new(contacts: [Contact?]) -> Directory {
  folded = contacts.map(
    place => place.map(contact => fold("{summary(contact)} {contact.leftovers.join(" ")}"))
  )
  count = contacts.count(place => place is not none)
  var directory = Directory { contacts: Frozen.of(copy contacts), count, folded: Frozen.of(folded) }
  directory.search("")
  directory
}

// A contact matches if it has every word of the query.
pub fn Directory.search(edit self, query: Str) {
  words = fold(query).words().map(word => Text(word))
  var matches = List<Int>()
  for position, place in reverse @folded.value {
    if place is some(text) and words.all(word => text.contains(word)) { matches.push(position) }
  }

  @matches = Frozen.of(matches)
}

// Takes one of the `matches`.
pub fn Directory.contact(self, position: Int) -> read Contact {
  @contacts.value[position] else panic("a removed contact was listed")
}

pub fn summary(contact: Contact) -> Text {
  filled = Field.all.filter(field => contact.has(field)).map(field => Text(contact.get(field)))
  (filled + [contact.country]).join(", ")
}
