// What the tests of several modules share.
import ./contact { Contact, Field }
import ./countries
import ./country_guess
import ./duplicates { Reason }
import ./label
import ./merge { Merge }
import ./sorter
import ./template { Template }

pub const built_in = countries.built_in()

pub fn country(name: Str) -> Template { built_in.named(name) else panic("no such country") }

pub fn jane() -> Contact {
  Contact {
    country: "United States",
    name: "Jane Doe",
    street: "12 Main Street",
    apartment: "Apt 4",
    town: "Springfield",
    region: "IL",
    postal_code: "62704",
    phone: "217-555-0134",
  }
}

// Sorts the text for the country that it seems to be in.
pub fn pasted(text: Str) -> Contact {
  sorter.sort(text, country(country_guess.guess(text, built_in.all, country("US")))).entry
}

pub fn label_of(contact: Contact) -> Text {
  label.lines(contact, country(contact.country), false).join("\n")
}

// The merge that saving `entry` would start with, if the book had only `saved`.
pub fn offer(saved: Contact, entry: Contact) -> Merge? {
  template = country(entry.country)
  Merge(try duplicates.find([saved], entry, template).duplicates.first(), entry, template)
}

pub fn reason(saved: Contact, entry: Contact) -> Reason? { offer(saved, entry)?.duplicate.reason }

pub fn pick(choices: [Str], drawn: u8) -> Str { choices[drawn % choices.size] }

// A template's words of one kind, as they're spelled in its file.
pub fn listed_words(source: Str, kind: Str) -> List<Str> {
  lists = source.lines().filter_map(line => line.strip_prefix("{kind} words ="))
  lists.flat_map(list => list.split_in(ascii_set(",/")).map(word => word.trim()))
}

// From one to six capitals.
pub data Letters { drawn: [u8; 6], size: u8 }

pub fn Letters.text(self) -> Text {
  @drawn[..@size % 6 + 1].map(drawn => "{Char('A' + drawn % 26)}").join("")
}

// Returns the fields that are filled, and then each leftover after a question mark.
pub fn sorted(text: Str, name: Str = "US") -> Text {
  entry = sorter.sort(text, country(name)).entry
  filled =
    Field.all.filter(field => entry.has(field)).map(field => "{field.key}={entry.get(field)}")
  (filled + entry.leftovers.map(leftover => "?{leftover}")).join("|")
}

// Returns the street, the apartment, the region and the postal code.
pub fn located(text: Str, name: Str = "US") -> Text {
  entry = sorter.sort(text, country(name)).entry
  [entry.street, entry.apartment, entry.region, entry.postal_code].join("|")
}
