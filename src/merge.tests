import ./helpers { country, jane }
import ./label

fn proposed(saved: Contact, entry: Contact) -> Merge {
  found = duplicates.find([saved], entry, country("US")).duplicates
  Merge(found[0], entry, country("US"))
}

test "at first it keeps what's saved, and fills in the blanks" {
  saved = Contact { ..jane(), phone: "", leftovers: ["a", "b"] }
  entry = Contact { ..jane(), name: "Jane Do", region: "", leftovers: ["b", "c"] }
  expect proposed(saved, entry).merged() == Contact { ..jane(), leftovers: ["a", "b", "c"] }
}

test "a customer who has moved gets the whole new address, and not the old apartment" {
  entry = Contact { ..jane(), country: "Canada", street: "9 Oak Rd", apartment: "", region: "" }
  expect proposed(jane(), entry).merged() == entry
}

test "an apartment that's written in the street is neither lost nor doubled" {
  inline = Contact { ..jane(), street: "12 Main St Apt 4", apartment: "" }
  expect proposed(inline, jane()).merged() == inline
  expect proposed(jane(), inline).merged() == jane()
  expect proposed(Contact { ..jane(), apartment: "" }, inline).merged() == inline
  expect proposed(Contact { ..jane(), apartment: "" }, jane()).merged() == jane()
}

test "each row can be chosen by itself" {
  var merge = proposed(Contact { ..jane(), phone: "" }, Contact { ..jane(), name: "J Doe" })
  merge.choose(:field(:person), true)
  merge.choose(:field(:phone), false)
  expect merge.merged() == Contact { ..jane(), name: "J Doe", phone: "" }
}

// An address without the fields that aren't `kept`. With no town or postal code to go by, a form
// stays on the country that it was on.
fn partly(whole: Contact, kept: [Bool], default_country: Str) -> Contact {
  var part = whole
  for field in Field.all {
    if field != :person and not kept[Int(field)] { part.set(field, "") }
  }

  if not part.has(:town) and not part.has(:postal_code) { part.country = default_country }
  part
}

fn abroad() -> Contact {
  Contact {
    ..jane(),
    country: "Canada",
    street: "9 Oak Rd",
    town: "Laval",
    region: "QC",
    postal_code: "H7N 1A1",
  }
}

fn offer(saved: Contact, entry: Contact) -> Contact? {
  template = country(entry.country)
  found = try duplicates.find([saved], entry, template).duplicates.first()
  Merge(found, entry, template).merged()
}

test "two parts of one address are put together, under its country" (
  first: [Bool; 9],
  second: [Bool; 9],
) {
  saved = partly(abroad(), first, "United States")
  entry = partly(abroad(), second, "United States")
  merged = offer(saved, entry) else panic("it wasn't offered")
  either = List.filled_by(first.size, at => first[at] or second[at])
  expect merged == partly(abroad(), either, "United States")
}

test "parts of two addresses are never put together" (first: [Bool; 9], second: [Bool; 9]) {
  (saved, entry) = (partly(jane(), first, "United States"), partly(abroad(), second, "Canada"))
  places: List<Field> = [:town, :region, :postal_code]
  if not places.any(field => saved.has(field) and entry.has(field)) { return }
  merged = offer(saved, entry) else return
  side = if entry.has(:street) { entry } else { saved }
  expect merged.country == side.country
  for field in Field.all.filter(field => field.is_address) {
    expect (field, merged.get(field)) == (field, side.get(field))
  }
}

// Jane, with her apartment in each place where it might be, and then without it.
fn placings(street: Str) -> List<Contact> {
  bare = Contact { ..jane(), company: "Acme", street, apartment: "" }
  [
    Contact { ..bare, apartment: "Apt 104" },
    Contact { ..bare, street: "{street} Apt 104" },
    Contact { ..bare, name: "Jane Doe Apt 104" },
    Contact { ..bare, company: "Acme Apt 104" },
    Contact { ..bare, town: "Springfield Apt 104" },
    Contact { ..bare, district: "Apt 104" },
    Contact { ..bare, leftovers: ["Address line 2: Apt 104"] },
    bare,
  ]
}

fn times_printed(contact: Contact) -> Int {
  label.lines(contact, country("US"), false).join("\n").count("Apt 104")
}

test "an apartment that's on either side's label is on the merged one, once" {
  street = each("12 Main St", "104-20 Queens Blvd")
  for saved in placings(street) {
    for entry in placings(street) {
      expect (saved, entry, times_printed(proposed(saved, entry).merged()))
        == (saved, entry, max(times_printed(saved), times_printed(entry)))
    }
  }
}
