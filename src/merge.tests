import ./helpers { country, jane }

fn proposed(saved: Contact, entry: Contact) -> Merge {
  found = duplicates.find([saved], entry, country("US")).duplicates
  Merge(found[0], entry, country("US"))
}

test "at first it keeps what's saved, and fills in the blanks" {
  saved = Contact { ..jane(), phone: "", leftovers: ["a", "b"] }
  entry = Contact { ..jane(), name: "Jane Do", region: "", leftovers: ["b", "c"] }
  expect proposed(saved, entry).merged() == Contact { ..jane(), leftovers: ["a", "b", "c"] }
}

test "a customer who has moved gets the whole new address, and not the old apartment" {
  entry = Contact { ..jane(), country: "Canada", street: "9 Oak Rd", apartment: "", region: "" }
  expect proposed(jane(), entry).merged() == entry
}

test "an apartment that's written in the street is neither lost nor doubled" {
  inline = Contact { ..jane(), street: "12 Main St Apt 4", apartment: "" }
  expect proposed(inline, jane()).merged() == inline
  expect proposed(jane(), inline).merged() == jane()
  expect proposed(Contact { ..jane(), apartment: "" }, inline).merged() == inline
  expect proposed(Contact { ..jane(), apartment: "" }, jane()).merged() == jane()
}

test "each row can be chosen by itself" {
  var merge = proposed(Contact { ..jane(), phone: "" }, Contact { ..jane(), name: "J Doe" })
  merge.choose(:field(:person), true)
  merge.choose(:field(:phone), false)
  expect merge.merged() == Contact { ..jane(), name: "J Doe", phone: "" }
}
