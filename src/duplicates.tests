import ./helpers { country, jane }

fn reason(saved: Contact, entry: Contact) -> Reason? {
  forward = find([saved], entry, country("US")).duplicates.first()?.reason
  expect find([entry], saved, country("US")).duplicates.first()?.reason == forward
  forward
}

fn named(name: Str, company: Str = "") -> Contact { Contact { ..jane(), name, company, phone: "" } }

test "a name may be misspelled, shortened or turned around" {
  name = each(
    "robert obrien",
    "Robret O'Brian",
    "O'Brien, Robert",
    "Mr. R. O’Brien",
    "Rob O'Brien",
    "Robert J. O'Brien",
    "Robert O Brien",
  )
  expect reason(named("Robert O'Brien"), named(name)) == :name_and_address
}

test "another person at the same address is another customer" {
  expect reason(named("Jane Doe"), named(each("John Doe", "Jane Smith", "K. Doe", "J. D."))) is none
  expect reason(named("Jane Doe", "Acme"), named("Bob Roe", "Acme")) is none
}

test "companies are compared when there aren't two names" {
  acme = named("", "Acme Brothers Limited")
  expect reason(acme, each(named("", "Acme Bros. Ltd"), named("Al", "ACME"))) == :name_and_fields
  expect reason(acme, each(named("Acme Brothers"), named("Al", "ACME Brothers, Limited")))
    == :name_and_address
}

test "the phone backs up a name or an address, however it's written" {
  phone = each("+1 (217) 555 0134", "555-0134", "217.555.0134 x12")
  expect reason(jane(), Contact { ..jane(), phone, name: "Jane Smith" }) == :address_and_phone
  expect reason(jane(), Contact { ..jane(), phone, street: "9 Oak Rd" }) == :name_and_phone
  expect reason(jane(), Contact { ..jane(), phone, name: "Al Roe", street: "9 Oak Rd" }) is none
  expect compare_phones(dialed("030 123456"), dialed("+49 30 123456")) == :same
}

test "a namesake somewhere else isn't a duplicate" {
  expect reason(jane(), Contact { ..jane(), street: "9 Oak Rd", phone: each("", "555-0199") })
    is none
  expect reason(jane(), Contact { country: "", name: "Jane Doe", phone: "555-0199" }) is none
  expect reason(jane(), Contact { country: "", name: "Jane Doe" }) == :name_only
}

test "another apartment isn't a duplicate even if all else is the same, but it's mentioned" {
  expect find([jane()], Contact { ..jane(), apartment: "Apt 5" }, country("US"))
    == Findings { neighbor: 0 }
  far = Contact { ..jane(), street: "9 Oak Rd", apartment: "Apt 5", phone: "" }
  expect find([jane()], far, country("US")) == Findings {}
}

test "a contact keeps its position after a gap" {
  found = find([none, jane(), none], jane(), country("US")).duplicates
  expect found.map(each_one => each_one.position) == [1]
}

test "the surest duplicate comes first" {
  saved: List<Contact?> = [Contact { ..jane(), apartment: "" }, named("Al Roe"), jane()]
  found = find(saved, jane(), country("US")).duplicates
  expect found.map(each_one => (each_one.position, each_one.reason))
    == [(2, :name_and_address), (0, :name_and_building)]
}

fn leaving(leftovers: [Text]) -> Contact { Contact { ..jane(), leftovers: copy leftovers } }

test "leftovers count if both sides have some with a digit, or each has one that the other lacks" {
  saved = leaving(["Space 14", "Order 7", "Thanks!"])
  same = each(leaving([]), leaving(["THANKS", "--"]), leaving(["Order 7", "Space 14", "Order 7"]))
  expect reason(saved, same) == :name_and_address
  other = each(
    leaving(["Space 14"]),
    leaving(["Space 15", "Order 7"]),
    leaving(["Space １５"]),
    leaving(["Hi"]),
  )
  expect reason(saved, other) == :name_and_fields
  expect reason(saved, Contact { ..other, name: "Al Roe" }) == :fields_and_phone
}

test "a contact that's entered twice is offered, even if its name is only a title" {
  entry = named(each("Herr", "The Dr", "?"))
  expect reason(entry, entry) == :name_and_address
}

test "a contact is found among any others" (others: List<Contact?>, place: u8) {
  var saved = copy others.first_items(5)
  position = place % (saved.size + 1)
  saved.insert(position, jane())
  entry = Contact { ..jane(), name: "Jane Deo", street: "12 Main St #4", apartment: "", phone: "" }
  found = find(saved, entry, country("US")).duplicates
  expect found.any(one => one.position == position and one.reason == :name_and_address)
}

fn at(street: Str, town: Str = "Springfield") -> Contact { Contact { ..jane(), street, town } }

test "it's the same address however it's capitalized, spaced, punctuated or abbreviated" {
  (first, second) = each(
    (at("1 Oak Wood Dr"), at("1 OAKWOOD DRIVE.")),
    (at("1 Saint John's Ave"), at("1 St Johns Avenue")),
    (at("1 N.E. 34th St"), at("1 Northeast 34 Street")),
    (at("P.O. Box 7"), at("PO Box 7")),
    (at("1 Peña Blvd", "Ft. Worth"), at("1 Pena Boulevard", "FORT WORTH")),
    (at("1 Elm St", "La Salle"), at("1 Elm St", each("LaSalle", ""))),
  )
  expect reason(first, second) == :name_and_address
}

test "with any other difference in the street or the town, it's only similar" {
  other = each(at("12 Main"), at("12 N Main St"), at("Main St 12"), at("12 Main St", "Leland"))
  expect reason(jane(), other) == :name_and_similar
  expect reason(jane(), Contact { ..other, apartment: "" }) == :name_and_similar_building
  expect reason(jane(), Contact { ..other, name: "Al Roe" }) == :similar_and_phone
}
