import system { FakeDisk }
import ./contact { Field }
import ./customers { jane_in_full, jane_with_street, jane_with_third_line, sophie_with_street }
import ./driver { Clerk, clerk_after_both, clerk_after_jane, ctrl_s, saved }
import ./helpers { Letters, country, jane, offer, pasted, pick, reason }

with Fs, Disk, FileInfo, FileControl = FakeDisk.new()

fn reason_both_ways(saved: Contact, entry: Contact) -> Reason? {
  forward = find([saved], entry, country("US")).duplicates.first()?.reason
  expect find([entry], saved, country("US")).duplicates.first()?.reason == forward
  forward
}

fn named(name: Str, company: Str = "") -> Contact { Contact { ..jane(), name, company, phone: "" } }

fn leaving(leftovers: [Text]) -> Contact { Contact { ..jane(), leftovers: copy leftovers } }

fn at(street: Str, town: Str = "Springfield") -> Contact { Contact { ..jane(), street, town } }

// The screen says that the addresses, or their buildings, are the same or match.
fn is_called_same(saved: Contact, entry: Contact) -> Bool {
  said = (reason(saved, entry) else return false).text.lower_ascii()
  ["same address", "same building", "match"].any(words => said.contains(words))
    and not said.contains("not the same")
}

// A door's name goes in place of the question mark.
const door_layouts = [
  "12 Main St ?\nSalem OR 97301",
  "12 ? Main St\nSalem OR 97301",
  "? 12 Main St\nSalem OR 97301",
  "12 Main St-?\nSalem OR 97301",
  "12 Main St ? Salem OR 97301",
  "12 Main St Apt ? Salem OR 97301",
  "12 Main St\nSalem ? OR 97301",
  "12 Main St\nSalem, Q? 97301",  // With the Q, it can't be a state such as AK.
  "Hauptstraße 5\n10115 Berlin ?",
  "7 High St ? London N1 9GU",
]

test "a name may be misspelled, shortened or turned around" {
  name = each(
    "robert obrien",
    "Robret O'Brian",
    "O'Brien, Robert",
    "Mr. R. O’Brien",
    "Rob O'Brien",
    "Robert J. O'Brien",
    "Robert O Brien",
  )
  expect reason_both_ways(named("Robert O'Brien"), named(name)) == :name_and_address
}

test "another person at the same address is another customer" {
  expect reason_both_ways(
    named("Jane Doe"),
    named(each("John Doe", "Jane Smith", "K. Doe", "J. D.")),
  ) is none
  expect reason_both_ways(named("Jane Doe", "Acme"), named("Bob Roe", "Acme")) is none
}

test "companies are compared when there aren't two names" {
  acme = named("", "Acme Brothers Limited")
  expect reason_both_ways(acme, each(named("", "Acme Bros. Ltd"), named("Al", "ACME")))
    == :name_and_fields
  expect reason_both_ways(acme, each(named("Acme Brothers"), named("Al", "ACME Brothers, Limited")))
    == :name_and_address
}

test "the phone backs up a name or an address, however it's written" {
  phone = each("+1 (217) 555 0134", "555-0134", "217.555.0134 x12")
  expect reason_both_ways(jane(), Contact { ..jane(), phone, name: "Jane Smith" })
    == :address_and_phone
  expect reason_both_ways(jane(), Contact { ..jane(), phone, street: "9 Oak Rd" })
    == :name_and_phone
  expect reason_both_ways(jane(), Contact { ..jane(), phone, name: "Al Roe", street: "9 Oak Rd" })
    is none
  expect compare_phones(dialed("030 123456"), dialed("+49 30 123456")) == :same
}

test "a namesake somewhere else isn't a duplicate" {
  expect reason_both_ways(jane(), Contact {
    ..jane(),
    street: "9 Oak Rd",
    phone: each("", "555-0199"),
  }) is none

  expect reason_both_ways(jane(), Contact { country: "", name: "Jane Doe", phone: "555-0199" })
    is none
  expect reason_both_ways(jane(), Contact { country: "", name: "Jane Doe" }) == :name_only
}

test "another apartment isn't a duplicate even if all else is the same, but it's mentioned" {
  expect find([jane()], Contact { ..jane(), apartment: "Apt 5" }, country("US"))
    == Findings { neighbor: 0 }
  far = Contact { ..jane(), street: "9 Oak Rd", apartment: "Apt 5", phone: "" }
  expect find([jane()], far, country("US")) == Findings {}
}

test "a contact keeps its position after a gap" {
  found = find([none, jane(), none], jane(), country("US")).duplicates
  expect found.map(each_one => each_one.position) == [1]
}

test "the surest duplicate comes first" {
  saved: List<Contact?> = [Contact { ..jane(), apartment: "" }, named("Al Roe"), jane()]
  found = find(saved, jane(), country("US")).duplicates
  expect found.map(each_one => (each_one.position, each_one.reason))
    == [(2, :name_and_address), (0, :name_and_building)]
}

test "leftovers count if both sides have some with a digit, or each has one that the other lacks" {
  saved = leaving(["Space 14", "Order 7", "Thanks!"])
  same = each(leaving([]), leaving(["THANKS", "--"]), leaving(["Order 7", "Space 14", "Order 7"]))
  expect reason_both_ways(saved, same) == :name_and_address
  other = each(
    leaving(["Space 14"]),
    leaving(["Space 15", "Order 7"]),
    leaving(["Space １５"]),
    leaving(["Hi"]),
  )
  expect reason_both_ways(saved, other) == :name_and_fields
  expect reason_both_ways(saved, Contact { ..other, name: "Al Roe" }) == :fields_and_phone
}

test "a contact that's entered twice is offered, even if its name is only a title" {
  entry = named(each("Herr", "The Dr", "?"))
  expect reason_both_ways(entry, entry) == :name_and_address
}

test "a contact is found among any others" (others: List<Contact?>, place: u8) {
  var saved = copy others.first_items(5)
  position = place % (saved.size + 1)
  saved.insert(position, jane())
  entry = Contact { ..jane(), name: "Jane Deo", street: "12 Main St #4", apartment: "", phone: "" }
  found = find(saved, entry, country("US")).duplicates
  expect found.any(one => one.position == position and one.reason == :name_and_address)
}

test "it's the same address however it's capitalized, spaced, punctuated or abbreviated" {
  (first, second) = each(
    (at("1 Oak Wood Dr"), at("1 OAKWOOD DRIVE.")),
    (at("1 Saint John's Ave"), at("1 St Johns Avenue")),
    (at("1 N.E. 34th St"), at("1 Northeast 34 Street")),
    (at("P.O. Box 7"), at("PO Box 7")),
    (at("1 Peña Blvd", "Ft. Worth"), at("1 Pena Boulevard", "FORT WORTH")),
    (at("1 Elm St", "La Salle"), at("1 Elm St", each("LaSalle", ""))),
  )
  expect reason_both_ways(first, second) == :name_and_address
}

test "with any other difference in the street or the town, it's only similar" {
  other = each(at("12 Main"), at("12 N Main St"), at("Main St 12"), at("12 Main St", "Leland"))
  expect reason_both_ways(jane(), other) == :name_and_similar
  expect reason_both_ways(jane(), Contact { ..other, apartment: "" }) == :name_and_similar_building
  expect reason_both_ways(jane(), Contact { ..other, name: "Al Roe" }) == :similar_and_phone
}

test "another apartment is saved as another contact, and the clerk is told" {
  var clerk = clerk_after_jane(jane_in_full.replace("Apt 4", "Apt 5"))
  expect clerk.sees(["Contact 1 has a like name"])
  clerk.press(ctrl_s)
  expect saved() == [jane(), Contact { ..jane(), apartment: "Apt 5" }]
}

test "two suites aren't the same address when they're written after the company" {
  (first, second) = each(("Suite A", "Suite B"), ("#4", "#5"))
  var clerk = Clerk()
  for suite in [first, second] {
    clerk.save("Jane Doe\nAcme Inc {suite}\n12 Main St\nSalem OR 97301")
  }

  expect clerk.sees(["Saved as contact 2."])
}

test "Lot 4 Unit 2 isn't Unit 4 Lot 2, but it's Lot 4 Apt 2" {
  var clerk = Clerk()
  clerk.save(jane_with_third_line("Lot 4 Unit 2"))
  clerk.save(jane_with_third_line("Unit 4 Lot 2"))
  expect clerk.offered() == [] and clerk.sees(["Saved as contact 2.", "a different apartment"])
  clerk.save(jane_with_third_line("Lot 4 Apt 2"))
  expect clerk.offered() == [1] and clerk.sees(["Like name, same address."])
}

test "a slip in the house number isn't called a different apartment" {
  street = each("? Main St Apt 4", "? W 34th St")
  var clerk = Clerk()
  for house in ["12", "21"] {
    clerk.save("Jane Doe\n{street.replace("?", house)}\nSalem OR 97301\n503-555-0134")
  }

  expect clerk.sees(["Like name, same phone, but not the same address."])
}

test "capitals, punctuation and abbreviations leave it the same address" {
  shouted = "Jane Doe\n12 MAIN STREET.\nSALEM, Oregon 97301"
  expect clerk_after_both(jane_with_street("12 Main St"), shouted)
    .sees(["Like name, same address."])
}

test "a street or a town that's written with other letters is only a similar address" {
  (first, second) = each(
    (jane_with_street("12 Main St PHA"), jane_with_street("12 Main St PHB")),
    (jane_with_street("12 Maple St"), jane_with_street("12 Mapel St")),
    (
      "Jane Doe\n12 Main St Upstairs Salem OR 97301",
      "Jane Doe\n12 Main St Downstairs Salem OR 97301",
    ),
  )
  clerk = clerk_after_both(first, second)
  expect clerk.offered() == [1] and clerk.sees(["Like name, similar address."])
  expect not clerk.screen.contains("same address")
}

test "leftovers with different numbers are pointed out, and it isn't called the same address" {
  word = each("Space", "Appt")
  var clerk = Clerk()
  clerk.save(jane_with_third_line("{word} 14"))
  clerk.save(jane_with_third_line("{word} 15"))
  expect clerk.offered() == [1] and not clerk.screen.contains("same address")
  expect clerk.sees(["leftovers differ", "Saved as contact 1: {word} 14", "In the form: {word} 15"])
}

test "with the same leftovers it's the same address" {
  var clerk = Clerk()
  clerk.save(jane_with_third_line("Space 14"))
  clerk.save(jane_with_third_line("Space 14"))
  expect clerk.sees(["Like name, same address."]) and not clerk.screen.contains("differ")
}

test "the leftovers that differ are in sight among many others, and so is every field" {
  var clerk = Clerk()
  notes = List.filled_by(20, index => "Order {index} was late")
  for space in ["Space 14", "Space 15"] {
    clerk.app.form.entry = Contact {
      ..jane(),
      company: "Acme",
      district: "East",
      leftovers: notes + [Text(space)],
    }

    clerk.press(ctrl_s)
  }

  expect clerk.sees(["contact 1: Space 14", "form: Space 15", "Country", "Phone"])
}

test "a customer's second order is offered as a duplicate, whatever its tracking number" {
  var clerk = Clerk()
  for number in ["1Z111", "1Z222"] { clerk.save("{jane_in_full}\nTracking number: {number}") }
  expect clerk.offered() == [1] and clerk.sees(["The leftovers differ"])
}

test "words that may be different apartments are pointed out, though they have no digit" {
  (layout, first, second) = each(
    (jane_with_third_line("?"), "Upstairs", "Downstairs"),
    (jane_with_third_line("?"), "Space A", "Space B"),
    ("Jane Doe\n?\n12 High Street\nLondon\nN1 9GU", "Garden Flat", "Attic Flat"),
    (sophie_with_street("? - 1450 Oak St"), "UPH", "LPH"),
  )
  var clerk = Clerk()
  for place in [first, second] { clerk.save(layout.replace("?", place)) }
  expect clerk.offered() == [1] and not clerk.screen.contains("same address")
  expect clerk.sees(["may be different apartments", "contact 1: {first}", "In the form: {second}"])
}

test "with the same word for a door, or none on one side, it's the same address" {
  var clerk = Clerk()
  clerk.save(jane_with_third_line("Upstairs"))
  clerk.save(jane_with_third_line(each("UPSTAIRS.", "")))
  expect clerk.sees(["Like name, same address."]) and not clerk.screen.contains("differ")
}

test "the words that differ are in sight among many numbers, and so is every field" {
  var clerk = Clerk()
  for order, company in ["Garden Flat", "Attic Flat"] {
    leftovers = List.filled_by(20, index => "Order {order}{index}")
    clerk.app.form.entry = Contact { ..jane(), company, district: "East", leftovers }
    clerk.press(ctrl_s)
  }

  expect clerk.sees(["keeps one", "Garden Flat", "In the form:", "Attic Flat", "Country", "Phone"])
}

test "different numbers are never the same address, whatever word they follow" (
  word: u8,
  layout: u8,
  first: u8,
  second: u8,
) {
  if first == second { return }
  text = pick(
    [
      "12 Main St\n?\nSpringfield IL 62704",
      "?\n12 Main St\nSpringfield IL 62704",
      "12 Main St ?\nSpringfield IL 62704",
      "12 Main St, ?, Springfield IL 62704",
      "12 Main St ? Springfield IL 62704",
      "12 Main St\nSpringfield IL 62704\nOrder 77\n?",
    ],
    layout,
  ) + "\n217-555-0134"
  name = pick(["Space ", "Appt ", "Trailer ", "Slip no ", "Berth: ", "PMB ", "Spc"], word)
  saved = pasted("Name: Jane Doe\n" + text.replace("?", "{name}{first}"))
  entry = pasted("Name: {each("Jane Doe", "Al Roe")}\n" + text.replace("?", "{name}{second}"))
  expect reason(saved, entry) is not some(:name_and_address | :address_and_phone)
}

test "two unknown names for a door are never the same address, whatever they're taken for" {
  doors = ["Upstairs", "Downstairs", "Garden Flat", "Space A", "Space B", "Space 7", "at the back"]
  layouts_of_one_place = each(
    [
      "?\n12 Main St\nSalem OR 97301",
      "12 Main St\n?\nSalem OR 97301",
      "12 Main St, Salem OR 97301, ?",
    ],
    [
      "?\n7 High St\nLondon\nN1 9GU",
      "7 High St\n?\nLondon\nN1 9GU",
      "7 High St\nLondon\nN1 9GU\n?",
    ],
  )
  homes = doors.map(door => {
    layouts_of_one_place.map(
      layout => pasted("Name: Jane Doe\n{layout.replace("?", door)}\n555-0134")
    )
  })

  for index, ours in homes {
    for other, theirs in homes {
      for saved in ours {
        for entry in theirs {
          expected: Reason = if index == other { :name_and_address } else { :name_and_fields }
          expect (saved, entry, reason(saved, entry)) == (saved, entry, some(expected))
        }
      }
    }
  }
}

test "whatever two doors are called, they aren't said to be the same without a warning" (
  name: Letters,
  first: u8,
  second: u8,
) {
  // The names differ by one letter, and neither is short for a street or a direction.
  endings = ["J", "K", "Q", "X", "Z"]
  (ours, theirs) = (name.text() + pick(endings, first), name.text() + pick(endings, second))
  if ours == theirs { return }
  for layout in door_layouts {
    for other_name in ["Jane Doe", "Al Roe"] {
      saved = pasted("Name: Jane Doe\n{layout.replace("?", ours)}\nTel: 555-0134")
      entry = pasted("Name: {other_name}\n{layout.replace("?", theirs)}\nTel: 555-0134")
      is_warned = offer(saved, entry)?.duplicate.extras_differ == true
      expect (saved, entry, is_called_same(saved, entry) and not is_warned) == (saved, entry, false)
    }
  }
}

test "no letter of a street or a town can change and leave the address the same" (
  at: u8,
  letter: u8,
  has_apartment: Bool,
) {
  saved = Contact { ..helpers.jane(), street: "12 Maplewood Gardens", town: "Springfield" }
  for field in [Field.street, Field.town] {
    written = saved.get(field)
    cut = written.size - 1 - at % 7
    other = Char('a' + letter % 26)
    for changed in [
      "{written[..cut]}{other}{written[cut + 1..]}",
      "{written[..cut]}{other}{written[cut..]}",
      "{written[..cut]}{written[cut + 1..]}",
    ] {
      var entry = Contact { ..saved, apartment: if has_apartment { saved.apartment } else { "" } }
      entry.set(field, changed)
      expect reason(saved, entry) is not none
      expect (changed, is_called_same(saved, entry))
        == (changed, changed.lower_ascii() == written.lower_ascii())
    }
  }
}
