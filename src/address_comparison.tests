import ./contact { Contact, Field }
import ./helpers { built_in, country, jane }
import ./sorter

fn relation(first: Contact, second: Contact, name: Str = "US") -> Relation {
  (a, b) = (Address(first, country(name)), Address(second, country(name)))
  result = compare(a, b, country(name))
  expect compare(b, a, country(name)) == result
  result
}

fn at(street: Str, apartment: Str = "") -> Contact { Contact { ..jane(), street, apartment } }

test "abbreviations and small misspellings don't matter" {
  street = each("12 N. Main St.", "12 north mian stret", "12 Main", "North Main Street 12")
  expect relation(at("12 North Main Street"), at(street)) == :may_be_same
  expect relation(at("1 Saint John's Ave"), at("1 St Johns Avenue")) == :may_be_same
  expect relation(at("1 Oak Wood Dr"), at("1 Oakwood Drive")) == :may_be_same
  expect relation(at("1 W 34th St"), at("1 West 34 Street")) == :may_be_same
  expect relation(at("P.O. Box 7"), at("PO Box 7")) == :may_be_same
}

test "a street's ending may be joined on, cut short or misspelled" {
  street = each("Müllerstr. 5", "Mueller Strasse 5", "Müllerstrase 5", "MÜLLER-STR 5")
  expect relation(at("Müllerstraße 5"), at(street), "Germany") == :may_be_same
  expect relation(at("Müllerstraße 5"), at("Müllerweg 5"), "Germany") == :different
}

test "another number, street or direction is another address" {
  street =
    each("13 NE Main St", "12A NE Main St", "12 NW Main St", "12 NE Main Ave", "12 NE Oak St")
  expect relation(at("12 Northeast Main St"), at(street)) == :different
}

test "the town may be misspelled or missing, but not somewhere else" {
  expect relation(jane(), Contact { ..jane(), town: "", postal_code: "62704-1234" }) == :may_be_same
  expect relation(jane(), Contact {
    ..jane(),
    town: "Sprngfield",
    region: "Illinois",
    postal_code: "62740",
  }) == :may_be_same

  expect relation(jane(), Contact { ..jane(), region: "MA", postal_code: "" }) == :different
  expect relation(jane(), Contact { ..jane(), town: "Chicago", postal_code: "60601" }) == :different
  expect relation(jane(), at("", "Apt 4")) == :one_has_no_street
}

test "one apartment may be written in many ways" {
  saved = at("12 Main St", "Apt 4B")
  expect relation(saved, at("12 Main St", each("#4b", "Apartment 4-B", "Unit 4 B", "4B")))
    == :may_be_same
  expect relation(saved, at("12 Main St, Apt. 4B", each("", "4B"))) == :may_be_same
  expect relation(at("4/12 Main St"), at("12 Main St", "Unit 4")) == :may_be_same
  expect relation(saved, at("Apt-4B 12 Main St")) == :may_be_same
  expect relation(saved, at("12 Main St")) == :one_has_apartment
}

test "apartments that are nearly the same are different" {
  (first, second) = each(
    ("4", "5"),
    ("4", "4B"),
    ("4B", "4D"),
    ("12", "21"),
    ("12", "1-2"),
    ("1204", "1240"),
    ("1", "01"),
    ("1", "-1"),
    ("4", "4½"),
    ("Apt 2", "Floor 2"),
    ("Apt 4 front", "Apt 4 rear"),
    ("II", "III"),
    ("Bldg 1 Apt 2", "Bldg 2 Apt 1"),
    ("Sixteen", "Sixteenth"),
  )
  expect relation(at("12 Main St", first), at("12 Main St", second)) == :other_apartment
}

test "a bare apartment after the street is compared exactly too" {
  other = each(at("12 Main St 4"), at("12 Main St 4S"), at("12 Main St 4 S"), at("4 Main St", "12"))
  expect relation(at("12 Main St 4N"), other) == :other_apartment
  expect relation(at("12 Main St 4"), at("4 Main St", "12")) == :other_apartment
  expect relation(at("12 Main St 4N"), at("12 Main St 4 n")) == :may_be_same
}

// Each is a place where a clerk might put an apartment's number.
fn placings(number: Str) -> List<Contact> {
  bare = at("12 Main St")
  [
    at("12 Main St", number),
    at("12 Main St Apt {number}"),
    at("12 Main St #{number}"),
    at("12 Main St {number}"),
    at("{number}/12 Main St"),
    Contact { ..bare, name: "Jane Doe Apt {number}" },
    Contact { ..bare, company: "Acme Suite {number}" },
    Contact { ..bare, district: "Apt {number}" },
    Contact { ..bare, town: "Springfield Apt {number}" },
    Contact { ..bare, region: "IL Apt {number}" },
    Contact { ..bare, postal_code: "62704 Apt {number}" },
    Contact { ..bare, leftovers: ["Unit {number}"] },
    Contact { ..bare, leftovers: ["Apt/Suite: {number}"] },
  ]
}

test "different numbers are different apartments wherever they're typed" (first: u8, second: u8) {
  if first == second { return }
  for one in placings("{first}") {
    for other in placings("{second}") { expect relation(one, other) == :other_apartment }
  }
}

test "different apartments that are pasted are never the same address" (first: u8, second: u8) {
  if first == second { return }
  for layout in [
    "Jane Doe\n12 Main St\nApt ?\nSpringfield IL 62704",
    "Jane Doe Apt ?\n12 Main St\nSpringfield IL 62704",
    "Jane Doe 12 Main St #? Springfield IL 62704",
    "Jane Doe, 12 Main St, ?, Springfield IL 62704",
    "Jane Doe, ?-12 Main St, Springfield IL 62704",
    "Jane Doe\n12 Main St\nSpringfield IL 62704\nApt: ?",
    "Jane Doe\n12 Main St\nSpringfield IL 62704\nApt:\n?",
  ] {
    one = sorter.sort(layout.replace("?", "{first}"), country("US")).entry
    other = sorter.sort(layout.replace("?", "{second}"), country("US")).entry
    expect (layout, relation(one, other)) == (layout, :other_apartment)
  }
}

test "any contact has its own address, or none" (contact: Contact) {
  for listed in built_in.all {
    expect relation(contact, contact, listed.name) is :may_be_same | :one_has_no_street
  }
}

test "a postal code or a road's number isn't an apartment" {
  romford = Contact { ..at("12 Main St"), postal_code: each("RM1 2AB", "RM1") }
  expect Address(romford, country("UK")).door() == []
  expect relation(at("Hwy-7 East"), at("Hwy 7 East")) == :may_be_same
  expect relation(at("Ring-5"), at("Ring 5"), "Germany") == :may_be_same
}

test "an apartment counts in place of the postal code too" {
  misplaced = Contact { ..at("12 Main St"), postal_code: "Apt 5" }
  expect relation(at("12 Main St", "4"), misplaced) == :other_apartment
}

test "the same numbers are different apartments if they're divided differently" {
  expect relation(at("4B12-5 Main St"), at("4B-12 Main St 5")) == :other_apartment
}

test "an apartment before the house number tells two addresses apart" (
  first: u16,
  second: u16,
  house: u16,
) {
  if first == second { return }
  between = each("-", "/", " - ", " / ", "–")
  letter = each("", "B")
  for listed in built_in.all {
    ours = at("{first}{letter}{between}{house} Oak St")
    expect Address(ours, listed).door().join("") == "{first}{letter.lower_ascii()}"
    expect relation(ours, at("{second}{letter}/{house} Oak St"), listed.name) == :other_apartment
    expect relation(ours, at("{house} Oak St", "{second}"), listed.name) == :other_apartment
  }
}

test "an apartment counts in any field, whatever words are around it" {
  (first, second) = each(("4", "5"), ("A", "B"), ("4B", "4C"))
  phrase = each("Suite ?", "Apt. ?", "#?", "# ?", "No ?", "Floor ?")
  for around in ["Acme %", "At Home Inc %", "Acme % (side door)", "% Acme"] {
    for field in Field.all.filter(field => field is not :street | :apartment | :phone) {
      var ours = at("12 Main St"), theirs = at("12 Main St")
      ours.set(field, around.replace("%", phrase).replace("?", first))
      theirs.set(field, around.replace("%", phrase).replace("?", second))
      expect (field, around, relation(ours, theirs)) == (field, around, :other_apartment)
    }
  }
}

test "a name that only has an apartment word in it gives no apartment" {
  company = each("Tea Room", "Tea Room Co", "The Lot of Us", "Dance Floor", "Say No to It")
  expect relation(jane(), Contact { ..jane(), company }) == :may_be_same
}

test "two houses in one street aren't two apartments" (first: u16, second: u16) {
  if first == second { return }
  street = each("Main St", "W 34th St", "5th Ave", "104 Ave NW")
  apartment = each("", "Apt 4", "4B", "2nd floor")
  expect relation(at("{first} {street}", apartment), at("{second} {street}", apartment))
    == :different
  expect relation(at("12 {street} {first}"), at("12 {street} {second}")) == :other_apartment
}

test "one apartment word with two different numbers or letters tells two addresses apart" {
  (first, second) = each(("4", "2"), ("A", "B"), ("4A", "4B"), ("4", "4B"), ("1-2", "1-3"))
  words = ["Lot", "Unit", "Apt", "Suite", "Room"]
  for one in words {
    for other in words.filter(word => word != one) {
      saved = at("12 Main St", "{one} {first} {other} {second}")
      spelled = one.replace("Apt", "APARTMENT").replace("Suite", "Ste.")
      for entry in [
        at("12 Main St", "{other} {first} {spelled} {second}"),
        at("12 Main St", "#{first}, {one} No. {second}"),
        at("12 Main St {other} {first} {one} {second}"),
        Contact { ..at("12 Main St", "Flat {first}"), leftovers: ["{one}: {second}"] },
      ] {
        expect (saved, entry, relation(saved, entry)) == (saved, entry, :other_apartment)
      }

      for same in [
        "{spelled} {first}, Flat {second}",
        "{one} {first} #{second}",
        "{one} {first}, {second}",
      ] {
        expect (saved, same, relation(saved, at("12 Main St", same))) == (saved, same, :may_be_same)
      }
    }
  }
}

test "a word's number may still be written in many ways" {
  (first, second) = each(
    ("Apt 4B", "Apt 4, B"),
    ("Apt 4-5", "Apt. 4 - 5"),
    ("Apt 4, 2nd floor", "Apt 4 Second Floor"),
    ("Suite No. 200", "Suite #200"),
    ("Suite B #4", "Ste B-4"),
    ("Apt/Suite 4", "Suite 4"),
    ("Lot 4 Unit 4", "Unit 4 Lot 4"),
  )
  expect relation(at("12 Main St", first), at("12 Main St", second)) == :may_be_same
}
