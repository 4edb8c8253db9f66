import ./helpers { built_in, country }

// Returns the fields that were filled, and then each leftover after a question mark.
fn summary(entry: Contact) -> Text {
  filled =
    Field.all.filter(field => entry.has(field)).map(field => "{field.key}={entry.get(field)}")
  (filled + entry.leftovers.map(leftover => "?{leftover}")).join("|")
}

fn sorted(pasted: Str, name: Str = "US") -> Text { summary(sort(pasted, country(name)).entry) }

test "captions say where their values go, in any order" {
  expect sorted(
    "ZIP code: 62704\nCity:Springfield  State: IL\nApt: 4\nName: Doe, Jane\nTel:555-0134"
  ) == "name=Doe, Jane|apartment=4|town=Springfield|region=IL|postal code=62704|phone=555-0134"
  expect sorted("First name: Jane\nLast name: Doe\nStreet: Broadway\nCountry: USA")
    == "name=Jane Doe|street=Broadway"
}

test "a caption that's unknown or repeated is left over, with its value" {
  expect sorted(
    "Name: Jane\nName: John\nGate code: 4471\nMaiden name: Roe\nCountry: Peru\nFax: 555-0134"
  ) == "name=Jane|?Name: John|?Gate code: 4471|?Maiden name: Roe|?Country: Peru|?Fax: 555-0134"
}

test "mail and web addresses are left over" {
  expect sorted("jane@example.com\nTel: 555-0134 https://example.com/a?b")
    == "phone=555-0134|?jane@example.com|?https://example.com/a?b"
}

test "the check notices a character that's lost, changed or doubled" {
  kept = Sorted {
    entry: Contact { country: "", name: "Jane", leftovers: ["4"] },
    understood: ["To:"],
  }

  expect accounts_for(kept, "To: Jane,\n4")
  expect not accounts_for(kept, each("To: Jane 44", "To: Jane 5", "To: Jane", "To: Jane 4!"))
}

// Pieces of addresses, to be joined at random.
const fragments = [
  "Jane", "Doe", "Acme", "Inc.", "12", "4B", "Main", "St", "Apt", "#", "2nd", "Floor", "rear", "N",
  "Springfield", "IL", "FL", "New York", "62704", "3000", "SW1A 1AA", "1012 AB", "Hauptstraße",
  "rue", "USA", "Germany", "Tel:", "Name:", "Address:", "Note:", "Country:", "(217)", "555-0134",
  "+", "-", "x", "ext.", "PO Box", "é", "a@b", ",", ",", "\n", "\n", "\n",
]

fn expect_nothing_lost(pasted: Str) {
  for listed in built_in.all {
    expect accounts_for(place_words(Paste(pasted), listed).gather(listed.name), pasted)
  }
}

test "no jumble of address pieces loses a character" (choices: List<u8>) {
  expect_nothing_lost(choices.map(choice => fragments[choice % fragments.size]).join(" "))
}

test "no text at all loses a character" (pasted: Text) { expect_nothing_lost(pasted) }
