import ./helpers { built_in, country, sorted }

test "mail and web addresses are left over" {
  expect sorted("jane@example.com\nTel: 555-0134 https://example.com/a?b")
    == "phone=555-0134|?jane@example.com|?https://example.com/a?b"
}

test "the same address is understood however it's laid out" {
  pasted = each(
    "Jane Doe\n12 Main St Apt 4\nSpringfield, IL 62704\n217-555-0134",
    "  Jane Doe\r\n\r\n12 Main St\r\nApt 4\r\nSpringfield\r\nIL\r\n62704\r\nUSA\r\nTel. 217-555-0134\r\n",
    "Jane Doe, 12 Main St, Apt 4, Springfield, IL 62704, 217-555-0134",
    "Jane Doe 12 Main St Apt 4 Springfield IL 62704 USA 217-555-0134",
    "Jane Doe\t217-555-0134\tApt 4\t12 Main St\tSpringfield\tIL\t62704",
    "Ship to: Jane Doe - 12 Main St Apt 4 - Springfield IL 62704 - 217-555-0134",
    "Address: 12 Main St Apt 4, Springfield IL 62704\nPhone: 217-555-0134\nJane Doe",
  )
  expect sorted(pasted)
    == "name=Jane Doe|street=12 Main St|apartment=Apt 4|town=Springfield|region=IL|postal code=62704|phone=217-555-0134"
}

test "the message around an address is left over" {
  expect sorted(
    "Hi Bob,\nplease send it here\njane doe\n12 main st\nnew york 10001\nLeave at back door, thanks!\nOrder #123"
  )
    == "name=jane doe|street=12 main st|town=new york|postal code=10001|?Hi Bob|?please send it here|?Leave at back door, thanks!|?Order #123"
}

test "older and looser ways of writing are understood" {
  expect sorted("Jane Doe 555-1234") == "name=Jane Doe|phone=555-1234"
  expect sorted("RR 2 Box 152, Loami, Ill. 62661.")
    == "street=RR 2 Box 152|town=Loami|region=Ill.|postal code=62661"
  expect sorted("Montréal (Québec) H2X 1X5", "Canada")
    == "town=Montréal|region=Québec|postal code=H2X 1X5"
}

test "the check notices a character that's lost, changed or doubled" {
  kept = Sorted {
    entry: Contact { country: "", name: "Jane", leftovers: ["4"] },
    understood: ["To:"],
  }

  expect accounts_for(kept, "To: Jane,\n4")
  expect not accounts_for(kept, each("To: Jane 44", "To: Jane 5", "To: Jane", "To: Jane 4!"))
}

test "the check only lets captions, punctuation and the country's name be dropped" {
  dropped =
    each("Ship to:", "Apt / Suite #:", "- Tel.", "Phone number", "U.S.A.", "-", ">>", "()", "")
  expect may_be_dropped(dropped, country("US"))
  kept = each(
    "Jane",
    "4",
    "Room",
    "Name",
    "Doe Name:",
    "Apt 4:",
    "Gate code:",
    "Doe Tel",
    "Or:",
    "Canada",
  )
  expect not may_be_dropped(kept, country("US"))
}

// Pieces of captions, to be joined at random.
const caption_fragments = [
  "Tel", "Tel:", "M", "Mobile", "No", "No:", "number:", "Apt", "Apt:", "Suite:", "Room", "/", "or",
  "-", "#", ":", "Ship", "to:", "First", "Name:", "Address", "2:", "Country:", "USA", "Germany",
  "(optional):", "Doe", "4", "555-0134", "217-555-0134", "62704", ",", "\n",
  "Floor", "Floor:", "Ph:", "Apt/Suite:", "or:", "N/A", "Address line 1:", "Address line 2:",
  "State/Province:", "ZIP", "code:",
]

test "no jumble of captions drops anything else" (choices: List<u8>) {
  pieces = choices.map(choice => caption_fragments[choice % caption_fragments.size])
  expect_nothing_lost(pieces.join(" "))
}

// Pieces of addresses, to be joined at random.
const fragments = [
  "Jane", "Doe", "Acme", "Inc.", "12", "4B", "Main", "St", "Apt", "#", "2nd", "Floor", "rear", "N",
  "Springfield", "IL", "FL", "New York", "62704", "3000", "SW1A 1AA", "1012 AB", "Hauptstraße",
  "rue", "USA", "Germany", "Tel:", "Name:", "Address:", "Note:", "Country:", "(217)", "555-0134",
  "+", "-", "x", "ext.", "PO Box", "302-1450", "#3-96", "é", "a@b", ",", ",", "\n", "\n", "\n",
  "No.", "Upper", "at", "Apt.PHA", "Ct", "Ore.", "Address line 2:",
]

pub fn expect_nothing_lost(pasted: Str) {
  for listed in built_in.all {
    guessed = guess(pasted, listed)
    expect accounts_for(guessed, pasted)
    expect guessed.understood.filter(phrase => not may_be_dropped(phrase, listed)) == []
  }
}

test "no jumble of address pieces loses a character" (choices: List<u8>) {
  expect_nothing_lost(choices.map(choice => fragments[choice % fragments.size]).join(" "))
}

test "no text at all loses a character" (pasted: Text) { expect_nothing_lost(pasted) }

const samples = [
  ("United States", "Jane Doe\n12 Main St\nHolland, MI 49423"),
  ("United States", "Air Canada, 1 Elm St, Springfield 62704"),
  ("Canada", "Luc Roy\n10 King St W\nToronto ON M5H 1A1"),
  ("United Kingdom", "Ann Lee, 10 Downing Street, London SW1A 2AA"),
  ("United Kingdom", "Ann Lee\n1 High Street\nPerth\nScotland"),
  ("Australia", "Sam Hill\n4/12 George St\nSydney NSW 2000"),
  ("Germany", "Hans Müller\nHauptstraße 5\n10115 Berlin"),
  ("Germany", "Hans Müller\nUnter den Linden 5\n10117 Berlin\n+49 30 123456"),
  ("France", "Marie Dupont\n12 rue de la Paix\n75002 Paris"),
  ("Netherlands", "Jan de Vries\nKeizersgracht 12\n1015 CS Amsterdam"),
  ("Hungary", "Kis Anna\n1052 Budapest, Váci utca 12."),
]

test "the country is recognized, whichever one the form was on" {
  for (name, pasted) in samples {
    for current in built_in.all {
      expect (pasted, guess_country(pasted, built_in.all, current)) == (pasted, name)
    }

    entry = sort(pasted, country(name)).entry
    expect entry.has(:person) and entry.has(:street) and entry.has(:town)
    expect entry.leftovers.is_empty()
  }
}

test "with no sign of another country, the form stays on its own" {
  current = country(each("US", "Germany", "UK"))
  expect guess_country(each("", "Jane Doe, 12 High St, Oxford"), built_in.all, current)
    == current.name
}

test "quoting a text's lines changes nothing in how it's sorted" (choices: List<u8>, depth: u8) {
  marks = [">", "> ", ">> ", "> > ", " >\t", "\u{feff}>\u{a0}>", ""]
  plain = samples[depth % samples.size].1
    + choices.map(choice => " {fragments[choice % fragments.size]}").join("")
  var quoted = ""
  for index, line in plain.lines() { quoted.add("{marks[(index + depth) % marks.size]}{line}\n") }

  name = guess_country(plain, built_in.all, country("US"))
  expect guess_country(quoted, built_in.all, country("US")) == name
  expect sorted(quoted, name) == sorted(plain, name)
}

test "a > inside a line is kept" {
  expect sorted("> weight > 5") == sorted("weight > 5") and sorted("weight > 5").has('>')
}

test "a street word may come well after the last number" {
  expect_nothing_lost("Jane 2nd Jane Hauptstraße Name:")
}

test "a caption with an @ in it isn't dropped in part" { expect_nothing_lost("no nr @:") }

test "a country may be named twice on a line" {
  expect_nothing_lost(each("Country: USA Country: USA", "Country: USA, USA"))
}

test "no country's name outweighs a region and a postal code that come after it" {
  (name, ending) =
    each(("United States", "SD?57059"), ("Canada", "ON?M5H 1A1"), ("Australia", "NSW?2000"))
  between = each("\n", "\t")
  for town in ["Holland", "Wales", "England", "Scotland", "France", "Germany", "Hungary"] {
    for layout in ["Al Roe?12 Main St?{town}?", "Al?{town}?555-0134?12 Main St?Salem?"] {
      pasted = (layout + ending).replace("?", between)
      for current in built_in.all {
        expect (pasted, guess_country(pasted, built_in.all, current)) == (pasted, name)
      }

      expect sorted(pasted, name).contains(town)
    }
  }
}

test "a country's name still decides if it ends an address, or has a caption" {
  pasted = each(
    "1 Elm St\nSalem OR 97301\nFrance",
    "Country: France\n1 Elm St\nSalem OR 97301",
    "12 rue Cler\n75007 Paris\nFrance\nSent by Acme\nSalem OR 97301",
  )
  expect guess_country(pasted, built_in.all, country("US")) == "France"
}

test "a copy of a country only gets a paste that names it, or whose form is on it" {
  added_name = each("Atlantis", "Zembla")
  for (name, pasted) in samples {
    added = template.parse(added_name, country(name).source)
    var known = built_in
    known.put(added)
    for current in known.all {
      expected = if current.name == added_name { added_name } else { name }
      expect (pasted, guess_country(pasted, known.all, current)) == (pasted, expected)
    }

    // A copy that's made in the program doesn't have the original's other names.
    known.put(template.parse(added_name, added.source.replace("also called", "# also called")))
    named = "{pasted.trim_suffix("\nScotland")}\n{added_name}"
    expect (pasted, guess_country(named, known.all, country(name))) == (pasted, added_name)
  }
}

test "a stray slash doesn't spoil a caption" {
  expect_nothing_lost(each("/ ZIP / Postal code: 62704", "or:/floor: 3"))
}

test "a second address line that has the street may come before everything else" {
  expect_nothing_lost("Address line 2: Ct 302-1450 Ore. City: Ore. Salem, OR 97301")
}
