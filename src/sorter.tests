import ./customers { address_fragments }
import ./helpers { built_in, country, sorted }

// Pieces of captions, to be joined at random.
const caption_fragments = [
  "Tel", "Tel:", "M", "Mobile", "No", "No:", "number:", "Apt", "Apt:", "Suite:", "Room", "/", "or",
  "-", "#", ":", "Ship", "to:", "First", "Name:", "Address", "2:", "Country:", "USA", "Germany",
  "(optional):", "Doe", "4", "555-0134", "217-555-0134", "62704", ",", "\n",
  "Floor", "Floor:", "Ph:", "Apt/Suite:", "or:", "N/A", "Address line 1:", "Address line 2:",
  "State/Province:", "ZIP", "code:",
]

pub fn expect_nothing_lost(pasted: Str) {
  for listed in built_in.all {
    guessed = placing.guess(pasted, listed)
    expect accounts_for(guessed, pasted)
    expect guessed.understood.filter(phrase => not may_be_dropped(phrase, listed)) == []
  }
}

test "mail and web addresses are left over" {
  expect sorted("jane@example.com\nTel: 555-0134 https://example.com/a?b")
    == "phone=555-0134|?jane@example.com|?https://example.com/a?b"
}

test "the same address is understood however it's laid out" {
  pasted = each(
    "Jane Doe\n12 Main St Apt 4\nSpringfield, IL 62704\n217-555-0134",
    "  Jane Doe\r\n\r\n12 Main St\r\nApt 4\r\nSpringfield\r\nIL\r\n62704\r\nUSA\r\nTel. 217-555-0134\r\n",
    "Jane Doe, 12 Main St, Apt 4, Springfield, IL 62704, 217-555-0134",
    "Jane Doe 12 Main St Apt 4 Springfield IL 62704 USA 217-555-0134",
    "Jane Doe\t217-555-0134\tApt 4\t12 Main St\tSpringfield\tIL\t62704",
    "Ship to: Jane Doe - 12 Main St Apt 4 - Springfield IL 62704 - 217-555-0134",
    "Address: 12 Main St Apt 4, Springfield IL 62704\nPhone: 217-555-0134\nJane Doe",
  )
  expect sorted(pasted)
    == "name=Jane Doe|street=12 Main St|apartment=Apt 4|town=Springfield|region=IL|postal code=62704|phone=217-555-0134"
}

test "the message around an address is left over" {
  expect sorted(
    "Hi Bob,\nplease send it here\njane doe\n12 main st\nnew york 10001\nLeave at back door, thanks!\nOrder #123"
  )
    == "name=jane doe|street=12 main st|town=new york|postal code=10001|?Hi Bob|?please send it here|?Leave at back door, thanks!|?Order #123"
}

test "older and looser ways of writing are understood" {
  expect sorted("Jane Doe 555-1234") == "name=Jane Doe|phone=555-1234"
  expect sorted("RR 2 Box 152, Loami, Ill. 62661.")
    == "street=RR 2 Box 152|town=Loami|region=Ill.|postal code=62661"
  expect sorted("Montréal (Québec) H2X 1X5", "Canada")
    == "town=Montréal|region=Québec|postal code=H2X 1X5"
}

test "the check notices a character that's lost, changed or doubled" {
  kept = Sorted {
    entry: Contact { country: "", name: "Jane", leftovers: ["4"] },
    understood: ["To:"],
  }

  expect accounts_for(kept, "To: Jane,\n4")
  expect not accounts_for(kept, each("To: Jane 44", "To: Jane 5", "To: Jane", "To: Jane 4!"))
}

test "the check only lets captions, punctuation and the country's name be dropped" {
  dropped =
    each("Ship to:", "Apt / Suite #:", "- Tel.", "Phone number", "U.S.A.", "-", ">>", "()", "")
  expect may_be_dropped(dropped, country("US"))
  kept = each(
    "Jane",
    "4",
    "Room",
    "Name",
    "Doe Name:",
    "Apt 4:",
    "Gate code:",
    "Doe Tel",
    "Or:",
    "Canada",
  )
  expect not may_be_dropped(kept, country("US"))
}

test "no jumble of captions drops anything else" (choices: List<u8>) {
  pieces = choices.map(choice => caption_fragments[choice % caption_fragments.size])
  expect_nothing_lost(pieces.join(" "))
}

test "no jumble of address pieces loses a character" (choices: List<u8>) {
  expect_nothing_lost(
    choices.map(choice => address_fragments[choice % address_fragments.size]).join(" ")
  )
}

test "no text at all loses a character" (pasted: Text) { expect_nothing_lost(pasted) }

test "a street word may come well after the last number" {
  expect_nothing_lost("Jane 2nd Jane Hauptstraße Name:")
}

test "a caption with an @ in it isn't dropped in part" { expect_nothing_lost("no nr @:") }

test "a country may be named twice on a line" {
  expect_nothing_lost(each("Country: USA Country: USA", "Country: USA, USA"))
}

test "a stray slash doesn't spoil a caption" {
  expect_nothing_lost(each("/ ZIP / Postal code: 62704", "or:/floor: 3"))
}

test "a second address line that has the street may come before everything else" {
  expect_nothing_lost("Address line 2: Ct 302-1450 Ore. City: Ore. Salem, OR 97301")
}
