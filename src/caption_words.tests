import ./contact { Contact, Field }
import ./helpers { built_in, pasted, reason, sorted }
import ./sorter { expect_nothing_lost }

// Each of these ends with a word that's part of some caption.
const caption_like_names = [
  "Tom Handy", "Acme Mobile", "Bell Telephone", "Soft Cell", "Jane M.", "Mr T", "Tea Room",
  "Vacant Lot", "Dr No", "Ann Land", "Salt Lake City", "First Contact", "Al Street", "Kim To",
]

// The name goes in place of the question mark.
const name_layouts = [
  "?\n12 Main St\nSalem OR 97301\nTel: 555-0134",
  "? 217-555-0134\n12 Main St",
  "12 Main St, Salem OR 97301, ? (217) 555-0134",
  "?, 217-555-0134, 12 Main St",
  "Name: ? 217-555-0134",
  "Company: ? Apt/Suite: 4 Town: Salem",
  "Company: ? - Suite: 4 - Tel: 555-0134",
  "Company: ?, Apt: 4",
  "> ?\n> Address: 12 Main St\n> Country: USA",
]

const captioned_values = [
  "Mobile 251-555-0134",
  "Handy 555-0134",
  "Cell No 555-0134",
  "Phone number 555-0134",
  "Mobile number: 555-0134",
  "Room / Suite: 4",
  "Room/Suite: 4",
  "Flat or Unit: 4",
  "Apt, suite, etc.: 4",
  "Suite (optional): 4",
  "Apartment number: 4",
  "First Name: Jane",
  "Customer name: Jane",
  "Street address: 9 Oak Rd",
  "Ship to: Jane",
  "Postal code: 62704",
  "State/Province: IL",
  "ZIP / Postal code: 62704",
  "Country/Region: USA",
  "Address 1: Elm",
  "Address line 1: Elm",
  "Address line 2: Apt 4",
]

test "a name that could be a phone's caption is kept" {
  expect sorted("Tom Handy 217-555-0134") == "name=Tom|phone=217-555-0134|?Handy"
  expect sorted("Company: Acme Mobile 217-555-0134").contains("Mobile")
  expect sorted("Doe, M. 217-555-0134") == "name=Doe|phone=217-555-0134|?M."
}

test "a phone's caption is dropped where it can't be a name" {
  caption =
    each(" Tel ", " phone ", " phone no: ", " Mobile: ", " M: ", "\nM ", "\n- Cell ", "\nTel: No. ")
  expect sorted("Tom Roe{caption}217-555-0134") == "name=Tom Roe|phone=217-555-0134"
}

test "in the middle of a line, a phone caption's words other than Tel and Phone are left over" {
  (caption, kept) = each((" phone no ", "no"), (", Mobile ", "Mobile"), (" - Cell ", "Cell"))
  expect sorted("Tom Roe{caption}217-555-0134") == "name=Tom Roe|phone=217-555-0134|?{kept}"
}

test "no word of a name is taken for a caption" {
  for listed in built_in.all {
    for name in caption_like_names {
      for layout in name_layouts {
        pasted = layout.replace("?", name)
        kept = sorted(pasted, listed.name).split_in(ascii_set(" ,|=?")).map(word => Text(word))
        expect (pasted, name.words().filter(word => not kept.has(word))) == (pasted, [])
      }
    }
  }
}

test "a town or the end of a company isn't dropped as a caption" {
  expect sorted("Jane Doe\n1 Elm St, Mobile 251-555-0134")
    == "name=Jane Doe|street=1 Elm St|phone=251-555-0134|?Mobile"
  expect sorted("Company: Tea Room / Suite: 4\n12 Main St\nSpringfield, IL 62704")
    == "company=Tea|street=12 Main St|apartment=4|town=Springfield|region=IL|postal code=62704|?Room"
  expect sorted("Company: Safety First Name: Jane") == "name=Jane|company=Safety|?First"
}

test "in the middle of a line, only Tel, Phone and the word before a colon are dropped" {
  start = each("Company: Acme ", "1 Elm St, ", "Al Roe - ", "Al Roe\t", "1 Elm St\nAddress 2: ")
  for ending in captioned_values {
    expect_nothing_lost(start + ending)
    for listed in built_in.all {
      (caption, value) = ending.cut(':')
      var words = spelling.tokens(caption)
      if value is not none { _ = words.pop() }
      entry = sorter.sort(start + ending, listed).entry
      fields = Field.all.map(field => Text(entry.get(field)))
      shown = spelling.tokens((fields + entry.leftovers).join(" "))
      lost = words.filter(word => not shown.has(word) and word is not "tel" | "phone")
      expect (listed.name, ending, lost) == (listed.name, ending, [])
    }
  }
}

test "a surname isn't dropped for being a name of the form's country" {
  expect sorted("Ann\tEngland\t01632 960123\t7 High St\tLondon\tN1 9GU", "UK").contains("England")
  expect sorted("Jan, Holland\nKerkweg 2\n1015 CS Amsterdam", "Netherlands").contains("Holland")
}

test "what's kept of a caption changes no field, and hides no duplicate" {
  caption = each("Apt/Suite:", "Apt or Suite:", "Unit (optional):", "Apt, suite, etc.:")
  lines = ["Jane Doe", "12 Main St", "{caption} 4", "Salem", "Zip code: 97301", "Cell 555-0134"]
  (plain, one_line) = (pasted(lines.join("\n")), pasted(lines.join(", ")))
  expect one_line.leftovers.size == 3 and Contact { ..one_line, leftovers: [] } == plain
  expect reason(plain, one_line) == :name_and_address
}
