import system { FakeDisk }
import ./contact { Contact }
import ./customers { jane_with_third_line, marco_in_italy, order_form, order_form_with_line_1 }
import ./driver { Clerk, label_file, saved }
import ./helpers {
  built_in, country, label_of, listed_words, located, pasted, pick, reason, sorted,
}
import ./sorter
import ./world

with Fs, Disk, FileInfo, FileControl = FakeDisk.new()

data Part { word: u8, ending: u8, number: u8 }

fn sorted_with_third_line(lines: Str) -> Contact {
  pasted("Jane Doe\n12 Main St\n{lines}\nSalem OR 97301")
}

test "captions say where their values go, in any order" {
  expect sorted(
    "ZIP code: 62704\nCity:Springfield  State: IL\nApt: 4\nName: Doe, Jane\nTel:555-0134"
  ) == "name=Doe, Jane|apartment=4|town=Springfield|region=IL|postal code=62704|phone=555-0134"
  expect sorted("First name: Jane\nLast name: Doe\nStreet: Broadway\nCountry: USA")
    == "name=Jane Doe|street=Broadway"
}

test "a caption that's unknown or repeated is left over, with its value" {
  expect sorted(
    "Name: Jane\nName: John\nGate code: 4471\nMaiden name: Roe\nCountry: Peru\nFax: 555-0134"
  ) == "name=Jane|?Name: John|?Gate code: 4471|?Maiden name: Roe|?Country: Peru|?Fax: 555-0134"
}

test "an address is sorted whatever introduces it" {
  expect sorted("Billing address: 1 Elm St") == "street=1 Elm St|?Billing address:"
  expect sorted("Info: Jane Doe, 1 Elm St") == "name=Jane Doe|street=1 Elm St|?Info:"
}

test "captions that give two names for a field are read" {
  var clerk = Clerk()
  order = order_form_with_line_1("Address line 2: Apt 4")
    .replace("State:", "State/Province:")
    .replace("Zip:", "ZIP/Postal code:")
  clerk.save("{order}\nCountry/Region: United States")
  expect label_file("0001") == "Jane Doe\n12 Main St Apt 4\nSpringfield, IL 62704\n"
  expect saved()[0].leftovers == []

  clerk.save(marco_in_italy.replace("Italy", "Country/Region: Italy"))
  expect saved().size == 1 and label_file("0002") is none
  expect clerk.sees(["Not saved: a leftover names Italy."])
}

test "a caption with two names means what its first does, whatever its value" {
  (first, second) = each(("State", "Province"), ("ZIP", "Postal code"), ("country", "REGION"))
  slash = each("/", " / ")
  for value in ["IL", "Ontario", "62704", "N1 9GU", "Canada", "Italy", "Italia", ""] {
    for layout in ["Jane Doe\n12 Main St\nCity: Salem\n?", "?\nJane Doe\n12 Main St\nSalem"] {
      short = pasted(layout.replace("?", "{first}: {value}"))
      long = pasted(layout.replace("?", "{first}{slash}{second}: {value}"))
      leftovers = short.leftovers.map(text => text.replace(":", "{slash}{second}:"))
      expect long.leftovers == leftovers and long == Contact { ..short, leftovers }
      template = country(long.country)
      expect world.other_country(long, template) == world.other_country(short, template)
    }
  }
}

test "without a slash, the first word of State Province: is no part of the caption" {
  (company, caption) = each(("Penn State", "Province:"), ("Wine Country", "Region:"))
  entry = pasted("Company: {company} {caption} ON")
  expect (entry.company, entry.region) == (company, "ON")
}

test "an order form's apartment is on the label" {
  var clerk = Clerk()
  clerk.save(order_form("Apt/Suite: 4"))
  expect label_file("0001") == "Jane Doe\n12 Main St Apt 4\nSpringfield, IL 62704\n"
  clerk.save(order_form("Apartment number: 5"))
  expect clerk.sees(["Saved as contact 2."])
  expect label_file("0002") == "Jane Doe\n12 Main St Apt 5\nSpringfield, IL 62704\n"
}

test "any caption that's made of a template's apartment words gives the apartment" (
  first: u8,
  others: List<u8>,
  between: u8,
  ending: u8,
  number: u16,
) {
  line_break = each("\n", ", ")
  for listed in built_in.all {
    words = listed_words(listed.source, "apartment")
    caption = ([first] + others.first_items(2))
        .map(drawn => pick(words, drawn))
        .join(pick(["/", " / ", " ", "./", ", ", " or ", "-"], between))
      + pick([": ", ":", " : ", " #: ", " number: ", ", etc.: ", " (optional): "], ending)
    order = ["Name: Jane Doe", "Street: Elm", "{caption}?", "City: Salem"].join(line_break)
    jane = sorter.sort(order.replace("?", "{number}"), listed).entry
    bare = Contact { country: listed.name, name: "Jane Doe", street: "Elm", town: "Salem" }

    // In the middle of a line, the start of the caption is kept.
    leftovers = jane.leftovers.filter(text => line_break == ", " and caption.starts_with(text))
    expect (caption, jane) == (caption, Contact { ..bare, apartment: "{number}", leftovers })
    expect label_of(jane).contains("{number}")

    neighbor = sorter.sort(order.replace("?", "9{number}"), listed).entry
    expect reason(jane, neighbor) is none
  }
}

test "an apartment's caption may follow another value on its line" {
  (caption, kept) = each(
    ("Apt/Suite:", "|?Apt"),
    ("Apt / Suite #:", "|?Apt"),
    ("Apartment number:", "|?Apartment"),
    ("Room:", ""),
  )
  expect sorted("Company: Tea Room {caption} 4 City: Salem", each("US", "UK"))
    == "company=Tea Room|apartment=4|town=Salem{kept}"
  expect sorted("12 Main St {caption} 4") == "street=12 Main St|apartment=4{kept}"
  expect sorted("12 Main St\n{caption}\nCity: Salem") == "street=12 Main St|town=Salem"
}

test "a caption that only ends with an apartment word gives no apartment" {
  line = each(
    "Order number: 77",
    "Invoice No: 77",
    "Phone number: 555-0134",
    "Number: 217 555 0134",
    "Parking lot: 7",
    "Leave it in the mail room: yes",
  )
  expect located("12 Main St\n{line}") == "12 Main St|||"
  expect sorted("No: 77\nApt: 4") == "apartment=4|?No: 77"
  expect sorted("No:\nNumber: B\nNo: 77") == "apartment=B|?No: 77"
  expect sorted("Number/No: 0") == "apartment=0"
  expect located("12 Main St Apt 4\nNumber: 12345") == "12 Main St|Apt 4||"
}

test "an apartment's caption doesn't reach back over a dash" {
  dash = each("-", "–", "—")
  expect sorted("Company: Tea Room {dash} Suite: 4") == "company=Tea Room {dash}|apartment=4"
}

test "an apartment that's pasted after the postal code's caption tells two customers apart" {
  order = "Name: Jane Doe\nAddress: 12 Main St\nCity: Salem\nZip: 97301 Apt "
  expect label_of(pasted("{order}4")).contains("Apt 4")
  expect reason(pasted("{order}4"), pasted("{order}5")) is none
}

test "N/A isn't printed as the apartment" {
  var clerk = Clerk()
  clerk.save(jane_with_third_line("Apt/Suite: N/A"))
  expect label_file("0001") == "Jane Doe\n12 Main St\nSpringfield, IL 62704\n"
  expect saved()[0].apartment == "" and saved()[0].leftovers == ["N/A"]
}

test "an answer that there's nothing is left over, and changes nothing else" {
  caption = each("Apt:", "Unit (optional):", "Address line 1:", "Address line 2:", "Address 2:")
  layout = each(
    "Jane Doe\n12 Main St\n?\nSalem OR 97301",
    "Jane Doe\n12 Main St\n?\nSalem",
    "Jane Doe\n7 High St\n?\nLondon\nN1 9GU",
    "Jane Doe\n?\n12 Main St\nSuite: 4\nSalem OR 97301",
    "Jane Doe\n12 Main St\n?\nNumber: 4\nSalem OR 97301",
  )
  plain = pasted(layout.replace("?", ""))
  for answer in ["N/A", "n/a", "none", "None", "NONE."] {
    for between in [" ", "\n"] {
      entry = pasted(layout.replace("?", "{caption}{between}{answer}"))
      expect entry.apartment == plain.apartment
      expect entry == Contact { ..plain, leftovers: [answer] }
      expect reason(plain, entry) == :name_and_address
    }
  }
}

test "a floor's caption and further apartment captions are on the label" {
  (captioned, apartment) =
    each(("Floor: 3", "Floor 3"), ("Suite: 4\nFloor: 3\nRoom: 2", "Suite 4, Floor 3, Room 2"))
  var clerk = Clerk()
  clerk.save(jane_with_third_line(captioned))
  expect label_file("0001") == "Jane Doe\n12 Main St {apartment}\nSpringfield, IL 62704\n"
  expect saved()[0].apartment == apartment and saved()[0].leftovers == []
}

test "every part that's pasted under its caption is on the label, named and in order" (
  parts: [Part; 3],
  place: u8,
) {
  between = each("\n", ", ")
  for listed in built_in.all {
    words = (
      listed_words(listed.source, "apartment") + listed_words(listed.source, "floor")
    ).filter(word => word is not "Number" | "No" | "re") + ["Floor", "Suite"]
    var lines: List<Text> = ["Name: Jane Doe", "Street: Elm", "City: Salem", "Zip: 97301"]
    var named = List<Text>()
    for index, part in parts {
      word = pick(words, part.word)
      ending = pick([":", ".:", " :", " #:", " number:", "/Unit:", " (optional):"], part.ending)
      lines.insert(Int(place % 3) + 2 * index, "{word}{ending} {part.number}")
      named.push("{word} {part.number}")
    }

    jane = sorter.sort(lines.join(between), listed).entry
    expect (lines, jane.apartment) == (lines, named.join(", "))
    expect label_of(jane).contains(jane.apartment)
    if between == "\n" { expect jane.leftovers == [] }
  }
}

test "a part gets its caption's word only if it needs one" {
  (lines, apartment) = each(
    ("Floor: 3rd floor", "3rd floor"),
    ("Apt/Suite: Unit 4\nFloor:\n3", "Unit 4, Floor 3"),
    ("Rose Court Floor: 3", "Floor 3"),
    ("Apt 4\nRoom: 2", "Apt 4, Room 2"),
    ("Floor: 3\nAddress line 2: Apt 4", "Floor 3, Apt 4"),
    ("Address line 2: Floor: 3", "Floor 3"),
    ("Suite: 4 - Floor: 3 Room: 2", "Suite 4, Floor 3, Room 2"),
    ("Floor: N/A\nRoom:\nSuite: 4", "4"),
    ("Apt: none\nFloor: 3", "Floor 3"),
    ("Company: Tea Room / Suite: 4\nFloor: 3", "Suite 4, Floor 3"),
    ("2nd Floor / Suite: 4", "2nd Floor, Suite 4"),
  )
  expect sorted_with_third_line(lines).apartment == apartment
}

test "a caption that only looks like a floor's gives none" {
  line = each("Ph: 555-0134", "Ph: 217 - 555 - 0134", "Service level: 2", "2nd floor: ring twice")
  expect sorted_with_third_line(line).apartment == ""
  expect pasted("Re: 77\nMax Weber\nHauptstraße 5\n10115 Berlin").leftovers == ["Re: 77"]
  expect pasted("Al Roe, 1 Elm St, Miami, FL Apt: 4").region == "FL"
}

test "a floor's caption takes nothing else off the label" {
  expect pasted("Jane Doe\n12 Main St\nFloor: 3\nSalem OR 97301\nApt 4").apartment
    == "Floor 3, Apt 4"
  expect pasted("Jane Doe\n7 High St\nFloor:\nLondon\nN1 9GU").town == "London"
  expect pasted("Jane Doe\n12 Main St\n{each("Salem, FL: 32701", "Ph: TBD")}").apartment == ""
}

test "Ph: gives the phone after a floor word too" {
  jane = sorted_with_third_line("Basement Ph: 555-0134")
  expect (jane.apartment, jane.phone) == ("Basement", "555-0134")
}
