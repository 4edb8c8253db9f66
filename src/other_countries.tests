import system { FakeDisk }
import ./contact { Contact }
import ./customers { jane_misspelled, marco_in_italy }
import ./driver {
  Clerk, add_to_book, clerk_after_jane, ctrl_s, delete, down, escape, f2, label_file, right, saved,
}
import ./helpers { built_in, country, jane, pasted }

with Fs, Disk, FileInfo, FileControl = FakeDisk.new()

const world_listing: [u8] = embed "world.txt"

fn expect_left_over(name: Text) {
  for layout in [
    "20121 Milano ?",
    "Milano 20121 ?",
    "1010 Milano ?",
    "20121\nMilano ?",
    "Milano\n20121\n?",
    "20121 Milano - ?",
    "20121 Milano, Lombardia, ?",
    "20121 Milano ?, m@example.it",
    "20121 Milano ? +39 02 1234567",
    "Zip: 20121\nCity: Milano ?",
    "City: Milano\nZip: 20121 ?",
  ] {
    for written in [name, "({name})", "[ {name} ]", "{name.upper_ascii()}."] {
      marco = pasted("Marco Rossi\nVia Roma 10\n{layout.replace("?", written)}")

      // Georgia may be the state, and "20121 Milano DR" reads as a street.
      if name == "Georgia" and marco.country == "United States" and marco.has(:region) { continue }
      if name != "DR Congo" { expect (layout, marco.town) == (layout, "Milano") }
      expect (layout, marco.leftovers.has(written)) == (layout, true)
      expect world.other_country(marco, country(marco.country)) is not none
    }
  }
}

test "a country with no template has to be added before its customer is saved" {
  var clerk = Clerk()
  clerk.paste(marco_in_italy)
  form = clerk.app.form
  clerk.press(ctrl_s)
  expect saved() == [] and label_file("0001") is none and clerk.app.form == form
  expect clerk.sees(["Not saved", "Italy", "F2", "drop the leftover"])

  clerk.press("{f2}Italy\r{ctrl_s}{ctrl_s}")
  expect saved().map(contact => contact.country) == ["Italy"]
  expect label_file("0001") == "Marco Rossi\nVia Roma 10\n20121 Milano\nITALY\n"
}

test "a country's name stops nothing in a field, or once it's dropped" {
  var clerk = Clerk()
  clerk.save("Al Roe\n9 Peach St\nAtlanta, Georgia 30303")
  clerk.save("Bo Kim\n5 Oak St\nLebanon, PA 17042")
  clerk.save("Jordan Fox\n7 Elm St\nSalem, OR 97301\nThanks!\nJordan")
  expect saved().size == 2 and clerk.sees(["Not saved", "Jordan"])
  clerk.press("{down.repeat(11)}{delete}{ctrl_s}")
  expect saved().size == 3 and saved()[2].leftovers == ["Thanks!"]
}

test "nothing is saved or offered while a leftover names another country" {
  name = each("Spain", "New Zealand", "Canada", "Scotland", "Côte d'Ivoire", "Trinidad and Tobago")
  leftover = each(Text(name), name.upper_ascii(), "country: {name.lower_ascii()}")
  var clerk = clerk_after_jane(each(jane_misspelled, "Al Roe\n9 Oak Rd\nSalem OR 97301"))
  clerk.app.form.entry.leftovers = ["Thanks!", leftover]
  form = clerk.app.form
  clerk.press(ctrl_s)
  expect saved() == [jane()] and clerk.app.screen == :form and clerk.app.form == form
  expect clerk.sees(["Not saved", name])
}

test "a leftover that names a country only lets that country's form be saved" {
  name = built_in.all[each(0..8)].name
  var clerk = Clerk()
  for listed in built_in.all {
    before = saved()
    clerk.app.form.entry = Contact { ..jane(), country: listed.name, leftovers: [name] }
    clerk.press("{ctrl_s}{escape}")
    expect (saved() != before) == (listed.name == name)
  }
}

test "the leftovers are searched for a country's name again as a merge is made" {
  var clerk = clerk_after_jane(jane_misspelled)
  clerk.press("{ctrl_s}{down}{right}\r")
  clerk.app.form.entry.leftovers = ["Canada"]
  clerk.press("y")
  expect saved() == [jane()] and clerk.app.screen == :form
  expect clerk.sees(["Not merged: a leftover names Canada."])
}

test "an opened leftover that names another country stops the save" {
  var clerk = Clerk()
  contacts = `{"contacts": [{"country": "Germany", "name": "Marco", "leftovers": ["Italy"]}]}`
  Fs.files["book/contacts.json"] = copy contacts.bytes
  clerk.open(1)
  clerk.retype(:person, each("Marco", "Marco Rossi"))
  clerk.press(ctrl_s)
  expect clerk.sees(["Editing contact 1", "Not saved: a leftover names Italy."])
  clerk.go_to("leftovers")
  clerk.press("{delete}{ctrl_s}")
  expect clerk.sees(["Leftover dropped: Italy"])
}

test "a merge moves a contact that was saved under the wrong country" {
  var clerk = Clerk()
  clerk.paste(marco_in_italy)
  add_to_book(clerk.app.form.entry)
  clerk.press("{f2}Italy\r{ctrl_s}{ctrl_s}\ry")
  expect saved().size == 1 and label_file("0001")?.ends_with("\nITALY\n") == true
}

test "a country's name stops the save though an email address follows it" {
  var clerk = Clerk()
  clerk.save("Marco Rossi, Via Roma 10, 20121 Milano, Italy, marco@example.it")
  expect saved() == [] and clerk.sees(["Not saved: a leftover names Italy."])
}

test "a country's name after the town stops the save" {
  (text, town, name) = each(
    ("Marco Rossi\nVia Roma 10\n20121 Milano Italy", "Milano", "Italy"),
    ("Ana Ruiz\nCalle Mayor 5\n28013 Madrid (Spain)", "Madrid", "Spain"),
  )
  var clerk = Clerk()
  clerk.save(text)
  expect label_file("0001") is none and saved() == []
  expect clerk.app.form.entry.town == town and clerk.sees(["Not saved: a leftover names {name}."])
}

test "West Jordan is still a town in the United States" {
  var clerk = Clerk()
  clerk.save("Jane Doe\n12 Main St\nWest Jordan, UT 84084")
  expect (saved()[0].country, saved()[0].town) == ("United States", "West Jordan")
}

test "another country's name is noticed whatever else is left over on its line" {
  name = each("Italy", "NEW ZEALAND", "Country: Spain")
  other = each("m@example.it", "Email: m@example.it", "Fax: 555-0134")
  for between in [", ", "\t", " | ", "\n"] {
    for ending in [[name, other], [other, name], [name, "thanks!"]] {
      text = ["Marco Rossi", "Via Roma 10", "20121 Milano", ending[0], ending[1]].join(between)
      marco = pasted(text)
      expect (text, world.other_country(marco, country(marco.country)) is none) == (text, false)
    }
  }
}

test "a remark that has a country's name in it stays whole" {
  remark = each("Thanks, Jordan", "Made in Italy", "From: Chad, sales")
  expect pasted("Jane Doe\n12 Main St\nSalem OR 97301\n{remark}").leftovers == [remark]
  expect pasted("Jordan, please send it\nJane Doe\n1 Elm St\nSalem 97301").leftovers.size == 1
}

test "any other country's name after the postal code and the town is left over by itself" (
  drawn: u8,
) {
  names =
    world_listing.utf8_lossy().trim().split_in(ascii_set(",/\n")).map(name => Text(name.trim()))
  name = names[drawn % names.size]
  if not built_in.all.any(listed => world.is_named_in([name], listed)) { expect_left_over(name) }
}

test "a country's name is left over even if it's long, has a street word or is a region too" {
  expect_left_over(each("People's Republic of China", "DR Congo", "Georgia"))
}

test "a country's name is noticed with no space before it, no name above it, or an unknown code" {
  text = each(
    "Ana Ruiz\nCalle Mayor 5\n28013 Madrid(Spain)",
    "Company: Acme\nVia Roma 10\n20121 Milano, Italy",
    "Marco Rossi\n10 Via Roma\nMilano 20121 Italy",
    "Ana Luz\nRua Augusta 10\n1100-053 Lisboa Portugal",
    "Raj Rao\n10 Main Street\nMumbai 400001 India",
  )
  entry = pasted(text)
  expect world.other_country(entry, country(entry.country)) is not none
}

test "a town, a region, a street or a person that ends with a country's name stays whole" {
  text = each(
    "Al Roe\n5 rue Neuve\n98000 Monaco",
    "Al Roe\nVia Roma 10\n47890 San Marino",
    "Al Roe\n12 Main St\n84084 West Jordan",
    "Al Roe\n12 Main St\nState: MN\nZip: 55117\nCity: Little Canada",
    "Al Roe\n12 Main St\nSanta Fe 87501 New Mexico",
    "Al Roe\n12 Main St\nAtlanta 30303 Georgia",
    "Al Roe\n12 Main St\nSydney 2000 New South Wales",
    "Al Roe, 75002 Paris, 120 rue du Portugal",
    "Al Roe\n120 rue du Portugal\nParis",
    "12 Main St, Salem OR 97301, Michael Jordan",
  )
  expect pasted(text).leftovers == []
  expect pasted("Al Roe\n12 Main St\nSanta Fe, NM 87501 New Mexico").leftovers == ["New Mexico"]
}
