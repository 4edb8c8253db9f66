// Follows pastes all the way to the label and to the search for duplicates.
import ./helpers { built_in, country, pasted }
import ./world

test "another country's name is noticed whatever else is left over on its line" {
  name = each("Italy", "NEW ZEALAND", "Country: Spain")
  other = each("m@example.it", "Email: m@example.it", "Fax: 555-0134")
  for between in [", ", "\t", " | ", "\n"] {
    for ending in [[name, other], [other, name], [name, "thanks!"]] {
      text = ["Marco Rossi", "Via Roma 10", "20121 Milano", ending[0], ending[1]].join(between)
      marco = pasted(text)
      expect (text, world.other_country(marco, country(marco.country)) is none) == (text, false)
    }
  }
}

test "a remark that has such a name in it stays whole" {
  remark = each("Thanks, Jordan", "Made in Italy", "From: Chad, sales")
  expect pasted("Jane Doe\n12 Main St\nSalem OR 97301\n{remark}").leftovers == [remark]
  expect pasted("Jordan, please send it\nJane Doe\n1 Elm St\nSalem 97301").leftovers.size == 1
}

const world_listing: [u8] = embed "world.txt"

test "any other country's name after the postal code and the town is left over by itself" (
  drawn: u8,
) {
  names =
    world_listing.utf8_lossy().trim().split_in(ascii_set(",/\n")).map(name => Text(name.trim()))
  name = names[drawn % names.size]
  if not built_in.all.any(listed => world.is_named_in([name], listed)) { expect_left_over(name) }
}

test "so is a long name, or one that has a street word or is a region too" {
  expect_left_over(each("People's Republic of China", "DR Congo", "Georgia"))
}

fn expect_left_over(name: Text) {
  for layout in [
    "20121 Milano ?",
    "Milano 20121 ?",
    "1010 Milano ?",
    "20121\nMilano ?",
    "Milano\n20121\n?",
    "20121 Milano - ?",
    "20121 Milano, Lombardia, ?",
    "20121 Milano ?, m@example.it",
    "20121 Milano ? +39 02 1234567",
    "Zip: 20121\nCity: Milano ?",
    "City: Milano\nZip: 20121 ?",
  ] {
    for written in [name, "({name})", "[ {name} ]", "{name.upper_ascii()}."] {
      marco = pasted("Marco Rossi\nVia Roma 10\n{layout.replace("?", written)}")

      // Georgia may be the state, and "20121 Milano DR" reads as a street.
      if name == "Georgia" and marco.country == "United States" and marco.has(:region) { continue }
      if name != "DR Congo" { expect (layout, marco.town) == (layout, "Milano") }
      expect (layout, marco.leftovers.has(written)) == (layout, true)
      expect world.other_country(marco, country(marco.country)) is not none
    }
  }
}

test "it needs no space before its bracket, no name above it, and no postal code that's known" {
  text = each(
    "Ana Ruiz\nCalle Mayor 5\n28013 Madrid(Spain)",
    "Company: Acme\nVia Roma 10\n20121 Milano, Italy",
    "Marco Rossi\n10 Via Roma\nMilano 20121 Italy",
    "Ana Luz\nRua Augusta 10\n1100-053 Lisboa Portugal",
    "Raj Rao\n10 Main Street\nMumbai 400001 India",
  )
  entry = pasted(text)
  expect world.other_country(entry, country(entry.country)) is not none
}

test "a town, a region, a street or a person that ends with such a name stays whole" {
  text = each(
    "Al Roe\n5 rue Neuve\n98000 Monaco",
    "Al Roe\nVia Roma 10\n47890 San Marino",
    "Al Roe\n12 Main St\n84084 West Jordan",
    "Al Roe\n12 Main St\nState: MN\nZip: 55117\nCity: Little Canada",
    "Al Roe\n12 Main St\nSanta Fe 87501 New Mexico",
    "Al Roe\n12 Main St\nAtlanta 30303 Georgia",
    "Al Roe\n12 Main St\nSydney 2000 New South Wales",
    "Al Roe, 75002 Paris, 120 rue du Portugal",
    "Al Roe\n120 rue du Portugal\nParis",
    "12 Main St, Salem OR 97301, Michael Jordan",
  )
  expect pasted(text).leftovers == []
  expect pasted("Al Roe\n12 Main St\nSanta Fe, NM 87501 New Mexico").leftovers == ["New Mexico"]
}
