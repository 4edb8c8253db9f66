import system { FakeDisk }
import ./country_guess
import ./customers { jane_with_street, jane_with_town_line }
import ./driver { Clerk, label_file, saved }
import ./helpers { Letters, built_in, country, located, pasted, reason, sorted }
import ./sorter

with Fs, Disk, FileInfo, FileControl = FakeDisk.new()

// These have the town, the region and the postal code on one line of the label.
const codes = [("United States", "06103"), ("Canada", "M5J 1A1"), ("Australia", "2000")]

fn expect_region(name: Str, address: Str, region: Str, code: Str) {
  jane = pasted("Jane Doe\n{address}{region} {code}")
  expect (address, jane.country, jane.town, jane.region, jane.postal_code, jane.leftovers)
    == (address, name, "Hartford", region, code, [])
}

// Returns the street, the town and the region.
fn placed_in(pasted: Str) -> Text {
  entry = sorter.sort(pasted, country("US")).entry
  [entry.street, entry.town, entry.region].join("|")
}

test "the region is found with or without a postal code" {
  expect located("1 Elm St, Santa Fe, New Mexico 87501") == "1 Elm St||New Mexico|87501"
  expect located("1 Elm St, Miami FL 33101-1234") == "1 Elm St||FL|33101-1234"
  expect located("1 Elm St, Springfield, IL 6270") == "1 Elm St||IL|"
  expect located("12 Oak Ct 62704\nwave to me") == "12 Oak Ct|||62704"
}

test "every listed region is recognized before a postal code, in any capitals, with a dot or not" {
  (name, code) = codes[each(0..3)]
  address = each(
    "12 Main St\nHartford, ",
    "12 Main St\nHartford ",
    "12 Main St Hartford ",
    "12 Main St Apt 4 Hartford ",
    "1200 Broadway, Hartford ",
    "PO Box 7 Hartford ",
  )
  lists = country(name).source.lines().filter_map(line => line.strip_prefix("regions ="))
  for listed in lists.flat_map(list => list.split_in(ascii_set(",/")).map(word => word.trim())) {
    lower = listed.lower_ascii()
    for region in [lower, "{listed.first_bytes(1)}{lower[1..]}."] {
      expect_region(name, address, region, code)
    }
  }
}

test "a street may still end with Ct just before the postal code" {
  street = each("12 Oak Ct", "12 St James Ct", "12 Park Place Ct")
  expect located("{each("Bob Lane", "3M Company")}\n{street} 62704") == "{street}|||62704"
}

test "an apartment's comma isn't a town's, and a court isn't Connecticut" {
  var clerk = Clerk()
  clerk.save(jane_with_town_line("Apt 4, Salem 97301"))
  expect (saved()[0].apartment, saved()[0].town, saved()[0].leftovers) == ("Apt 4", "Salem", [])
  clerk.save(jane_with_street("12 Hartford Ct"))
  expect (saved()[1].street, saved()[1].region) == ("12 Hartford Ct", "OR")
}

test "a state that's written another way is on the label, with its town and its code" {
  (written, printed) = each(
    ("Hartford Ct 06103", "Hartford, CT 06103"),
    ("hartford, ct 06103", "hartford, CT 06103"),
    ("Portland, Ore. 97201", "Portland, ORE. 97201"),
    ("APO, AE 09012", "APO, AE 09012"),
    ("Toronto, Ont. M5J 1A1", "TORONTO ONT.  M5J 1A1\nCANADA"),
  )
  var clerk = Clerk()
  clerk.save(jane_with_town_line(written))
  expect label_file("0001") == "{jane_with_town_line(printed)}\n" and saved()[0].leftovers == []
}

test "a province is kept as it's written" {
  var clerk = Clerk()
  clerk.paste(jane_with_town_line("Toronto, Ont. M5J 1A1"))
  entry = clerk.app.form.entry
  expect (entry.country, entry.town, entry.region) == ("Canada", "Toronto", "Ont.")
}

test "whatever stands between the town's comma and the postal code is the region" (
  first: Letters,
  second: Letters,
  shape: u8,
) {
  // With two Qs, it's none of the template's words.
  (word, other) = ("QQ{first.text()}", "Qq{second.text().lower_ascii()}")
  shapes = [word, other, "{other}.", "{word} {other}", "N. {other}.", word.lower_ascii()]
  for (name, code) in codes {
    for address in ["12 Main St\nHartford, ", "12 Main St, Apt 4, Hartford, ", "Hartford, "] {
      expect_region(name, address, shapes[shape % shapes.size], code)
    }
  }
}

test "a region that isn't listed is found however the town is laid out" {
  (pasted, expected) = each(
    ("Jane Doe 12 Main St Portland, Ore. 97201", "Portland|Ore."),
    ("12 Main St Apt 4 Portland, Ore., 97201", "Portland|Ore."),
    ("12 Main St\nCity: Portland, Ore.\nZip: 97201", "Portland|Ore."),
    ("12 Main St\nCharleston, W. Va. 25301", "Charleston|W. Va."),
    ("12 Main St\nIndiana, Penna. 15701", "Indiana|Penna."),
  )
  expect placed_in(pasted) == "12 Main St|{expected}"
}

test "another comma before the postal code isn't the town's" {
  pasted = each(
    "Jane Doe, 12 Main St, Salem 97301",
    "12 Main St, B, Salem 97301",
    "12 Main St, Apt 4 East, Salem 97301",
    "12 Main St, Acme Inc, Salem 97301",
    "12 Main St\nLeave at door, Salem 97301",
    "12 Main St\nUpstairs,\nSalem 97301",
  )
  expect placed_in(pasted) == "12 Main St|Salem|"
  expect placed_in("Jane Doe, Salem 97301") == "|Salem|"
  expect placed_in("12 Main St\nOld Town, Salem OR 97301") == "12 Main St|Salem|OR"
  expect placed_in("12 Main St\nHollywood, LA CA 90028") == "12 Main St|LA|CA"
  expect sorted("7 High St\nShere, Guildford GU5 9HF", "UK")
    .contains("district=Shere|town=Guildford")
}

test "a country's name is no region" {
  expect placed_in("12 Main St\nSalem, {each("USA", "Italy", "new zealand")} 97301").ends_with("|")
  berlin = "Hans Roth\nHauptstr. 5\nBerlin, Deutschland, 10115"
  expect country_guess.guess(berlin, built_in.all, country("US")) == "Germany"
}

test "a region that's written another way leaves it the same address" {
  order = "Jane Doe\n12 Main St\nPortland, "
  expect reason(pasted("{order}Ore. 97201"), pasted("{order}OR 97201")) == :name_and_address
}
