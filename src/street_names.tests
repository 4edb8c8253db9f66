import system { FakeDisk }
import ./contact { Contact }
import ./customers { jane_with_street }
import ./driver { Clerk, clerk_after_both, saved, street_line }
import ./helpers { built_in, listed_words, located, pick, reason }
import ./sorter

with Fs, Disk, FileInfo, FileControl = FakeDisk.new()

const wei_in_no_3_road = "Wei Chen\n8500 No. 3 Rd\nRichmond BC V6Y 2E3"

test "a street whose name has an apartment or floor word is printed as it's written" {
  text = each(
    wei_in_no_3_road,
    "Luc Roy\n12 avenue de la Porte de Clichy\n75017 Paris",
    "Ann Lee\n58 Upper Ground\nLondon\nSE1 9PX",
    jane_with_street("12 Lower 5th St"),
  )
  var clerk = Clerk()
  clerk.save(text)
  expect (saved()[0].apartment, saved()[0].leftovers) == ("", [])
  expect street_line() == text.lines()[1]
}

test "another house in a street such as No. 3 Rd is another address" {
  clerk = clerk_after_both(wei_in_no_3_road, wei_in_no_3_road.replace("8500", "9100"))
  expect clerk.sees(["Saved as contact 2."]) and not clerk.screen.contains("different apartment")
}

test "a word that may start a street's name still gives an apartment after the street" {
  (text, apartment) = each(
    (jane_with_street("12 Main St No. 3"), "No. 3"),
    ("Luc Roy\n12 avenue de Clichy Porte 3\n75017 Paris", "Porte 3"),
  )
  var clerk = Clerk()
  clerk.paste(text)
  expect clerk.app.form.entry.apartment == apartment
}

test "a street's name is told from an apartment that follows a number" {
  (lines, expected) = each(
    ("1200 Broadway\n4 Rear", "1200 Broadway|4 Rear"),
    ("2nd Floor\n58 Upper Ground", "58 Upper Ground|2nd Floor"),
    ("58 Upper Ground Flat 4", "58 Upper Ground|Flat 4"),
    ("302-1450 Upper Ground", "302-1450 Upper Ground|"),
    ("3M Company\n8500 No.3 Rd", "8500 No.3 Rd|"),
    ("Unit 5 8500 No. 3 Rd", "8500 No. 3 Rd|Unit 5"),
    ("Main St 12 Apt 4", "Main St 12|Apt 4"),
    ("PO Box 12 Unit 4", "PO Box 12|Unit 4"),
  )
  expect located("Jane Doe\n{lines}\nSalem OR 97301") == "{expected}|OR|97301"
  expect located("Bob Lane 12 Lower 5th St Salem OR 97301") == "12 Lower 5th St||OR|97301"
  expect located("Al Roe 1200 Broadway NY 10001 555-0134 Apt 4") == "1200 Broadway|Apt 4|NY|10001"
}

test "any apartment or floor word may start a street's name" (drawn: u8, house: u8, layout: u8) {
  for listed in built_in.all.filter(listed => listed.is_number_first) {
    words = listed_words(listed.source, "apartment") + listed_words(listed.source, "floor")
    word = pick(words, drawn)
    text =
      pick(["Bob Lane\n?\nSalem", "Bob Lane, ?, Salem", "Street: ?\nBob Lane\nCity: Salem"], layout)
    for name in ["{word} 3 Ave", "{word} 5th Ave", "{word} Ground", Text(word)] {
      // Without a number, Fl is Florida. Ground is then a floor, as it is after any other street.
      if name == "Fl Ground" and listed.regions.has("fl") { continue }
      for apartment in ["", "Apt 4"] {
        street = "{house} {name}"
        bob = sorter.sort(text.replace("?", "{street} {apartment}"), listed).entry
        expect (bob.street, bob.apartment, bob.leftovers) == (street, apartment, [])
        expect reason(bob, Contact { ..bob, street: "9{street}" }) is none
      }
    }
  }
}
