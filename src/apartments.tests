import system { FakeDisk }
import ./contact { Contact }
import ./customers { jane_with_street, jane_with_third_line }
import ./driver { Clerk, clerk_after_both, label_file }
import ./helpers {
  Letters, built_in, country, label_of, listed_words, pasted, pick, reason, sorted,
}
import ./sorter

with Fs, Disk, FileInfo, FileControl = FakeDisk.new()

fn found(text: Str, name: Str = "US") -> Text {
  split = Paste(text)
  find(split, country(name)).map(span => split.at(span).map(word => word.text).join(" ")).join("|")
}

const letters = ["A", "B", "E", "M", "N", "R", "S", "U"]
const numerals = ["I", "II", "III", "IV", "VI", "VII", "VIII", "XII"]
const sides = ["East", "West", "North", "South"]
const floors = ["First", "Second", "Third", "Fourth", "Fifth", "Eighth", "Twelfth"]

// Any two of `names`, in place of the question mark, are two doors at one address.
fn expect_told_apart(layout: Str, names: [Str]) {
  for name in names {
    ours = pasted(layout.replace("?", name))
    expect (layout, name, ours.leftovers) == (layout, name, [])
    expect label_of(ours).contains(name) and reason(ours, ours) == :name_and_address
    for other in names.filter(other => other != name) {
      offered = reason(ours, pasted(layout.replace("?", other)))
      expect (layout, name, other, offered) == (layout, name, other, none)
    }
  }
}

test "an apartment is found alone, after a street or before one" {
  phrase = each(
    "Apt 4B",
    "apt. 4-b",
    "#4",
    "# 4",
    "Apt #4",
    "Apt.4",
    "Unit C",
    "Suite No. 200",
    "Bldg 2 Apt 4",
    "2nd Floor",
    "Fl 2",
    "Apt Four",
    "Unit E",
  )
  expect found(phrase) == phrase
  expect found("12 Main St {phrase}") == phrase
  expect found("Jane Doe {phrase} 12 Main St") == phrase
}

test "an apartment is found after a name" { expect found("Acme Inc Suite 200") == "Suite 200" }

test "what follows an apartment's number is part of it" {
  phrase = each("Apt 4 B", "Apt ABC", "Apt 4 rear", "Ground Floor Flat", "Basement")
  expect found("12 Main St {phrase}") == phrase and found(phrase) == phrase
}

test "each country has its own words for an apartment" {
  expect found("Hauptstr. 5a 2. OG links", "Germany") == "2. OG links"
  expect found("Hauptstr. 5 Hinterhaus, Whg. 7", "Germany") == "Hinterhaus|Whg. 7"
  expect found("Bât. B, 3ème étage gauche", "France") == "Bât. B|3ème étage gauche"
  expect found("Váci utca 12. 2. em. 5.", "Hungary") == "2. em. 5."
  expect found("Váci utca 12. fszt. 3", "Hungary") == "fszt. 3"
}

test "streets, towns and remarks aren't apartments" {
  text =
    each("12 Front St", "12B Front St", "Flat Rock", "Miami, FL", "Order #123", "leave at flat 2")
  expect found(text) == ""
}

test "a name that has a floor word in it isn't an apartment" {
  expect found(each("First Building Society", "12 Upper North St", "12 West Front St")) == ""
}

test "the name of a street that follows its house number isn't an apartment" {
  expect found(each("12 Front North", "12 Lower East", "100 First Front St")) == ""
}

test "the letter of an apartment doesn't end up in the town" {
  expect sorted("1 Elm St Apt 4 B Salem OR 97301")
    == "street=1 Elm St|apartment=Apt 4 B|town=Salem|region=OR|postal code=97301"
}

test "a short word after the apartment or the street may be something else" {
  expect sorted("1 Elm St Apt 4 Ty, NY 10580").contains("apartment=Apt 4|town=Ty")
  expect sorted("1 Elm St Apt 4 please\nSalem 97301").ends_with("|?please")
  expect sorted("Al Roth\nHauptstr. 5 in 10115 Berlin", "Germany").contains("=Hauptstr. 5|")
}

test "a floor that's spelled out is on the label, and the next floor is another address" {
  var clerk = Clerk()
  clerk.save(jane_with_third_line("Second Floor"))
  expect label_file("0001") == "Jane Doe\n12 Main St Second Floor\nSpringfield, IL 62704\n"
  clerk.save(jane_with_third_line("Third Floor"))
  expect clerk.sees(["Saved as contact 2."])
  clerk.save(jane_with_third_line("2nd floor"))
  expect clerk.offered() == [1]
}

test "the end of an apartment is on the label, though it has no digit" {
  var clerk = Clerk()
  clerk.save(jane_with_third_line("Apt 4 East"))
  expect label_file("0001") == "Jane Doe\n12 Main St Apt 4 East\nSpringfield, IL 62704\n"
  clerk.save(jane_with_third_line("Apt 4 West"))
  expect clerk.sees(["Saved as contact 2."])
}

test "Apt 101-1020 isn't a phone" {
  var clerk = Clerk()
  clerk.save(jane_with_third_line("Apt 101-1020"))
  expect label_file("0001") == "Jane Doe\n12 Main St Apt 101-1020\nSpringfield, IL 62704\n"
  clerk.save(jane_with_third_line("Apt 102-1020"))
  expect clerk.sees(["Saved as contact 2."])
}

test "an apartment's name may be joined to its word" {
  street = each("12 Main St Apt.", "12 Main St Unit-")
  var clerk = clerk_after_both(jane_with_street("{street}PHA"), jane_with_street("{street}PHB"))
  expect clerk.sees(["Saved as contact 2.", "a different apartment"])
  clerk.save(jane_with_street("12 Main St Apt PHA"))
  expect clerk.offered() == [1] and clerk.sees(["Like name, same address."])
}

test "an apartment that has a dash in it is whole on the label, and tells two customers apart" {
  layout = each(
    "Ann Roy\n1 Elm St Apt 4 - ?\nSalem OR 97301",
    "Ann Roy\n1 Elm St\nApt 4 / ?\nSalem OR 97301",
    "Ann Roy\n1 Elm St Apt - ?\nSalem OR 97301",
    "Ann Roy\nApt - ?\n1 Elm St\nSalem OR 97301",
    "Ann Roy - 1 Elm St - Apt – ? - Salem OR 97301",
    "Ann Roy, ? - 1450 Oak St, Salem OR 97301",
    "Ann Roy, ? / 27 Oak St, Salem OR 97301",
  )
  (first, second) = each(("B", "C"), ("8", "6"), ("8B", "8C"))
  ann = pasted(layout.replace("?", first))
  expect label_of(ann).lines()[1].contains(first) and ann.leftovers == []
  expect reason(ann, pasted(layout.replace("?", second))) is none
}

test "an apartment that's told by a word is on the label, and tells two customers apart" {
  layout = each(
    "Jane Doe\n12 Main St\n%\nSalem OR 97301",
    "Jane Doe\n12 Main St %\nSalem OR 97301",
    "Jane Doe, 12 Main St, %, Salem OR 97301",
    "Jane Doe\n12 Main St\nAddress 2: %\nSalem OR 97301",
    "Jane Doe\n7 High St, %\nLondon SW1A 2AA",
    "Jane Doe\n%\n7 High St\nLondon SW1A 2AA",
  )
  for apartment in ["? Floor", "? Floor Flat", "? Floor Apt 4", "Apt 4, ? Floor"] {
    expect_told_apart(layout.replace("%", apartment), floors)
  }

  for apartment in ["Apt 4 ?", "Bldg ? Apt 4", "Apt 4, ? Building"] {
    expect_told_apart(layout.replace("%", apartment), sides)
  }

  expect_told_apart(layout.replace("%", "Apt 4, ?"), letters)
  expect_told_apart(layout.replace("%", "Apt 4 ?"), ["AA", "BB", "II", "III"])
  expect_told_apart(layout.replace("%", "Apt A ?"), ["101", "102"])
}

test "a letter or a numeral by itself after the street is printed, and tells two customers apart" {
  layout = each(
    "Jane Doe\n12 Main St\n?\nSalem OR 97301",
    "Jane Doe, 12 Main St, ?, Salem OR 97301",
    "Name: Jane Doe\nAddress 1: 12 Main St\nAddress 2: ?\nCity: Salem\nZip: 97301",
    "Jane Doe\n7 High St, ?\nLondon SW1A 2AA",
    "Jan de Vries\nKeizersgracht 12 ?\n1015 CS Amsterdam",
    "Jan de Vries\nKeizersgracht 12-?\n1015 CS Amsterdam",
    "Kis Anna\n1052 Budapest, Váci utca 12. ?. em. 5.",
  )
  expect_told_apart(layout, if layout.contains("em.") { numerals[..] } else { letters[..] })
  expect_told_apart(layout, numerals)
}

// Here N, S, E and W would be the street's direction.
test "a letter or a numeral that runs into the town is printed, and tells two customers apart" {
  expect_told_apart("Jane Doe 12 Main St ? Salem OR 97301", ["A", "B", "M", "II", "III"])
}

test "the words for floors in other languages are printed, and tell two customers apart" {
  expect_told_apart("Marie Roy\n? étage\n12 rue Cler\n75007 Paris", ["deuxième", "troisième"])
  expect_told_apart("Hans Roth\nHauptstr. 5 ? Stock\n10115 Berlin", ["erster", "dritter"])
  expect_told_apart("Jan Bos\nKerkweg 2, ? etage\n1015 CS Amsterdam", ["eerste", "tweede"])
  expect_told_apart("Jan Bos\nKerkweg 2 ?\n1015 CS Amsterdam", ["hs", "bg", "bis"])
  expect_told_apart("Kis Anna\nPécs\nFő utca 3. ? emelet\n7621", ["első", "második"])
}

test "two numbers of any length after an apartment word are the apartment" {
  word = each("Apt", "Unit", "Suite", "Room")
  street = each("12 Main St\n?", "12 Main St ?", "12 Main St, ?", "?\n12 Main St")
  phone = each("", "555-0134")
  for first in 1..=5 {
    for second in 1..=5 {
      apartment = "{word} {"1".repeat(first)}-{"2".repeat(second)}"
      jane = pasted("Jane Doe\n{street.replace("?", apartment)}\nSalem OR 97301\n{phone}")
      expect (jane.apartment, jane.phone, jane.leftovers) == (apartment, phone, [])
    }
  }
}

test "an apartment that's joined to its word is sorted as it is after a space" (
  word: u8,
  name: Letters,
  joint: u8,
) {
  layout = each(
    "Jane Doe\n12 Main St ?\nSalem OR 97301",
    "Jane Doe\n12 Main St\n?\nSalem OR 97301",
    "Jane Doe, ?, 12 Main St, Salem OR 97301",
    "Jane Doe\n12 Main St\nSalem OR 97301\n?",
  )
  start = pick(["Apt", "Unit", "Suite", "APARTMENT", "Rm"], word)
  spaced = pasted(layout.replace("?", "{start} {name.text()}J"))
  joined = "{start}{pick([".", "-", "#", ".-", "–"], joint)}{name.text()}J"
  expect pasted(layout.replace("?", joined)) == Contact { ..spaced, apartment: joined }
  expect reason(spaced, pasted(layout.replace("?", joined))) == :name_and_address
}

test "a small word that has others after it is no apartment's number" (drawn: u8) {
  small = each("at", "de", "du", "by", "on", "zu")
  for listed in built_in.all {
    words = listed_words(listed.source, "apartment") + listed_words(listed.source, "floor")
    line = "{pick(words, drawn)} {small} garage"
    entry = sorter.sort("Name: Jane Doe\n{line}\nStreet: Elm\nCity: Salem", listed).entry
    expect (line, entry.apartment) == (line, "")
  }
}

test "a number that's said to be something else is no apartment, and hides no duplicate" {
  line = each("Tracking %", "UPS tracking %", "VAT %", "PO %", "Member ID %")
    .replace("%", each("number: ?", "No: ?", "No. ?", "number ?"))
  address = each("12 Main St", "12 Main St Apt 4")
  for layout in [
    "Jane Doe\n{address}\nSalem OR 97301\n%",
    "%\nJane Doe\n{address}\nSalem OR 97301",
  ] {
    plain = pasted(layout.replace("%", ""))
    first = pasted(layout.replace("%", line).replace("?", "77"))
    second = pasted(layout.replace("%", line).replace("?", "1Z999"))
    expect first == Contact { ..plain, leftovers: [line.replace("?", "77")] }
    expect reason(first, plain) == :name_and_address and reason(first, second) == :name_and_fields
  }
}

test "a caption that was left over because it gives no apartment hides no duplicate" {
  order = "Jane Doe\n12 Main St Apt 4\nSalem OR 97301\n"
  line = each("Parking lot: 7", "Meeting room: 7", "No: 77", "Number: 12345")
  expect reason(pasted(order + line), pasted(order)) == :name_and_address
}
