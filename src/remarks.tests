import system { FakeDisk }
import ./contact { Contact }
import ./customers { jane_with_street, plain_jane }
import ./driver { Clerk, clerk_after_both, saved, street_line }
import ./duplicates { Reason }
import ./helpers { country, label_of, located, pasted, pick, reason, sorted }
import ./sorter

with Fs, Disk, FileInfo, FileControl = FakeDisk.new()

// The apartment, if any, goes in place of the question mark.
const whole_addresses = [
  "Jane Doe\n12 Main St ?\nSalem, OR 97301",
  "Jane Doe, 12 Main St ?, Salem OR 97301",
  "Jane Doe\n12 Main St ?\nSalem",
  "Jane Doe\n1200 Broadway ?\nNew York, NY 10001",
  "Name: Jane Doe\nStreet: 12 Main St ?\nCity: Salem\nZip: 97301",
  "Ann Lee\n?\n58 Upper Ground\nLondon\nSE1 9PX",
  "Wei Chen\n8500 No. 3 Rd ?\nRichmond BC V6Y 2E3",
]

const written_doors = [
  "Apt 5", "#77", "Unit B", "2nd floor", "Basement", "Apt - 5", "Suite PHA", "Flat 2",
]

const remark_starts = ["If out", "Neighbor", "Note: if out", "No PO boxes", "Left at door", "Rear"]
const remark_pieces = ["ring twice", "try 14 Park Ave", "1/5/2027", "thanks!", "Apt 6", "No 9"]

test "a line below the address still gives the apartment that it starts with" {
  var clerk = Clerk()
  clerk.save("{plain_jane}\n{each("Apt 4", "Apt 4, ring twice")}")
  expect street_line() == "12 Main St Apt 4"
}

test "a line below the address gives the apartment if that's all of it, or starts it with a number" {
  (line, expected) = each(
    ("Basement", "Basement"),
    ("- Suite PHA", "Suite PHA"),
    ("Apt - 4", "Apt - 4"),
    ("Unit B ring twice", "Unit B|?ring twice"),
    ("Apt Four, ring twice", "Apt Four|?ring twice"),
    ("Rear, Second Floor, ring twice", "Rear, Second Floor|?ring twice"),
    ("Flat 2 Rose Court", "Flat 2|?Rose Court"),
    ("Apt 4, No PO boxes please", "Apt 4|?No PO boxes please"),
    ("Apt 4 or try 14 Main St, Apt 5", "Apt 4|?or try 14 Main St, Apt 5"),
    ("Ring twice, Apt: 4", "4|?Ring twice"),
    ("Tel: 555-0134, Apt 4", "Apt 4"),
    ("Basement, ring twice", "|?Basement, ring twice"),
    ("No one is in before 5", "|?No one is in before 5"),
    ("Ask Bob, 555-0199, Apt 5", "|?Ask Bob, 555-0199, Apt 5"),
  )
  entry = sorter.sort("Jane Doe\n12 Main St\nSalem OR 97301\n{line}", country("US")).entry
  expect ([entry.apartment] + entry.leftovers).join("|?") == expected
}

test "the postal code's line is still part of the address" {
  expect located("7 High St\nLondon\nN1 9GU, Flat 4", "UK") == "7 High St|Flat 4||N1 9GU"
}

test "a number and a floor word just below the street are still part of the address" {
  expect located("1015 CS Amsterdam\nKerkweg 2\n2 hoog", "Netherlands")
    == "Kerkweg 2|2 hoog||1015 CS"
}

test "a remark below the address is left over whole" {
  remark = each(
    "Leave with neighbor, Apt 5",
    "No PO boxes please",
    "Left at door",
    "Order of 1/5/2027 #4471",
  )
  var clerk = Clerk()
  clerk.save("{plain_jane}\n{remark}")
  expect (saved()[0].apartment, saved()[0].leftovers) == ("", [remark])
  expect street_line() == "12 Main St"
}

test "a remark hides no duplicate" {
  text = jane_with_street("12 Main St Apt 4")
  expect clerk_after_both(text, "{text}\nNo PO boxes please").offered() == [1]
}

test "a remark isn't cut at a dash, unless that sets off a country's name" {
  (line, leftovers) = each(
    ("Left at door - thanks", "?Left at door - thanks"),
    ("Ring / knock twice!", "?Ring / knock twice!"),
    ("Lombardia - Italy", "?Lombardia|?Italy"),
  )
  expect sorted("Jane Doe\n12 Main St\nSalem 97301\n{line}").ends_with("=97301|{leftovers}")
}

test "no remark below an address changes its label, or which contact it's a duplicate of" (
  start: u8,
  pieces: List<u8>,
  door: u8,
  between: u8,
) {
  parts = ["{pick(remark_starts, start)} please"]
    + pieces.first_items(3).map(piece => Text(pick(remark_pieces, piece)))
    + [Text(pick(written_doors, door))]
  remark = parts.join(pick([", ", " - ", "; "], between))
  for layout in whole_addresses {
    for apartment in ["", "Apt 4"] {
      address = layout.replace("?", apartment)
      (plain, remarked) = (pasted(address), pasted("{address}\n{remark}"))
      expect remarked == Contact { ..plain, leftovers: [remark] }
      expect reason(plain, remarked) == :name_and_address
    }

    // Nor does it keep the real apartment off the label, unless it has a further street.
    below = if remark.contains("Park Ave") { "" } else { "Apt 4" }
    expect pasted("{layout.replace("?", "")}\n{remark}\nApt 4").apartment == below
  }
}

test "a second address doesn't give the first its apartment" {
  var clerk = Clerk()
  clerk.save("{plain_jane}\n\nBob Lane\n9 Oak Ave{each(" ", "\n")}Apt 7\nPortland OR 97201")
  expect street_line() == "12 Main St"
}

test "a second address is left over whole" {
  expect sorted("1 Elm St\nApt 4\nSalem 97301\n9 Oak Rd\nApt 7")
    == "street=1 Elm St|apartment=Apt 4|town=Salem|postal code=97301|?9 Oak Rd|?Apt 7"
}

test "the captions of a second address add nothing to the apartment" {
  other = each("Billing address: 9 Oak Rd", "9 Oak Rd, Boston 02101")
  jane = pasted("Jane Doe\n12 Main St\nApt: 4\nSalem OR 97301\n{other}\nApt: 7\nFloor: 2")
  expect jane.apartment == "4" and jane.leftovers == [other, "Apt: 7", "Floor: 2"]
}

test "only a street starts a second address" {
  (line, apartment) = each(
    ("2 Way Radio", "Floor 3"),
    ("Item: 2 Way Radio", "Floor 3"),
    ("Address line 2: PO Box 7", "Floor 3"),
    ("2 boxes for Bob Lane", "Floor 3"),
    ("9 Oak Rd", ""),
    ("1200 Broadway, New York NY 10001", ""),
    ("Street: 9 Oak Rd", ""),
    ("9 Oak Rd, Boston MA 02101", ""),
  )
  order = "Jane Doe\nAddress line 1: 12 Main St\nSalem OR 97301\n{line}\nFloor: 3"
  expect pasted(order).apartment == apartment
}

test "no further street changes an address's label or duplicates, however its apartment is written" (
  street: u8,
  door: u8,
) {
  further =
    pick(["9 Oak Ave", "9 W 34th St", "PO Box 9", "302-1450 Oak St", "9100 No. 3 Rd"], street)
  (caption, between) = each(("", " "), ("", "\n"), ("Apt: ", "\n"), ("Address line 2: ", "\n"))
  other = "Bob Lane\n{further}{between}{caption}{pick(written_doors, door)}{each("", "\nPortland")}"
  for layout in whole_addresses {
    for apartment in ["", "Apt 4"] {
      address = layout.replace("?", apartment)
      (plain, both) = (pasted(address), pasted("{address}\n\n{other}"))
      expect (other, label_of(both)) == (other, label_of(plain))
      expect (both, reason(plain, both)) == (both, some(Reason.name_and_address))
    }
  }
}
