import system { FakeDisk }
import ./contact { Contact }
import ./customers { order_form_with_line_1 }
import ./driver { Clerk, label_file, saved }
import ./helpers { label_of, pasted }

with Fs, Disk, FileInfo, FileControl = FakeDisk.new()

// What a customer might write in the second line of an address.
const second_lines = [
  "",
  "4B",
  "4",
  "B",
  "II",
  "#4",
  "Apt 4",
  "Apt 4 East",
  "Apt 4 - B",
  "Bldg 2, Apt 4",
  "2nd floor",
  "Whg. 7",
  "Leave at door",
  "Rose Court",
  "Shere",
  "Space 14",
  "555-0134",
  "Gate code: 4471",
  "Apt 4 Phone number: 555-0134",
  "Suite: 4",
  "a@example.com",
]

test "an order form's two address lines are on the label" {
  (third_line, printed, leftovers) = each(
    ("Address line 2: Apt 4", "12 Main St Apt 4", ""),
    ("Address 2: 4B", "12 Main St Apt 4B", ""),
    ("Address line 2: Leave at door", "12 Main St", "Leave at door"),
    ("Address line 2:", "12 Main St", ""),
  )
  var clerk = Clerk()
  clerk.save(order_form_with_line_1(third_line))
  expect label_file("0001") == "Jane Doe\n{printed}\nSpringfield, IL 62704\n"
  expect saved()[0].street == "12 Main St" and saved()[0].leftovers.join("|") == leftovers
}

test "a second address line is sorted as a line after the street, wherever it's pasted" {
  (street, town, code) = each(
    ("12 Main St", "Salem", "97301"),
    ("7 High St", "London", "N1 9GU"),
    ("Hauptstraße 5", "Berlin", "10115"),
  )
  caption = each("Address line 2:", "ADDRESS 2:", "Street Address Line 2:")
  others = ["Name: Jane Doe", "Address line 1: {street}", "City: {town}", "Postcode: {code}"]
  for value in second_lines {
    plain = pasted("Name: Jane Doe\n{street}\n{value}\nCity: {town}\nPostcode: {code}")
    for at in 0..=others.size {
      for between in ["\n", ", "] {
        text = (others[..at] + ["{caption} {value}"] + others[at..]).join(between)
        var entry = pasted(text)

        // In the middle of a line, these captions are kept.
        if between == ", " {
          entry.leftovers.retain(kept => kept != caption and kept != "Address line 1:")
        }

        expect (text, entry) == (text, plain)
      }
    }
  }
}

test "the first address line gives the street, whatever else looks like one" {
  street = each("12 Main St", "12 Broadway", "Rose Cottage", "PO Box 7", "302-1450 Oak St")
  for value in ["", "Apt 4", "4B", "PO Box 9", "9 Oak Rd", "Rose Court"] {
    text = "Jane Doe\nAddress line 1: {street}\nAddress line 2: {value}\nSalem, OR 97301"
    expect (text, pasted(text).street, pasted(text).town) == (text, street, "Salem")
  }
}

test "the second line of another address stays with that address" {
  own = each("", "Apt 4")
  other = "Address line 1: 9 Oak Rd\nAddress line 2: Apt 7"
  first = "Jane Doe\nAddress line 1: 12 Main St Floor 3\n{own}\nSalem OR 97301".replace(
    "Apt",
    "Address line 2: Apt",
  )
  expect pasted("{first}\n{other}") == Contact { ..pasted(first), leftovers: ["9 Oak Rd", "Apt 7"] }
}

test "the address lines may be called shipping lines, or split the street between them" {
  lines = "Shipping address line 1: 12 Main St\nShipping address line 2: 4B"
  expect label_of(pasted("Jane Doe\n{lines}\nSalem OR 97301")).contains("12 Main St Apt 4B")
  expect pasted("Address line 1: 7\nAddress line 2: High St\nLondon\nN1 9GU").street == "7, High St"
}
