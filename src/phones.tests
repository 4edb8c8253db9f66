import ./helpers { country, pasted }

// Returns the phone, and then the rest of the text.
fn found(text: Str, name: Str = "US") -> Text {
  var split = Paste(text)
  place(edit split, country(name))
  entry = split.gather(name).entry
  ([entry.phone] + entry.leftovers).join("|")
}

test "a number is found alone, after a caption or at the end of an address" {
  number = each(
    "217-555-0134",
    "(217) 555-0134",
    "217.555.0134",
    "+1 (217) 555 0134",
    "217 555 0134",
    "1-800-555-0134",
    "217-555-0134 x12",
    "217-555-0134 ext. 12",
    "+49 (0)30 / 123456-78",
  )
  expect found(number) == number
  expect found("{each("Tel.", "Phone:", "Phone number:", "M")} {number}") == number
  expect found("Springfield IL 62704 {number}") == "{number}|Springfield IL 62704"
}

test "other countries group the digits in other ways" {
  expect found("01632 960123", "UK") == "01632 960123"
  expect found("10115 Berlin 030 1234567", "Germany") == "030 1234567|10115 Berlin"
  expect found("01.23.45.67.89", "France") == "01.23.45.67.89"
  expect found("VIC 3000 0412 345 678", "Australia") == "0412 345 678|VIC 3000"
}

test "a house number or an apartment beside a phone isn't part of it" {
  expect found("Jane 217-555-0134 12 Main St") == "217-555-0134|Jane|12 Main St"
  expect found("Apt 4 217-555-0134") == "217-555-0134|Apt 4"
  expect found("Apt M 217-555-0134") == "217-555-0134|Apt M"
  expect found("Jane - 217 555 0134 - thanks") == "217 555 0134|Jane -|- thanks"
}

test "postal codes, dates, order numbers and faxes aren't phones" {
  text = each(
    "62704-1234",
    "MA 02134-1234",
    "2027-01-06",
    "06/01/2027",
    "Order 1234567890",
    "Hauptstr. 125 10115 Berlin",
    "Fax 217-555-0134",
    "555-01",
  )
  expect found(text) == "|{text}"
}

test "a second number is left over, with its caption" {
  expect found("Tel: 555-0134\nMobile: 555-0199") == "555-0134|Mobile: 555-0199"
  expect found("12345678\nTel: 555-0134") == "555-0134|12345678"
}

test "a phone may still follow a name that ends with an apartment word" {
  (name, phone) = each(
    ("Tea Room", "555-0134"),
    ("Garden Suite", "217-555-0134"),
    ("Garden Suite", "020-79460958"),
  )
  expect pasted("{name} {phone}\n12 Main St\nSalem OR 97301").phone == phone
  expect pasted("Jane Doe\n12 Main St\nSalem OR 97301\nPhone No {phone}").phone == phone
}
