import system { FakeDisk }
import ./contact { Contact }
import ./customers { sophie_with_street }
import ./driver { Clerk, label_file, saved }
import ./helpers { label_of, located, offer, pasted, pick, reason, sorted }

with Fs, Disk, FileInfo, FileControl = FakeDisk.new()

// Every length is as likely as another, since it's the length that makes one look like a phone.
data Number { digits: u32, length: u8 }

fn Number.text(self) -> Text { "{Int(@digits) + 1}".repeat(7).first_bytes(@length % 7 + 1) }

const dashes = ["-", " - ", " -", "- ", "–", " – "]

const bare_streets = [
  "Granville St", "St Clair Ave W", "W 12th Ave", "5th Ave", "104 Ave", "102 St NW", "Highway 7",
  "Kingsway", "rue Sherbrooke",
]

// The street goes in place of the question mark.
const layouts = [
  "Ann Roy\n?\nVancouver BC V6Z 1L2\n604-555-0177",
  "Ann Roy, ?, Vancouver BC V6Z 1L2, 604-555-0177",
  "Ann Roy 604-555-0177 ? Vancouver BC V6Z 1L2",
  "Ann Roy - 604-555-0177 - ? - Vancouver BC V6Z 1L2",
  "Name: Ann Roy\nAddress: ?\nCity: Vancouver\nPostal code: V6Z 1L2\nTel: 604-555-0177",
  "Please send it to ?, Vancouver BC V6Z 1L2\nAnn Roy\n604-555-0177",
  "Ann Roy\n?\nForest Hills NY 11375\n604-555-0177",
  "Ann Roy ?, Forest Hills NY 11375-1234 USA, 604-555-0177",
  "Ann Roy\n?\nSydney NSW 2000\n604-555-0177",
]

fn ann_at(street: Str) -> Contact { pasted(layouts[0].replace("?", street)) }

fn ways_to_write(apartment: Str, house: Str) -> List<Contact> {
  [
    ann_at("{apartment}-{house} Granville St"),
    ann_at("{apartment} - {house} Granville St"),
    ann_at("#{apartment}-{house} Granville St"),
    ann_at("Unit {apartment}-{house} Granville St"),
    ann_at("{house} Granville Street Apt {apartment}"),
  ]
}

test "an apartment and a house number with a dash between them aren't a phone" {
  var clerk = Clerk()
  clerk.save(sophie_with_street("302-1450 Granville St"))
  expect saved()[0].phone == ""
  expect label_file("0001")
    == "Sophie Tremblay\n302-1450 Granville St\nVANCOUVER BC  V6Z 1L2\nCANADA\n"

  clerk.save(sophie_with_street("507-1450 Granville St"))
  expect clerk.sees(["Saved as contact 2."])
  clerk.save(sophie_with_street("1450 Granville Street Apt 302"))
  expect clerk.offered() == [1]
}

test "there may be spaces around the dash between an apartment and a house number" {
  text = "Anna Weber, 3 - 961 Granville Street, Vancouver BC V6Z 1L2, 604-555-0177"
  var clerk = Clerk()
  clerk.save(text)
  expect saved()[0].phone == "604-555-0177" and saved()[0].leftovers == []
  expect label_file("0001")
    == "Anna Weber\n3 - 961 Granville Street\nVANCOUVER BC  V6Z 1L2\nCANADA\n"

  clerk.save(text.replace("3 - 961", "4 - 961"))
  expect clerk.sees(["Saved as contact 2."])
  clerk.save(text.replace("3 - 961", "3-961"))
  expect clerk.offered() == [1]
}

test "an apartment before a dash is on the label, and tells two customers apart" (
  apartment: Number,
  house: Number,
  dash: u8,
  name: u8,
  layout: u8,
) {
  building = "{house.text()} {pick(bare_streets, name)}"
  street = "{apartment.text()}{pick(dashes, dash)}{building}"
  ann = pasted(pick(layouts, layout).replace("?", street))
  expect label_of(ann).contains("\n{street}") and ann.phone == "604-555-0177"

  neighbor = pasted(pick(layouts, layout).replace("?", "9{street}"))
  expect reason(ann, neighbor) is none
  again = pasted(pick(layouts, layout).replace("?", "{apartment.text()}-{building}"))
  expect reason(ann, again) == :name_and_address
}

test "an apartment before a dash is compared and merged like any other" (
  apartment: Number,
  house: Number,
) {
  ways = ways_to_write(apartment.text(), house.text())
  others =
    ways_to_write("9{apartment.text()}", house.text()) + [ann_at("9{apartment.text()}-7 Oak Rd")]
  bare = ann_at("{house.text()} Granville St")
  for ann in ways {
    for other in others { expect reason(ann, other) is none }
    for same in ways {
      expect reason(ann, same) == :name_and_address and offer(ann, same)?.merged() == ann
    }

    expect reason(ann, bare) == :name_and_building and offer(ann, bare)?.merged() == ann
    filled = offer(bare, ann)?.merged() else panic("it wasn't offered")
    expect reason(filled, ann) == :name_and_address
  }
}

test "letters that are joined to the house number are compared exactly" {
  (first, second) = each(("UPH", "LPH"), ("PH", "TH"), ("BSMT", "BSMA"))
  dash = each("-", "/")
  ann = ann_at("{first}{dash}1450 Granville St")
  expect reason(ann, ann_at("{second}{dash}1450 Granville St")) is none
  expect reason(ann, ann_at("{first}-1450 Granville Street")) == :name_and_address
}

test "a double number starts a street of any kind" {
  street = each(
    "302-1450, rue Sherbrooke",
    "302-1450, 5e Avenue",
    "302-1450 No 3 Rd",
    "302-1450 Our Lady Rd",
    "4B - 1450 Oak St",
    "B - 1450 Oak St",
    "PH2 - 1450A Oak St",
    "4 / 12 Oak St",
  )
  expect sorted("Ann Roy\n{street}\nLaval QC H7N 1A1", "Canada")
    == "name=Ann Roy|street={street}|town=Laval|region=QC|postal code=H7N 1A1"
  expect sorted("Send it to 1-1 Kingsway", "Canada") == "street=1-1 Kingsway|?Send it to"
  expect sorted("Ann Roy #302-1450 Oak St") == "name=Ann Roy|street=1450 Oak St|apartment=#302"
}

test "a double number is found whatever other numbers follow it" {
  street = each("302-1450 Oak St", "302-1450 Kingsway", "3 - 961 8 Mile Rd")
  rest = each("604 555 0177", "3rd floor", "Suite 2")
  expect located("{street} {rest}\nLaval QC H7N 1A1", "Canada").starts_with("{street}|")
  expect located("Marie 3 - 12 rue Cler 75007 Paris", "France") == "3 - 12 rue Cler|||75007"
  expect sorted("555-0134 Lois Lane 12 Main St")
    == "name=Lois Lane|street=12 Main St|phone=555-0134"
}

test "a phone number may come just before a house number with a dash" {
  expect sorted("Ann Lee 555-0134 104-20 Queens Blvd Forest Hills NY 11375")
    == "name=Ann Lee|street=104-20 Queens Blvd|town=Forest Hills|region=NY|postal code=11375|phone=555-0134"
}

test "a short phone number isn't taken for the number of a street that has one" {
  street = each(
    "12 Main St",
    "12 Court St",
    "12 St James Rd",
    "1 Avenue of the Americas",
    "12 Avenue B",
    "12 5th Ave",
    "PO Box 7",
    "RR 2 Box 7",
    "One Main St",
    "1 Broadway",
    "302-1450 Oak St",
  )
  top = each("Lois Lane 555-0134 ", "Lois Lane, 555-0134, ", "Lois Lane - 555-0134 - ")
  expect sorted("{top}{street}\nSalem 97301")
    == "name=Lois Lane|street={street}|town=Salem|postal code=97301|phone=555-0134"
}

test "other numbers beside a dash aren't apartments" {
  expect sorted("Jane 555-0134 Salem OR 97301")
    == "name=Jane|town=Salem|region=OR|postal code=97301|phone=555-0134"
  expect sorted("1 Elm St 555-0134 Federal Way WA 98003")
    == "street=1 Elm St|town=Federal Way|region=WA|postal code=98003|phone=555-0134"
  expect sorted("555-0134 Lois Lane\n12 Main St\nSalem 97301")
    == "name=Lois Lane|street=12 Main St|town=Salem|postal code=97301|phone=555-0134"
  expect sorted("555-0134 Jane Doe") == "name=Jane Doe|phone=555-0134"
  expect sorted("Order 12345 - 12 Main St") == "street=12 Main St|?Order 12345"
  expect located("Salem OR 97301 - 12 Main St") == "12 Main St||OR|97301"
  expect located("Suite 100-200 Rose Court\n7 High St\nSalem 97301")
    == "7 High St|Suite 100-200||97301"
  expect located("12 rue Cler 4 - 75007 Paris", "France") == "12 rue Cler 4|||75007"
}

test "a further street's double number isn't a phone, even below an address with no postal code" {
  expect sorted("Jane Doe\n12 Main St\nSalem\n302-1450 Oak St\nApt 5")
    == "name=Jane Doe|street=12 Main St|town=Salem|?302-1450 Oak St|?Apt 5"
}
