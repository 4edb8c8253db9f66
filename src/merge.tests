import system { FakeDisk }
import ./customers {
  jane_in_full, jane_misspelled, jane_with_street, jane_with_third_line, plain_jane,
}
import ./driver {
  Clerk, clerk_after_both, clerk_after_jane, clerk_with_jane_in_form, ctrl_s, down, escape,
  label_file, left, right, saved,
}
import ./helpers { country, jane, offer }
import ./label

with Fs, Disk, FileInfo, FileControl = FakeDisk.new()

fn proposed(saved: Contact, entry: Contact) -> Merge {
  offer(saved, entry) else panic("it wasn't offered")
}

// An address without the fields that aren't `kept`. With no town or postal code to go by, a form
// stays on the country that it was on.
fn partly(whole: Contact, kept: [Bool], default_country: Str) -> Contact {
  var part = whole
  for field in Field.all {
    if field != :person and not kept[Int(field)] { part.set(field, "") }
  }

  if not part.has(:town) and not part.has(:postal_code) { part.country = default_country }
  part
}

fn abroad() -> Contact {
  Contact {
    ..jane(),
    country: "Canada",
    street: "9 Oak Rd",
    town: "Laval",
    region: "QC",
    postal_code: "H7N 1A1",
  }
}

// Jane, with her apartment in each place where it might be, and then without it.
fn placings(street: Str) -> List<Contact> {
  bare = Contact { ..jane(), company: "Acme", street, apartment: "" }
  [
    Contact { ..bare, apartment: "Apt 104" },
    Contact { ..bare, street: "{street} Apt 104" },
    Contact { ..bare, name: "Jane Doe Apt 104" },
    Contact { ..bare, company: "Acme Apt 104" },
    Contact { ..bare, town: "Springfield Apt 104" },
    Contact { ..bare, district: "Apt 104" },
    Contact { ..bare, leftovers: ["Address line 2: Apt 104"] },
    bare,
  ]
}

fn times_printed(contact: Contact) -> Int {
  label.lines(contact, country("US"), false).join("\n").count("Apt 104")
}

test "a merge starts by keeping what's saved, and filling in the blanks" {
  saved = Contact { ..jane(), phone: "", leftovers: ["a", "b"] }
  entry = Contact { ..jane(), name: "Jane Do", region: "", leftovers: ["b", "c"] }
  expect proposed(saved, entry).merged() == Contact { ..jane(), leftovers: ["a", "b", "c"] }
}

test "a customer who has moved gets the whole new address, and not the old apartment" {
  entry = Contact { ..jane(), country: "Canada", street: "9 Oak Rd", apartment: "", region: "" }
  expect proposed(jane(), entry).merged() == entry
}

test "an apartment that's written in the street is neither lost nor doubled" {
  inline = Contact { ..jane(), street: "12 Main St Apt 4", apartment: "" }
  expect proposed(inline, jane()).merged() == inline
  expect proposed(jane(), inline).merged() == jane()
  expect proposed(Contact { ..jane(), apartment: "" }, inline).merged() == inline
  expect proposed(Contact { ..jane(), apartment: "" }, jane()).merged() == jane()
}

test "each row can be chosen by itself" {
  var merge = proposed(Contact { ..jane(), phone: "" }, Contact { ..jane(), name: "J Doe" })
  merge.choose(:field(:person), true)
  merge.choose(:field(:phone), false)
  expect merge.merged() == Contact { ..jane(), name: "J Doe", phone: "" }
}

test "two parts of one address are put together, under its country" (
  first: [Bool; 9],
  second: [Bool; 9],
) {
  saved = partly(abroad(), first, "United States")
  entry = partly(abroad(), second, "United States")
  merged = proposed(saved, entry).merged()
  either = List.filled_by(first.size, at => first[at] or second[at])
  expect merged == partly(abroad(), either, "United States")
}

test "parts of two addresses are never put together" (first: [Bool; 9], second: [Bool; 9]) {
  (saved, entry) = (partly(jane(), first, "United States"), partly(abroad(), second, "Canada"))
  places: List<Field> = [:town, :region, :postal_code]
  if not places.any(field => saved.has(field) and entry.has(field)) { return }
  merged = offer(saved, entry)?.merged() else return
  side = if entry.has(:street) { entry } else { saved }
  expect merged.country == side.country
  for field in Field.all.filter(field => field.is_address) {
    expect (field, merged.get(field)) == (field, side.get(field))
  }
}

test "an apartment that's on either side's label is on the merged one, once" {
  street = each("12 Main St", "104-20 Queens Blvd")
  for saved in placings(street) {
    for entry in placings(street) {
      expect (saved, entry, times_printed(proposed(saved, entry).merged()))
        == (saved, entry, max(times_printed(saved), times_printed(entry)))
    }
  }
}

test "a likely duplicate is merged field by field, once that's confirmed" {
  var clerk = clerk_after_jane(jane_misspelled)
  expect clerk.sees(["It looks like contact 1"])
  clerk.press(ctrl_s)
  expect clerk.sees(["Like name, similar address.", "(*) Jane Doe", "( ) Jane Deo"])

  clerk.press("{down}{right}{left}{down}{right}{down.repeat(5)}{right}\r")
  expect clerk.sees([
    "Merge into contact 1?",
    "12 Main Street → 12 Main St",
    "217-555-0134 → 217-555-0199",
  ])
  clerk.press("\r nY{ctrl_s}")
  clerk.paste("y")
  expect saved() == [jane()]

  clerk.press("y")
  expect saved() == [Contact { ..jane(), street: "12 Main St", phone: "217-555-0199" }]
  expect label_file("0001") == "Jane Doe\n12 Main St Apt 4\nSpringfield, IL 62704\n"
  expect clerk.app.form.is_empty() and clerk.session.focused_name() == "paste"
}

test "backing out of a merge changes neither the contact nor the form" {
  var clerk = clerk_after_jane(jane_misspelled)
  form = clerk.app.form
  clerk.press("{ctrl_s}{down}{right}y\r{escape}")
  expect clerk.sees(["(*) Jane Deo"])
  clerk.press(escape)
  expect saved() == [jane()] and clerk.app.form == form and clerk.app.screen == :form
}

test "a merge that changes no field says so, keeps the leftovers, and still takes a y" {
  var clerk = clerk_after_both("{plain_jane}\nRing twice", plain_jane)
  expect clerk.sees(["Leftovers kept: Ring twice"])
  clerk.press("\r")
  expect clerk.sees(["All of its fields stay as they are."])
  (screen, files) = (clerk.screen, Fs.files)
  clerk.press("n")
  expect clerk.screen == screen and Fs.files == files
  clerk.press("y")
  expect clerk.sees(["Merged into contact 1."])
  expect saved().map(contact => contact.leftovers) == [["Ring twice"]]
}

test "a likely duplicate can be saved as new, and then either can be merged into" {
  var clerk = clerk_after_jane(jane_misspelled)
  clerk.press("{ctrl_s}n")
  expect saved().map(contact => contact.name) == ["Jane Doe", "Jane Deo"]

  clerk.paste("Jane Doe\nAcme Inc\n12 Main St #4\n62704")
  clerk.press("{ctrl_s}\t")
  expect clerk.sees(["Likely duplicate 2 of 2", "Saved as contact 2"])
  clerk.press("\ry")
  expect saved().map(contact => contact.company) == ["", "Acme Inc"]
}

test "a merge can't leave a contact with no name" {
  var clerk = clerk_after_jane("Company: Acme\n12 Main St #4\n62704\n217-555-0134")
  clerk.press("{ctrl_s}{down}{right}{down}{left}\ry")
  expect saved() == [jane()] and clerk.sees(["Not merged"])
}

test "a merge is refused if a colleague has changed the contact meanwhile" {
  var first = clerk_after_jane(jane_misspelled), second = Clerk()
  first.press("{ctrl_s}{down}{right}\r")
  second.paste("Company: Acme\n{jane_in_full}")
  second.press("{ctrl_s}\ry")
  first.press("y")
  expect saved() == [Contact { ..jane(), company: "Acme" }]
  expect first.sees(["Jane Deo", "Not merged: that contact has just been changed."])
}

test "a duplicate that a colleague saves during a review is shown too" {
  var first = clerk_after_jane(jane_misspelled), second = clerk_with_jane_in_form()
  first.press(ctrl_s)
  second.press("{ctrl_s}n")
  first.press("n")
  expect saved().size == 2 and first.sees(["Likely duplicate 2 of 2"])
}

test "an address that's merged into a contact who had none brings its country" {
  var clerk = Clerk()
  clerk.save("Hans Müller")
  clerk.save("Hans Müller\nHauptstraße 5\n10115 Berlin\nGermany")
  clerk.press("\ry")
  expect label_file("0001") == "Hans Müller\nHauptstraße 5\n10115 Berlin\nGERMANY\n"
}

test "a street that's merged into a contact who had none brings its town" {
  var clerk = Clerk()
  clerk.save("Jane Doe\nBoston MA 02101")
  clerk.save("Jane Doe\n12 Main St\nSalem OR 97301")
  clerk.press("\ry")
  expect label_file("0001") == "Jane Doe\n12 Main St\nSalem, OR 97301\n"
}

test "a merge adds the apartment to a contact who only had it as a leftover" {
  var clerk = Clerk()
  clerk.paste(jane_with_third_line(""))
  clerk.app.form.entry.leftovers = ["Address line 2: Apt 4"]
  clerk.press(ctrl_s)
  clerk.save(jane_with_third_line("Apt 4"))
  clerk.press("\ry")
  expect label_file("0001") == "Jane Doe\n12 Main St Apt 4\nSpringfield, IL 62704\n"
}

test "a merge from a similar address with no apartment keeps the saved street and apartment" {
  var clerk =
    clerk_after_both(jane_with_street("12 Maple St Apt 4"), jane_with_street("12 Mapel St"))
  expect clerk.sees(["Like name, similar address. Only one has an apartment."])
  clerk.press("\ry")
  expect clerk.sees(["Merged into contact 1."])
  expect label_file("0001") == "Jane Doe\n12 Maple St Apt 4\nSalem, OR 97301\n"
}

test "a merge that blanks the street deletes the label" {
  var clerk = clerk_after_jane("Jane Doe")
  clerk.press("{ctrl_s}{down}{down}{right}\ry")
  expect saved()[0].street == "" and label_file("0001") is none
}
