// Saving a new contact.
import io
import system { FakeDisk }
import ./customers { jane_in_full }
import ./driver {
  Clerk, clerk_after_jane, clerk_with_jane_in_form, ctrl_s, down, escape, f2, f3, f7, label_file,
  saved,
}
import ./helpers { jane }

with Fs, Disk, FileInfo, FileControl = FakeDisk.new()

test "saving keeps the contact with its leftovers, prints its label and clears the form" {
  var clerk = Clerk()
  clerk.paste("{jane_in_full}\njane@example.com")
  clerk.press(ctrl_s)
  expect saved() == [Contact { ..jane(), leftovers: ["jane@example.com"] }]
  expect label_file("0001") == "Jane Doe\n12 Main Street Apt 4\nSpringfield, IL 62704\n"
  expect clerk.app.form.is_empty() and clerk.sees(["Saved as contact 1.", "book/labels/0001.txt"])

  clerk.paste("Hans Müller\nHauptstraße 5\n10115 Berlin")
  clerk.press(ctrl_s)
  expect label_file("0002") == "Hans Müller\nHauptstraße 5\n10115 Berlin\nGERMANY\n"
  expect clerk.app.form.entry.country == "United States"
}

test "a field that isn't on the label is saved all the same" {
  var clerk = clerk_with_jane_in_form()
  clerk.press("{f2}germany\r{ctrl_s}")
  expect saved() == [Contact { ..jane(), country: "Germany" }]
}

test "text in the paste box is sorted and shown before it's saved" {
  var clerk = clerk_with_jane_in_form()
  clerk.press("ring twice!{ctrl_s}")
  expect saved().is_empty() and clerk.app.form.entry.leftovers == ["ring twice!"]
}

test "a contact needs a name, and a label needs an address" {
  var clerk = Clerk()
  clerk.paste("217-555-0134")
  clerk.press(ctrl_s)
  expect saved().is_empty() and clerk.sees(["needs a name or a company"])
  clerk.press("{down}{down} Jane {ctrl_s}")
  expect saved().map(each_one => each_one.name) == ["Jane"] and label_file("0001") is none
  expect clerk.sees(["Saved as contact 1. No label was printed: the street is missing."])
}

test "a company with no town is saved, has no label to print, and is named by its undo" {
  var clerk = Clerk()
  clerk.save("Company: Acme Inc\n12 Main St")
  expect clerk.notice() == "Saved as contact 1. No label was printed: the town is missing."
  clerk.press("{f3}\r")
  expect clerk.notice() == "Contact 1. No label was printed: the town is missing."
  clerk.press(escape)
  clerk.press(f7)
  expect clerk.sees(["Undo your save", "Acme Inc", "Contact 1 will go, with its label."])
}

test "if the disk is full, the form is kept so that it can be saved later" {
  var clerk = clerk_with_jane_in_form()
  Fs.free_bytes = 0
  clerk.press(ctrl_s)
  expect clerk.app.form.entry == jane() and clerk.sees(["Not saved"])
  Fs.free_bytes = 1 << 20
  clerk.press(ctrl_s)
  expect saved() == [jane()]
}

test "a contacts file that has been damaged isn't overwritten" {
  var clerk = clerk_with_jane_in_form()
  Fs.files["book/contacts.json"] = copy "oops".bytes
  clerk.press(ctrl_s)
  expect Fs.files["book/contacts.json"] == "oops" and clerk.sees(["Not saved", "damaged"])
}

test "a contacts file that can't be read isn't taken for an empty one" {
  var clerk = clerk_after_jane("Al Roe\n9 Oak Rd\nSalem OR 97301")
  form = clerk.app.form
  Fs.denied = ["book/contacts.json"]
  clerk.press(f3)
  expect clerk.sees(["Can't list the contacts"])
  clerk.press(ctrl_s)
  Fs.denied = []
  expect saved() == [jane()] and clerk.app.form == form and clerk.sees(["Not saved"])
}

test "nothing is saved while a colleague keeps the folder locked" {
  var clerk = clerk_with_jane_in_form()
  _lock = io.lock("book/")
  clerk.press(ctrl_s)
  expect saved() == [] and clerk.app.form.entry == jane() and clerk.sees(["Not saved"])
}
