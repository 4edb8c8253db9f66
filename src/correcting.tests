// Opening a saved contact, and correcting it.
import system { FakeDisk }
import ./customers { jane_in_full, plain_bob }
import ./driver {
  Clerk, add_to_book, clerk_with_jane_in_form, clerk_with_three, ctrl_n, ctrl_q, ctrl_r, ctrl_s,
  delete, escape, f3, f5, f6, f8, is_in_a_file, label_file, right, saved, saved_as, saved_numbers,
}
import ./helpers { jane }

with Fs, Disk, FileInfo, FileControl = FakeDisk.new()

// Contact 1 is Jane, saved under this country's name.
fn clerk_with_jane_saved_under(country: Str) -> Clerk {
  add_to_book(Contact { ..jane(), country })
  Clerk()
}

test "a contact is corrected once its changes are confirmed" {
  var clerk = clerk_with_three()
  files = Fs.files
  clerk.open(1)
  expect clerk.app.form.entry == saved_as(1) and clerk.sees(["Editing contact 1", "Ring twice"])
  clerk.retype(:apartment, "Apt 6")
  clerk.press(ctrl_s)
  expect clerk.sees([
    "Editing contact 1",
    "Save 1 change to contact 1?",
    "Apartment: Apt 4 → Apt 6",
  ])
  clerk.press("\r nY{ctrl_s}")
  clerk.paste("y")
  clerk.press(escape)
  expect Fs.files == files and clerk.app.form.entry.apartment == "Apt 6"

  clerk.press("{ctrl_s}y")
  expect saved().map(contact => contact.apartment) == ["Apt 6", "", "Apt 5"]
    and clerk.has_blank_form()
  expect label_file("0001") == "Jane Doe\n12 Main St Apt 6\nSpringfield, IL 62704\n"
  expect clerk.sees(["Saved contact 1. Contact 3 has a like name"])
}

test "saving a contact that hasn't changed writes nothing, and ends the edit" {
  var clerk = clerk_with_three()
  clerk.open(2)
  writes = Fs.changes_tried
  clerk.retype(:person, each("Bob Lane", " Bob Lane "))
  clerk.press(ctrl_s)
  expect Fs.changes_tried == writes and clerk.has_blank_form() and clerk.sees(["Nothing changed"])
}

test "all of a long list of changes can be read" {
  var clerk = clerk_with_three()
  clerk.open(1)
  notes = List.filled_by(300, index => "Order{index}.")
  clerk.app.form.entry.company = notes[40..].join(" ")
  clerk.app.form.entry.leftovers = copy notes[..40]
  clerk.press(ctrl_s)
  expect clerk.misses(notes) == []
  expect clerk.sees([
    "Editing contact 1",
    "Save 42 changes",
    "Leftover dropped: Ring twice",
    "y save",
  ])
}

test "a paste isn't compared with the opened contact" {
  var clerk = clerk_with_three()
  clerk.open(2)
  clerk.paste(plain_bob)
  expect clerk.app.notice == :info("Sorted for United States, with 0 leftovers.")
}

test "a correction that can't be saved keeps the form, the contact and its label" {
  var clerk = clerk_with_three()
  files = Fs.files
  Fs.free_bytes = 0
  clerk.correct(2, :street, "19 Oak Ave")
  expect Fs.files == files and clerk.sees(["Editing contact 2", "19 Oak Ave", "Not saved"])
}

test "F5 asks first if the form has anything unsaved" {
  var clerk = clerk_with_three()
  clerk.retype(:person, "Ann")
  clerk.open(2)
  expect clerk.sees(["Open contact 2?", "hasn't been saved"])
  clerk.press(each("n", escape))
  expect clerk.app.form.entry.name == "Ann" and not clerk.screen.contains("Editing")
  clerk.open(2)
  clerk.press("y")
  expect clerk.sees(["Editing contact 2", "Bob Lane"])
  clerk.open(3)
  expect clerk.sees(["Editing contact 3", "Apt 5"])
}

test "while editing, Ctrl-N and Ctrl-Q ask first only if something has changed" {
  control = each("", "name", "paste", "country", "leftovers")
  key = each(ctrl_n, ctrl_q)
  var clerk = clerk_with_three()
  files = Fs.files
  clerk.open(1)
  if control != "" {
    clerk.go_to(control)
    clerk.press("x{right}{delete}{key}")
    expect clerk.sees(["Editing contact 1", "hasn't been saved"]) and not clerk.session.has_quit()
  }

  clerk.press(if control == "" { key } else { "y" })
  expect if key == ctrl_n { clerk.has_blank_form() } else { clerk.session.has_quit() }
  expect Fs.files == files
}

test "a contact is opened as it's saved now, however old the list or the question is" {
  var first = clerk_with_three(), second = Clerk()
  first.press("Ann")
  first.choose(2)
  (before, after) = each(("", "{f5}y"), (f5, "y"))
  first.press(before)
  second.correct(2, :phone, "503-555-0101")
  first.press(after)
  expect first.sees(["Editing contact 2", "503-555-0101"])
}

test "a contact whose country has no template isn't opened, but can be removed" {
  var clerk = clerk_with_jane_saved_under("Italy")
  clerk.open(1)
  expect clerk.sees(["Not opened: Italy has no template."])
    and clerk.app.form == Form("United States")
  clerk.press("{f8}y")
  expect saved() == []
}

test "a contact that's saved under a template's other name opens on that template" {
  var clerk = clerk_with_jane_saved_under("Deutschland")
  clerk.open(1)
  clerk.press(ctrl_s)
  expect clerk.sees(["Save 1 change", "Country: Deutschland → Germany"])
}

test "opening a contact that's saved under a template's other name is nobody's change" {
  var clerk = clerk_with_jane_saved_under("Deutschland")
  clerk.open(1)
  clerk.press(ctrl_n)
  expect clerk.has_blank_form()

  clerk.save(jane_in_full)
  clerk.press("n")
  clerk.open(1)
  clerk.press("{ctrl_s}\r")
  expect clerk.sees(["contact 1 is removed"]) and not clerk.screen.contains("colleague")
}

test "after F6 a paste gives the new address and its country, and the rest stays" {
  var clerk = clerk_with_three()
  clerk.open(1)
  clerk.go_to("street")
  expect clerk.sees(["F4 template", "F6 move"])
  clerk.press(f6)
  clerk.paste("Jane Doe\n1450 Granville St\nVancouver BC V6Z 1L2".replace("\n", each("\n", ", ")))
  entry = clerk.app.form.entry
  expect (entry.country, entry.apartment, entry.phone) == ("Canada", "", "217-555-0134")
  expect entry.leftovers == ["Ring twice"]
  clerk.press("{each("", ctrl_r)}{ctrl_s}")
  expect clerk.app.form.entry == entry and clerk.sees(["Country: United States → Canada"])
  clerk.press("y")
  expect label_file("0001") == "Jane Doe\n1450 Granville St\nVANCOUVER BC  V6Z 1L2\nCANADA\n"
}

test "a contact that loses its address loses its label, and still needs a name" {
  var clerk = clerk_with_three()
  clerk.open(2)
  clerk.press("{f6}{ctrl_s}y")
  expect saved_as(2) == Contact { country: "United States", name: "Bob Lane" }
  expect label_file("0002") is none and clerk.sees(["Its old label was deleted."])
  clerk.open(2)
  clerk.retype(:person, "")
  clerk.press(ctrl_s)
  expect clerk.sees(["Editing contact 2", "Not saved: a contact needs a name or a company."])
  expect clerk.session.focused_name() == "name"
  clerk.press(ctrl_n)
  expect clerk.sees(["hasn't been saved"])
}

test "F6 does nothing to a new contact's form" {
  var clerk = clerk_with_jane_in_form()
  clerk.press(f6)
  expect clerk.app.form.entry == jane() and not clerk.screen.contains("F6")
}

test "a correction is refused after a colleague's, and is then listed against that" {
  var first = clerk_with_three(), second = Clerk()
  second.open(2)
  second.retype(:street, "19 Oak Ave")
  (before, after) = each(("", ctrl_s), (ctrl_s, "y"))
  second.press(before)
  first.correct(2, :phone, "503-555-0101")
  files = Fs.files
  second.press(after)
  expect Fs.files == files
  expect second.sees([
    "Editing contact 2",
    "19 Oak Ave",
    "Not saved: a colleague has changed contact 2.",
  ])
  second.press(ctrl_s)
  expect second.sees(["Save 2 changes", "9 Oak Ave → 19 Oak Ave", "Phone: 503-555-0101 → (blank)"])
  second.press("y")
  expect (saved()[1].street, saved()[1].phone) == ("19 Oak Ave", "")
}

test "a colleague's change isn't taken for the clerk's own" {
  var first = clerk_with_three(), second = Clerk()
  second.open(2)
  first.correct(2, :phone, "503-555-0101")
  second.press(ctrl_s)
  expect second.sees(["a colleague has changed contact 2."])
  second.press(ctrl_n)
  expect second.has_blank_form() and saved_as(2)?.phone == "503-555-0101"
}

test "a duplicate that a colleague saves while the changes are listed is shown" {
  var first = clerk_with_three(), second = Clerk()
  first.open(2)
  first.retype(:street, "19 Oak Ave")
  first.press(ctrl_s)
  second.save(plain_bob.replace("9 Oak", "19 Oak"))
  first.press("y")
  expect first.offered() == [4] and saved_as(2)?.street == "9 Oak Ave"
  first.press("ny")
  expect saved_numbers() == [1, 2, 3, 4] and saved_as(2)?.street == "19 Oak Ave"
}

test "the form of a contact that a colleague has removed becomes that of a new one" {
  var first = clerk_with_three(), second = Clerk()
  first.open(2)
  first.retype(:street, "19 Oak Ave")
  (before, after) = each(("", ctrl_s), (ctrl_s, "y"))
  first.press(before)
  second.remove(2)
  first.press(after)
  expect first.sees(["19 Oak Ave", "Not saved", "has been removed"])
    and not first.screen.contains("Editing")
  expect not is_in_a_file("Bob Lane")
  first.press(ctrl_s)
  expect saved_numbers() == [1, 3, 4] and saved_as(4)?.street == "19 Oak Ave"
}

test "the form becomes a new contact's if the clerk removes its contact, or finds it missing in F3" {
  var first = clerk_with_three(), second = Clerk()
  first.open(2)
  if each(true, false) {
    first.remove(2)
  } else {
    second.remove(2)
    first.press("{f3}{escape}")
  }

  expect first.sees(["Bob Lane", "has been removed"]) and not first.screen.contains("Editing")
  first.press(ctrl_s)
  expect saved_numbers() == [1, 3, 4]
}
