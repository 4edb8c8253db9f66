// Undoing the last save with F7. view.tests also has clerks who undo at random.
import system { FakeDisk }
import ./customers { ann_with_remark, jane_in_full, plain_ann, plain_bob, sophie_with_street }
import ./driver {
  Clerk, add_to_book, clerk_after_ann, clerk_joining, clerk_with_three, clerk_with_two, ctrl_n,
  ctrl_s, down, escape, f3, f4, f5, f6, f7, f8, is_in_a_file, label_file, right, saved, saved_as,
  saved_numbers,
}
import ./helpers { jane }

with Fs, Disk, FileInfo, FileControl = FakeDisk.new()

fn Clerk.expect_nothing_to_undo(edit self) {
  (files, form) = (Fs.files, @app.form)
  expect not @screen.contains("F7")
  @press(f7)
  expect @sees(["There's nothing to undo."]) and @app.screen == :form
  expect Fs.files == files and @app.form == form
}

test "there's nothing to undo at the start" {
  var clerk = clerk_with_two()
  clerk.expect_nothing_to_undo()
}

test "there's nothing to undo after a removal" {
  var clerk = clerk_after_ann()
  clerk.remove(2)
  clerk.expect_nothing_to_undo()
  expect saved_numbers() == [1, 3]
}

test "there's nothing to undo after a join" {
  var clerk = clerk_joining()
  clerk.press("\ry")
  clerk.expect_nothing_to_undo()
}

test "F7 and y take away an added contact and its label, and bring back the form" {
  var clerk = clerk_with_two()
  clerk.paste(ann_with_remark)
  form = clerk.app.form
  clerk.press(ctrl_s)
  files = Fs.files
  expect clerk.sees(["F4 template", "F7 undo"])
  clerk.press(f7)
  expect clerk.sees(["Ann Reed", "Contact 3 will go"]) and not clerk.screen.contains("discarded")
  clerk.press("\r nY{f7}{ctrl_s}")
  clerk.paste("y")
  clerk.press(escape)
  expect Fs.files == files and clerk.has_blank_form()

  clerk.press("{f7}y")
  expect saved_numbers() == [1, 2] and label_file("0003") is none and not is_in_a_file("Ann Reed")
  expect clerk.app.form == form and clerk.sees(["Leave at door", "5 Elm St", "contact 3 is gone"])
  clerk.expect_nothing_to_undo()
}

test "a contact that's saved again after an undo gets a new number, and can be undone too" {
  var clerk = clerk_after_ann()
  clerk.press("{f7}y{ctrl_s}")
  expect saved_numbers() == [1, 2, 4]
  clerk.press("{f7}y")
  expect saved_numbers() == [1, 2] and clerk.app.form.entry.name == "Ann Reed"
}

test "undoing a merge brings back the contact, its label and the form" {
  var clerk = clerk_with_two()
  files = Fs.files
  clerk.paste("Bob Lane\n9 Oak Avenue\nSalem, OR 97301\n503-555-0101\nRing twice")
  form = clerk.app.form
  clerk.press("{ctrl_s}{down}{down}{right}\ry{f7}")
  expect clerk.sees([
    "Bob Lane",
    "3 changes",
    "Street: 9 Oak Avenue → 9 Oak Ave",
    "Phone: 503-555-0101 → (blank)",
    "Leftover dropped: Ring twice",
  ])
  clerk.press("y")
  expect Fs.files == files and label_file("0002") == "{plain_bob}\n"
  expect clerk.app.form == form and not clerk.screen.contains("Editing")
  expect clerk.sees(["9 Oak Avenue"]) and clerk.sees(["Ring twice", "503-555-0101"])
  clerk.press(ctrl_s)
  expect clerk.offered() == [2]
}

test "a merge that changed nothing is still the last save" {
  var clerk = clerk_after_ann()
  files = Fs.files
  clerk.save(plain_bob)
  clerk.press("\ry{f7}")
  expect clerk.sees(["Bob Lane", "Contact 2 will stay as it is"])
  clerk.press("y")
  expect Fs.files == files and clerk.app.form.entry.name == "Bob Lane"
}

test "undoing a correction brings back the old country, and the edit goes on" {
  var clerk = clerk_with_two()
  before = saved()
  clerk.open(1)
  clerk.press(f6)
  clerk.paste("1450 Granville St\nVancouver BC V6Z 1L2")
  form = clerk.app.form
  clerk.press("{ctrl_s}y{f7}")
  expect clerk.sees(["Jane Doe", "6 changes", "Country: Canada → United States"])
  clerk.press("y")
  expect saved() == before and saved_as(1)?.country == "United States"
  expect label_file("0001") == "Jane Doe\n12 Main St Apt 4\nSpringfield, IL 62704\n"
  expect clerk.app.form == form and clerk.sees(["Editing contact 1", "Canada", "Vancouver"])
  clerk.press(ctrl_s)
  expect clerk.sees(["Save 6 changes to contact 1?"])
}

test "an undo brings back a label that the save deleted" {
  var clerk = clerk_with_two()
  clerk.open(2)
  clerk.press("{f6}{ctrl_s}y")
  expect label_file("0002") is none
  clerk.press("{f7}y")
  expect label_file("0002") == "{plain_bob}\n"
}

test "an undo deletes the label of a contact that had no address" {
  var clerk = Clerk()
  clerk.retype(:person, "Bob Lane")
  clerk.press(ctrl_s)
  clerk.save(plain_bob)
  clerk.press("\ry")
  expect label_file("0001") == "{plain_bob}\n"
  clerk.press("{f7}y")
  expect label_file("0001") is none and clerk.sees(["Undone", "Its old label was deleted."])
}

test "an undo gives back a country that has no template, and a leftover that names another" {
  add_to_book(Contact { ..jane(), country: "Italy", leftovers: ["Spain"] })
  var clerk = Clerk()
  before = saved()
  clerk.save(jane_in_full)
  clerk.press("{right}\ry")
  expect label_file("0001") is not none
  clerk.press("{f7}y")
  expect saved() == before
  expect clerk.sees(["Italy has no template", "book/labels/0001.txt is out of date"])
}

test "only the last save is undone, and printing or changing nothing isn't one" {
  var clerk = clerk_after_ann()
  clerk.correct(2, :street, "19 Oak Ave")
  clerk.choose(1)
  clerk.press("\r")
  expect clerk.sees(["labels/0001.txt"])
  clerk.press("{f5}{ctrl_s}")
  expect clerk.sees(["Nothing changed"])
  clerk.press("{f7}y")
  expect saved_as(2)?.street == "9 Oak Ave" and saved_as(3)?.name == "Ann Reed"
  clerk.expect_nothing_to_undo()
}

test "a refused save, clearing the form and saving a template don't use the undo up" {
  var clerk = clerk_after_ann()
  clerk.save("217-555-0199")
  expect clerk.sees(["Not saved"])
  clerk.press("{ctrl_n}y{f4}{ctrl_s}")
  expect clerk.sees(["Saved the template"])
  clerk.press("{f7}y")
  expect saved_numbers() == [1, 2] and clerk.app.form.entry.name == "Ann Reed"
}

test "a removal or a join that's refused leaves the undo" {
  var clerk = if each(true, false) { clerk_joining() } else { clerk_with_three() }
  if clerk.offered() == [1] { clerk.press("\r") } else { clerk.press("{f3}{down}{down}{f8}") }
  var colleague = Clerk()
  colleague.correct(1, :company, "Acme")
  clerk.press("y{escape}")
  expect clerk.sees(["has just been changed"])
  clerk.press("{f7}y")
  expect saved_numbers() == [1, 2]
}

test "F7 says so if it will discard what's in the form" {
  var clerk = clerk_after_ann()
  clerk.go_to(each("name", "paste"))
  clerk.press("Tom{f7}")
  expect clerk.sees(["Contact 3 will go", "will be discarded"])
  clerk.press(escape)
  expect clerk.sees(["Tom"])
  clerk.press("{f7}y")
  expect clerk.app.form.entry.name == "Ann Reed" and not clerk.screen.contains("Tom")
  expect clerk.session.focused_name() == "paste"
}

test "an opened contact is only said to be discarded if it has been changed" {
  var clerk = clerk_after_ann()
  clerk.open(each(2, 3))
  expect clerk.sees(["F4 template", "F6 move", "F7 undo"])
  is_changed = each(false, true)
  if is_changed { clerk.retype(:company, "Acme") }
  clerk.press(f7)
  expect clerk.screen.contains("will be discarded") == is_changed
  clerk.press("y")
  expect clerk.app.form.entry.name == "Ann Reed" and not clerk.screen.contains("Editing")
}

test "all of a long undo can be read, with its name and its warning" {
  var clerk = clerk_with_two()
  clerk.open(2)
  notes = List.filled_by(300, index => "Order{index}.")
  clerk.app.form.entry.name = "Robert {notes[40..].join(" ")}"
  clerk.app.form.entry.leftovers = copy notes[..40]
  clerk.press("{ctrl_s}yTom{f7}")
  expect clerk.misses(notes) == []
  expect clerk.sees(["contact 2?", "Robert", "41 changes", "will be discarded", "y undo"])
}

test "the keys and every field are in sight beside an undo's long notice" {
  var clerk = clerk_with_two()
  clerk.open(2)
  clerk.app.form.entry = Contact {
    ..jane(),
    name: "Bob",
    company: "Acme",
    district: "East",
    street: "9 Oak Ave",
  }

  clerk.press("{ctrl_s}y")
  Fs.denied = ["book/labels/0002.txt"]
  clerk.press("{f7}y")
  expect clerk.sees(["Editing contact 2", "Acme", "Phone", "East", "out of date", "F6 move"])
}

test "an undo is refused if a colleague has changed or removed the contact" {
  (before, after) = each(("", f7), (f7, "y"))
  (number, fate) = (each(2, 3), each("changed", "removed"))
  var first = clerk_after_ann(), second = Clerk()
  if number == 2 { first.correct(2, :street, "19 Oak Ave") }
  first.press("Tom{before}")
  if fate == "removed" { second.remove(number) } else { second.correct(number, :company, "Acme") }
  (files, form) = (Fs.files, first.app.form)
  first.press(after)
  expect Fs.files == files and first.app.form == form and first.app.screen == :form
  expect first.sees(["Not undone: a colleague has {fate} contact {number}", "F7 undo"])
}

test "an undo is refused once a colleague has joined or merged a customer into the contact" {
  (before, after) = each(("", f7), (f7, "y"))
  is_join = each(true, false)
  var clerk = Clerk(), colleague = Clerk()
  if is_join { colleague.save(plain_ann) }
  clerk.save(plain_ann)
  if is_join { clerk.press("n") }
  clerk.press(before)

  if is_join { colleague.open(1) } else { colleague.paste(plain_ann) }
  colleague.press("{ctrl_s}\ry")
  number = if is_join { 2 } else { 1 }
  expect colleague.sees(["Merged into contact {number}"])

  files = Fs.files
  clerk.press(after)
  expect clerk.sees(["Not undone: a colleague has merged into", "contact {number}"])
  expect Fs.files == files and clerk.app.screen == :form and clerk.app.form.is_empty()
  expect saved_numbers() == [number] and label_file(number.zero_pad(4)) == "{plain_ann}\n"
}

test "an undo isn't refused if a colleague only prints the label, or merges into another contact" {
  var clerk = clerk_after_ann(), colleague = Clerk()
  colleague.choose(3)
  colleague.press("\r{escape}")
  expect colleague.sees(["labels/0003.txt"])
  colleague.save(plain_bob)
  colleague.press("\ry")
  expect colleague.sees(["Merged into contact 2"])
  clerk.press("{f7}y")
  expect saved_numbers() == [1, 2] and label_file("0003") is none
}

test "each clerk undoes their own last save, and keeps what the other has saved" {
  var first = clerk_after_ann(), second = Clerk()
  second.correct(3, :company, "Acme")
  first.press(f7)
  second.press("{f7}y{ctrl_n}y")
  second.save(sophie_with_street("1450 Granville St"))
  first.press("{f7}y")
  expect saved_numbers() == [1, 2, 4] and first.app.form.entry.name == "Ann Reed"
}

test "an undo that can't be saved changes nothing, and can be tried again" {
  var clerk = clerk_after_ann()
  clerk.press("Tom")
  (files, form) = (Fs.files, clerk.app.form)
  (room, denied) = each((0, "book/other"), (100, "book/other"), (1 << 20, "book/contacts.json"))
  (Fs.free_bytes, Fs.denied) = (room, [Text(denied)])
  clerk.press(f7)
  if clerk.app.screen is :confirm_undo(_) { clerk.press("y") }
  expect Fs.files == files and clerk.app.form == form and clerk.sees(["Not undone"])

  (Fs.free_bytes, Fs.denied) = (1 << 20, [])
  clerk.press("{f7}y")
  expect saved_numbers() == [1, 2]
}

test "whichever disk call fails, an undo gives the form back or changes nothing" {
  set_time_limit(120s)
  var clerk = clerk_after_ann()
  (number, name) = each(("0002", "Bob Lane"), ("0003", "Ann Reed"))
  if number == "0002" { clerk.correct(2, :street, "19 Oak Ave") }
  clerk.press(f7)
  (before, printed) = (saved(), label_file(number))
  last_call = 70
  failing = each(0..=last_call)
  Fs.failing_calls = [failing]
  clerk.press("y")
  expect failing < last_call or not Fs.failing_calls.is_empty()  // No call is left untried.
  Fs.failing_calls = []
  if saved() == before {
    expect clerk.sees(["Not undone", "F7 undo"]) and label_file(number) == printed
  } else {
    expected: Text? = if number == "0002" { "{plain_bob}\n" } else { none }
    expect clerk.app.form.entry.name == name and not clerk.screen.contains("F7")
    expect label_file(number) == expected or clerk.sees(["{number}.txt is out of date"])
  }
}
