// Removing a contact with F8.
import system { FakeDisk }
import ./customers { jane_with_third_line, plain_bob, sophie_with_street }
import ./driver {
  Clerk, clerk_with_jane_in_form, clerk_with_three, ctrl_s, delete, down, escape, f3, f5, f8,
  is_in_a_file, label_file, saved, saved_numbers, up,
}

with Fs, Disk, FileInfo, FileControl = FakeDisk.new()

test "F8 shows the contact, and only y removes it" {
  var clerk = clerk_with_three()
  files = Fs.files
  clerk.choose(1)
  expect clerk.sees(["F8 remove"])
  clerk.press(f8)
  expect clerk.sees([
    "Remove contact 1?", "Jane Doe", "Apt 4", "217-555-0134", "Ring twice", "y remove",
  ])
  clerk.press("\r Y{f8}{delete}")
  clerk.paste("y")
  clerk.press(each(escape, "n"))
  expect Fs.files == files and clerk.sees(["Contacts (3 of 3)"])
  clerk.press("{f8}y")
  expect saved_numbers() == [2, 3] and clerk.sees(["Contacts (2 of 2)", "Removed contact 1."])
}

test "a removed contact leaves nothing behind, and its number isn't given out again" {
  var clerk = clerk_with_three()
  clerk.press("{f3}{f8}{escape}")
  expect saved_numbers() == [1, 2, 3]
  clerk.press("{down}{f8}y{up}{f8}y")
  expect label_file("0002") is none and label_file("0003") is none and not is_in_a_file("Bob Lane")

  var later = Clerk()
  later.press(f3)
  expect later.sees(["Contacts (1 of 1)", "1  Jane Doe"]) and not is_in_a_file("Bob Lane")
  later.press(escape)
  later.save(plain_bob)
  expect later.sees(["Saved as contact 4."]) and label_file("0004") == "{plain_bob}\n"
}

test "a removed contact isn't mentioned as a neighbor" {
  var clerk = clerk_with_three()
  for number in [1, 3] { clerk.remove(number) }
  clerk.paste(jane_with_third_line("Apt 6"))
  expect not clerk.screen.contains("like name")
}

test "the search is kept after a removal, and F8 does nothing without a match" {
  var clerk = clerk_with_three()
  clerk.press("{f3}bob{f8}y")
  expect clerk.sees(["Contacts (0 of 2)", "bob"])
  clerk.press("{f8}y")
  expect saved_numbers() == [1, 3]
}

test "a contact can be removed before any label has been printed" {
  var clerk = Clerk()
  clerk.save("Jane Doe")
  clerk.remove(1)
  expect saved() == [] and clerk.app.notice == :info("Removed contact 1.")
}

test "all of a long contact can be read before it's removed" {
  var clerk = clerk_with_jane_in_form()
  notes = List.filled_by(300, index => "Order{index}.")
  clerk.app.form.entry.leftovers = notes[..30] + [notes[30..].join(" ")]
  clerk.press("{ctrl_s}{f3}{f8}")
  expect clerk.misses(notes) == [] and clerk.sees(["Remove contact 1?", "y remove"])
}

test "a removal is refused if a colleague has changed the contact since it was shown" {
  var first = clerk_with_three(), second = Clerk()
  first.choose(2)
  first.press(f8)
  second.save("{plain_bob}\n503-555-0101")
  second.press("\ry")
  first.press("y")
  expect saved_numbers() == [1, 2, 3] and label_file("0002") is not none
  expect first.sees(["503-555-0101", "Nothing was removed: that contact has just been changed."])
  first.press("{f8}y")
  expect saved_numbers() == [1, 3]
}

test "an old list neither removes another contact nor brings a label back" {
  (before, after) = each(("", "\r"), ("", f5), ("", f8), (f8, "y"))
  var first = clerk_with_three(), second = Clerk()
  first.choose(3)
  first.press(before)
  second.remove(3)
  second.save(sophie_with_street("1450 Granville St"))
  first.press(after)
  expect saved_numbers() == [1, 2, 4] and label_file("0003") is none
  expect first.sees(["that contact has just been removed."]) and not first.screen.contains("Apt 5")
}

test "a removal that can't be saved leaves the contact and its label" {
  var clerk = clerk_with_three()
  files = Fs.files
  Fs.free_bytes = 0
  clerk.remove(2)
  expect Fs.files == files and clerk.sees(["Nothing was removed"])
}
