// Looking a contact up in F3, and printing its label again.
import io
import system { FakeDisk }
import ./customers { plain_ann, plain_jane }
import ./driver {
  clerk_after_both, clerk_after_jane, clerk_with_jane_in_form, ctrl_s, down, f3, label_file,
}

with Fs, Disk, FileInfo, FileControl = FakeDisk.new()

test "a contact can be looked up, and its label printed again" {
  var clerk = clerk_after_jane("Hans Müller\nHauptstraße 5\n10115 Berlin\nhans@example.com")
  clerk.press("{ctrl_s}{f3}")
  expect clerk.sees(["Contacts (2 of 2)", "2  Hans Müller", "1  Jane Doe", "hans@example.com"])
  clerk.press("berlin muller")
  expect clerk.sees(["Contacts (1 of 2)", "Hans"]) and not clerk.screen.contains("Jane")
  clerk.press("x\r")
  expect clerk.sees(["Contacts (0 of 2)"])

  printed = label_file("0001")
  _ = Fs.files.swap_remove("book/labels/0001.txt")
  clerk.press("\x15{down}\r")
  expect label_file("0001") == printed and clerk.sees(["book/labels/0001.txt"])
}

test "a search needs each of its words, in any capitals, and looks in the leftovers too" {
  var clerk = clerk_after_both("{plain_jane}\njane@example.com", plain_ann)
  clerk.press("{f3}EXAMPLE salem")
  expect clerk.sees(["Contacts (1 of 2)", "1  Jane Doe"]) and not clerk.screen.contains("Ann")
}

test "no label is printed while a colleague keeps the folder locked" {
  var clerk = clerk_with_jane_in_form()
  clerk.press("{ctrl_s}{f3}")
  io.remove("book/labels/0001.txt")
  _lock = io.lock("book/")
  clerk.press("\r")
  expect label_file("0001") is none and clerk.sees(["No label was printed"])
}
