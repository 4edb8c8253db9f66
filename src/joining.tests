// Merging an opened contact into another, which removes it.
import system { FakeDisk }
import ./driver {
  Clerk, clerk_joining, ctrl_s, down, is_in_a_file, label_file, right, saved, saved_as,
  saved_numbers,
}

with Fs, Disk, FileInfo, FileControl = FakeDisk.new()

test "merging an opened contact removes it" {
  var clerk = clerk_joining()
  first = saved_as(1)
  expect clerk.offered() == [1] and clerk.sees(["Editing contact 3", "n keep both"])
  clerk.press("\r")
  expect clerk.sees(["The result goes in contact 1, and contact 3 is removed."])
  clerk.press("y")
  expect saved_numbers() == [1, 2] and saved_as(1) == first and clerk.has_blank_form()
  expect (first?.phone, saved()[0].leftovers) == ("217-555-0134", ["Ring twice"])
  expect label_file("0003") is none and not is_in_a_file("Apt 5")
}

test "n keeps both, and the duplicate is offered again even if nothing is changed" {
  var clerk = clerk_joining()
  clerk.press("ny")
  expect saved_numbers() == [1, 2, 3] and label_file("0003")?.contains("Apt 4") == true

  clerk.open(1)
  clerk.press(ctrl_s)
  expect clerk.offered() == [3]
  clerk.press("n")
  expect clerk.sees(["Nothing changed"]) and clerk.has_blank_form()
  clerk.open(1)
  clerk.press("{ctrl_s}\ry")
  expect saved_numbers() == [2, 3] and saved_as(3)?.phone == "217-555-0134"
}

test "neither half of a merge happens if a colleague has changed or removed either contact" {
  (number, is_removed) = (each(1, 3), each(false, true))
  var first = clerk_joining(), second = Clerk()
  entry = first.app.form.entry
  first.press("{down.repeat(7)}{right}\r")
  expect first.sees(["217-555-0134 → (blank)"])
  if is_removed { second.remove(number) } else { second.correct(number, :company, "Acme") }
  files = Fs.files
  first.press("y")
  expect Fs.files == files and first.app.form.entry == entry
  expect first.sees(["Not merged", if is_removed { "removed" } else { "changed" }])
  expect first.screen.contains("Editing") == not (is_removed and number == 3)
}

test "a merge shows a colleague's change to the contact that it removes" {
  var first = clerk_joining(), second = Clerk()
  second.correct(3, :phone, "503-555-0101")
  first.press(each("\ry", "n"))
  first.press("{ctrl_s}\r")
  expect first.sees([
    "contact 3 is removed",
    "a colleague's changes",
    "Phone: (blank) → 503-555-0101",
  ])
  first.press("y")
  expect saved_numbers() == [1, 2]
}
