// Keeping the labels true to the book, when a label can't be written or a change is cut short.
// main.tests and scenes.tests do that to the real program, with its start, kills and power cuts.
import system { FakeDisk }
import ./customers { plain_ann, plain_bob, plain_jane }
import ./driver {
  Clerk, clerk_after_ann, clerk_after_both, clerk_joining, clerk_with_jane_in_form,
  clerk_with_three, clerk_with_two, ctrl_s, down, f3, f6, f7, f8, label_file, right, saved,
  saved_as, saved_numbers, wrong_labels,
}
import ./helpers { jane }

with Fs, Disk, FileInfo, FileControl = FakeDisk.new()

const moved_bob = "Bob Lane\n77 New Rd\nPortland, OR 97201"

// Every kind of change to the book, and how its notice starts if it's made and if it isn't.
table Change | done: Str               | refusal: Str {
  adding     | "Saved as contact 3"    | "Not saved"
  correcting | "Saved contact 1"       | "Not saved"
  blanking   | "Saved contact 1"       | "Not saved"
  merging    | "Merged into contact 1" | "Not merged"
  joining    | "Merged into contact 1" | "Not merged"
  removing   | "Removed contact 1"     | "Nothing was removed"
  undoing    | "Undone"                | "Not undone"
}

type Fault = one_call | every_call

// Returns the key that makes the change. Each leaves some label out of date.
fn Clerk.prepare(edit self, change: Change) -> Text {
  @save(plain_bob)
  @save("{plain_bob.replace("Ave", "Avenue")}\n503-555-0101")
  @press("n")
  match change {
    :adding => {
      @paste(plain_ann)
      return ctrl_s
    }
    :correcting | :blanking | :undoing => {
      @open(1)
      @press(f6)
      if change != :blanking { @paste("77 New Rd\nPortland, OR 97201") }
      @press(
        ctrl_s + if change == :blanking { "n" } else if change == :undoing { "y{f7}" } else { "" }
      )
    }
    :merging | :joining => {
      if change == :joining { @open(2) } else { @paste(plain_bob.replace("Ave", "Av")) }
      @press("{ctrl_s}{down}{down}{right}\r")
    }
    :removing => @press("{f3}{down}{f8}")
  }

  "y"
}

test "if only the label fails, the clerk is told that the contact is saved" {
  var clerk = clerk_with_jane_in_form()
  Fs.files["book/labels"] = []
  clerk.press(ctrl_s)
  expect saved() == [jane()] and clerk.sees(["Saved as contact 1. No label was printed"])
}

test "the clerk is told of a corrected contact's label that can't be replaced or deleted" {
  var clerk = clerk_with_three()
  Fs.denied = ["book/labels/0002.txt"]
  town = each("Keizer", "")
  clerk.correct(2, :town, town)
  expect saved_as(2)?.town == town
  expect clerk.sees(["Saved contact 2.", "book/labels/0002.txt is out of date"])
}

test "the clerk is told of both labels that a merge leaves out of date" {
  var clerk = clerk_joining()
  Fs.denied = ["book/labels/0001.txt", "book/labels/0003.txt"]
  clerk.press("\ry")
  expect clerk.sees(["Merged into contact 1", "0001.txt is out of date", "0003.txt is out of date"])
}

test "the clerk is told of a removed contact's label that can't be deleted" {
  var clerk = clerk_with_three()
  Fs.denied = ["book/labels/0002.txt"]
  clerk.remove(2)
  expect saved_numbers() == [1, 3]
  expect clerk.sees(["Removed contact 2.", "book/labels/0002.txt is out of date"])
}

test "the clerk is told of a label that an undo can't replace or delete" {
  var clerk = clerk_after_ann()
  (number, name) = each(("0002", "Bob Lane"), ("0003", "Ann Reed"))
  if number == "0002" { clerk.correct(2, :town, "Keizer") }
  Fs.denied = ["book/labels/{number}.txt"]
  clerk.press("{f7}y")
  expect clerk.sees([name, "Undone", "book/labels/{number}.txt is out of date"])
}

test "a correction that's in the book stands, though the disk reports an error" {
  var clerk = Clerk()
  clerk.save(plain_bob)
  clerk.open(1)
  clerk.press(f6)
  clerk.save("77 New Rd\nPortland, OR 97201")
  Fs.syncs_before_failure = each(0..8)
  clerk.press("y")
  Fs.syncs_before_failure = none
  if saved()[0].street == "9 Oak Ave" { return }

  expect clerk.sees(["Saved contact 1."]) and clerk.has_blank_form()
  expect not clerk.screen.contains("Not saved")
  expect label_file("0001") == "{moved_bob}\n" or clerk.sees(["0001.txt is out of date"])
  _ = Clerk()  // This is the next start.
  expect label_file("0001") == "{moved_bob}\n"
}

test "a removal that's in the book stands, though the disk reports an error" {
  var clerk = Clerk()
  clerk.save(plain_bob)
  clerk.press("{f3}{f8}")
  Fs.syncs_before_failure = each(0..8)
  clerk.press("y")
  Fs.syncs_before_failure = none
  if saved() != [] { return }

  expect clerk.sees(["Contacts (0 of 0)", "Removed contact 1."])
  _ = Clerk()  // This is the next start.
  expect label_file("0001") is none
}

test "a correction that can't be read back keeps the form, and the next start prints its label" {
  var prepared = Clerk()
  prepared.save(plain_bob)
  prepared.open(1)
  prepared.press(f6)
  prepared.save("77 New Rd\nPortland, OR 97201")

  // The disk fails for good, from the first call that comes after the book has changed.
  files = Fs.files
  var clerk = copy prepared, failing = 0
  while saved()[0].street == "9 Oak Ave" {
    clerk = copy prepared
    (Fs.files, Fs.failing_calls) = (files, [failing] + List.filled(500, 0))
    clerk.press("y")
    Fs.failing_calls = []
    failing += 1
  }

  expect clerk.notice().starts_with("That may or may not have been done")
  expect clerk.notice().contains("book/labels/0001.txt may be out of date.")
  expect clerk.app.form == prepared.app.form and clerk.sees(["Editing contact 1", "77 New Rd"])
  expect label_file("0001") == "{plain_bob}\n"
  _ = Clerk()  // This is the next start.
  expect label_file("0001") == "{moved_bob}\n"
}

test "a change that the disk didn't confirm can be undone, and its label follows a power cut" {
  var clerk = Clerk()
  key = clerk.prepare(each(Change.correcting, Change.merging))
  before = saved()
  Fs.failing_changes = [each(0..12)]
  clerk.press(key)
  Fs.failing_changes = []
  if not clerk.sees(["didn't confirm"]) { return }

  expect saved() != before and wrong_labels() == []
  if each(true, false) {
    clerk.press("{f7}y")
    expect saved() == before
  } else {
    Disk.restart(each(0..3))
    _ = Clerk()  // This is the next start.
  }

  expect wrong_labels() == []
}

test "whichever disk calls fail, I'm told the truth, and the next start puts every label right" {
  set_time_limit(120s)
  (change, fault) = (each(Change.all), each(Fault.all))
  var prepared = Clerk()
  key = prepared.prepare(change)
  (files, before) = (Fs.files, saved())
  var failing = 0
  loop {
    var clerk = copy prepared
    faults = [failing] + List.filled(if fault == :every_call { 500 } else { 0 }, 0)
    (Fs.files, Fs.failing_calls) = (files, faults)
    clerk.press(key)
    if Fs.failing_calls.size == faults.size { return }  // No call is left untried.
    Fs.failing_calls = []

    :info(told) | :problem(told) = clerk.app.notice else panic("the clerk was told nothing")
    (truth, lie) = if saved() != before {
      (change.done, change.refusal)
    } else {
      (change.refusal, change.done)
    }

    expect not told.starts_with(lie) and (told.starts_with(truth) or fault == :every_call)
    expect (clerk.app.form != prepared.app.form)
      == (told.starts_with(change.done) and change != :removing)
    for number in wrong_labels() {
      expect told.contains("{number}.txt") or (change == :adding and told.contains("No label"))
    }

    _ = Clerk()  // This is the next start.
    expect (failing, wrong_labels()) == (failing, [])
    failing += 1
  }
}

test "wherever a change is cut short, the next start puts every label right" {
  set_time_limit(120s)
  var prepared = Clerk()
  (key, seed) = (prepared.prepare(each(Change.all)), each(0..3))
  files = Fs.files
  var step = 0
  loop {
    var clerk = copy prepared
    Fs.files = files
    first_step = Fs.changes_tried
    Fs.power_loss_after = step
    clerk.press(key)
    if Fs.changes_tried < first_step + step { return }  // No step is left untried.
    Fs.power_loss_after = -1
    Disk.restart(seed)
    _ = Clerk()  // This is the next start.
    expect (step, wrong_labels()) == (step, [])
    step += 1
  }
}

test "the start replaces or deletes each marked contact's label, and takes the marks away" {
  _ = clerk_after_both(plain_jane, plain_ann)
  edited = Fs.files["book/contacts.json"].replace("12 Main St", "77 New Rd").replace("5 Elm St", "")
  Fs.files["book/contacts.json"] = edited
  for number in 1..=2 { Fs.files["book/changing-{number}"] = [] }

  clerk = Clerk()
  expect label_file("0001") == "Jane Doe\n77 New Rd\nSalem, OR 97301\n"
  expect label_file("0002") is none and not Fs.files.any((name, _) => name.contains("changing"))
  expect clerk.notice().contains("Checked contact 2 after an unfinished change.")
  expect clerk.notice().contains("Its old label was deleted.")
}

test "a change that fails doesn't let go of a label that an earlier one left out of date" {
  var clerk = clerk_with_two()
  Fs.denied = ["book/labels/0002.txt"]
  clerk.correct(2, :street, "19 Oak Ave")
  (Fs.denied, Fs.free_bytes) = ([], 0)
  clerk.correct(2, :street, "29 Oak Ave")
  expect clerk.sees(["Not saved"]) and wrong_labels() == ["0002"]
  Fs.free_bytes = 1 << 20
  expect Clerk().sees(["Checked contact 2"]) and wrong_labels() == []
  expect Clerk().app.notice == :blank
}
