// These tests run several copies of the real program on one simulated machine.
import json
import extra/tui
import server/scenarios { HostProcess, becomes_true, main_host, read_file, start_command }
import ./book { Book }
import ./main

fn sees(clerk: HostProcess, text: Str) -> Bool {
  var pane = tui.Pane.new(80, 24, 0)
  _ = pane.push(clerk.terminal_output().bytes)
  pane.frame(0).text().contains(text)
}

fn open_form() -> HostProcess {
  clerk = start_command("book", has_terminal: true)
  expect becomes_true(5s, () => sees(clerk, "Country"))
  clerk
}

fn paste_and_save(clerk: HostProcess, name: Str) {
  clerk.type_text("\x1b[200~{name}, 1 Elm St, Salem OR 97301\x1b[201~\x13")
}

fn saved_names() -> List<Text> {
  saved = read_file("book/contacts.json") else return []
  json.decode<Book>(saved).contacts.filter_map(contact => contact?.name).sorted()
}

test "clerks who save at once keep each other's contacts, and catch each other's duplicates"
    with scenarios {
  scenarios.run(main.main, autostart: false, () => {
    clerks = [open_form(), open_form(), open_form()]
    scenarios.set_disk_fault(:slow(20ms))
    for index, name in ["Ann Lee", "Bob Roe", "Ann Lee"] { paste_and_save(clerks[index], name) }
    expect becomes_true(30s, () => {
      clerks.count(clerk => sees(clerk, "Saved as contact") and sees(clerk, "The label is in")) == 2
        and clerks.count(clerk => sees(clerk, "Likely duplicate")) == 1
    })

    expect saved_names() == ["Ann Lee", "Bob Roe"]
  })
}

test "a power cut during a save loses no contact that was reported as saved" with scenarios {
  scenarios.run(main.main, autostart: false, () => {
    clerk = open_form()
    paste_and_save(clerk, "Ann Lee")
    expect becomes_true(5s, () => sees(clerk, "Saved as contact 1"))

    scenarios.set_disk_fault(:slow(20ms), optional: true)
    paste_and_save(clerk, "Bob Roe")
    scenarios.wait(20ms * each(0..16))
    is_reported = sees(clerk, "Saved as contact 2")
    scenarios.power_loss()
    expect saved_names() == ["Ann Lee", "Bob Roe"]
      or (not is_reported and saved_names() == ["Ann Lee"])
    _ = open_form()
  })
}

const remove_newest = "\x1bOR\x1b[19~y"

fn is_in_a_file(text: Str) -> Bool {
  var is_found = false
  main_host().edit_disk(disk => {
    is_found = disk.files.any((_, contents) => contents.contains(text))
  })

  is_found
}

test "after a power cut during a removal, the contact and its label are both there or both gone"
    with scenarios {
  scenarios.run(main.main, autostart: false, () => {
    clerk = open_form()
    paste_and_save(clerk, "Ann Lee")
    expect becomes_true(5s, () => sees(clerk, "Saved as contact 1"))

    scenarios.set_disk_fault(:slow(20ms), optional: true)
    clerk.type_text(remove_newest)
    scenarios.wait(20ms * each(0..16))
    is_reported = sees(clerk, "Removed contact 1")
    scenarios.power_loss()
    expect not (is_reported and is_in_a_file("Ann Lee"))
    _ = open_form()
    if saved_names() == [] {
      expect not is_in_a_file("Ann Lee")
    } else {
      expect saved_names() == ["Ann Lee"] and read_file("book/labels/0001.txt") is not none
    }
  })
}

test "a removal also deletes what a killed save left behind" with scenarios {
  scenarios.run(main.main, autostart: false, () => {
    killed = open_form()
    paste_and_save(killed, "Ann Lee")
    expect becomes_true(5s, () => sees(killed, "Saved as contact 1"))

    scenarios.set_disk_fault(:slow(20ms))
    paste_and_save(killed, "Ann Lee, Acme Inc")
    killed.type_text("\ry")
    scenarios.wait(20ms * each(0..16))
    killed.signal(:kill)
    clerk = open_form()
    clerk.type_text(remove_newest)
    expect becomes_true(5s, () => sees(clerk, "Removed contact 1"))
    expect not is_in_a_file("Ann Lee")
  })
}

test "a label isn't brought back by a clerk who prints or corrects it during its removal"
    with scenarios {
  scenarios.run(main.main, autostart: false, () => {
    (remover, other) = (open_form(), open_form())
    paste_and_save(remover, "Ann Lee")
    expect becomes_true(5s, () => sees(remover, "Saved as contact 1"))
    (keys, ready, last_key) = each(
      ("\x1bOR", "Contacts (1 of 1)", "\r"),
      ("\x1bOR\x1b[15~\t\ts\x13", "Ann Lee → Ann Lees", "y"),
    )
    other.type_text(keys)
    remover.type_text(remove_newest.trim_suffix("y"))
    expect becomes_true(5s, () => sees(other, ready) and sees(remover, "Remove contact 1?"))

    scenarios.set_disk_fault(:slow(20ms))
    presses = [(remover, "y"), (other, last_key)]
    (first, delay) = (each(0, 1), each(0ms, 30ms, 100ms))
    presses[first].0.type_text(presses[first].1)
    scenarios.wait(delay)
    presses[1 - first].0.type_text(presses[1 - first].1)
    scenarios.wait(5s)
    if sees(remover, "Removed contact 1") {
      expect not is_in_a_file("Ann Lee") and not sees(other, "Saved contact 1")
    } else {
      expect sees(remover, "has just been changed") and saved_names() == ["Ann Lees"]
      expect read_file("book/labels/0001.txt")?.starts_with("Ann Lees") == true
    }
  })
}

test "a power cut during a merge leaves both contacts as they were, or just the merged one"
    with scenarios {
  scenarios.run(main.main, autostart: false, () => {
    clerk = open_form()
    for name in ["Ann Lee", "Anne Lee"] { paste_and_save(clerk, name) }
    clerk.type_text("n\x1bOR\x1b[15~\x13\x1b[B\x1b[C\r")
    expect becomes_true(5s, () => sees(clerk, "contact 2 is removed"))

    scenarios.set_disk_fault(:slow(20ms), optional: true)
    clerk.type_text("y")
    scenarios.wait(20ms * each(0..16))
    is_reported = sees(clerk, "Merged into contact 1")
    scenarios.power_loss()
    _ = open_form()
    is_merged = saved_names() == ["Anne Lee"]
    expect is_merged or (not is_reported and saved_names() == ["Ann Lee", "Anne Lee"])
    expect (read_file("book/labels/0002.txt") is none) == is_merged
  })
}

const undo = "\x1b[18~"

test "of an undo and a colleague's correction at the same time, only one is made" with scenarios {
  scenarios.run(main.main, autostart: false, () => {
    (undoer, other) = (open_form(), open_form())
    paste_and_save(undoer, "Ann Lee")
    expect becomes_true(5s, () => sees(undoer, "Saved as contact 1"))
    undoer.type_text(undo)
    other.type_text("\x1bOR\x1b[15~\t\ts\x13")
    expect becomes_true(5s, () => sees(undoer, "will go") and sees(other, "Ann Lee → Ann Lees"))

    scenarios.set_disk_fault(:slow(20ms))
    (clerks, first) = ([undoer, other], each(0, 1))
    clerks[first].type_text("y")
    scenarios.wait(each(0ms, 30ms, 100ms))
    clerks[1 - first].type_text("y")
    scenarios.wait(5s)
    if sees(undoer, "Undone") {
      expect not is_in_a_file("Ann Lee") and sees(other, "has been removed")
    } else {
      expect sees(undoer, "a colleague has changed") and saved_names() == ["Ann Lees"]
      expect read_file("book/labels/0001.txt")?.starts_with("Ann Lees") == true
    }
  })
}

test "after a power cut during an undo, the contact and its label agree" with scenarios {
  scenarios.run(main.main, autostart: false, () => {
    clerk = open_form()
    paste_and_save(clerk, "Ann Lee")
    (keys, ready, saved, undone) = each(
      ("", "Saved as contact 1", "Ann Lee", ""),
      ("\x1bOR\x1b[15~\t\ts\x13y", "Saved contact 1", "Ann Lees", "Ann Lee"),
    )
    clerk.type_text(keys)
    expect becomes_true(5s, () => sees(clerk, ready))

    scenarios.set_disk_fault(:slow(20ms), optional: true)
    clerk.type_text("{undo}y")
    scenarios.wait(20ms * each(0..16))
    is_reported = sees(clerk, "Undone")
    scenarios.power_loss()
    _ = open_form()
    name = saved_names().join("")
    expect name == undone or (not is_reported and name == saved)
    expect (read_file("book/labels/0001.txt") else "").cut('\n').0 == name
  })
}

const bobs_label = "Bob Lane\n9 Oak Ave\nSalem, OR 97301\nUNITED STATES\n"
const moved_label = "Bob Lane\n77 New Rd\nPortland, OR 97201\nUNITED STATES\n"

test "after a kill during a correction, the label has the address that the contact has"
    with scenarios {
  scenarios.run(main.main, autostart: false, () => {
    clerk = open_form()
    clerk.type_text("\x1b[200~Bob Lane\r9 Oak Ave\rSalem, OR 97301\x1b[201~\x13")
    clerk.type_text("\x1bOR\x1b[15~\x1b[17~\x1b[200~77 New Rd\rPortland, OR 97201\x1b[201~\x13")
    expect becomes_true(5s, () => sees(clerk, "Save 3 changes to contact 1?"))

    scenarios.set_disk_fault(:slow(20ms), optional: true)
    clerk.type_text("y")
    scenarios.wait(20ms * each(0..16))
    clerk.signal(each(:kill, :hup))
    scenarios.wait(10s)
    _ = open_form()
    has_moved = read_file("book/contacts.json")?.contains("77 New Rd") == true
    expect read_file("book/labels/0001.txt") == if has_moved { moved_label } else { bobs_label }
  })
}
