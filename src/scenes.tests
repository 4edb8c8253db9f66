// These tests run several copies of the real program on one simulated machine.
import json
import extra/tui
import server/scenarios { HostProcess, becomes_true, read_file, start_command }
import ./book { Book }
import ./main

fn sees(clerk: HostProcess, text: Str) -> Bool {
  var pane = tui.Pane.new(80, 24, 0)
  _ = pane.push(clerk.terminal_output().bytes)
  pane.frame(0).text().contains(text)
}

fn open_form() -> HostProcess {
  clerk = start_command("book", has_terminal: true)
  expect becomes_true(5s, () => sees(clerk, "Country"))
  clerk
}

fn paste_and_save(clerk: HostProcess, name: Str) {
  clerk.type_text("\x1b[200~{name}, 1 Elm St, Salem OR 97301\x1b[201~\x13")
}

fn saved_names() -> List<Text> {
  saved = read_file("book/contacts.json") else return []
  json.decode<Book>(saved).contacts.filter_map(contact => contact?.name).sorted()
}

test "clerks who save at once keep each other's contacts, and catch each other's duplicates"
    with scenarios {
  scenarios.run(main.main, autostart: false, () => {
    clerks = [open_form(), open_form(), open_form()]
    scenarios.set_disk_fault(:slow(20ms))
    for index, name in ["Ann Lee", "Bob Roe", "Ann Lee"] { paste_and_save(clerks[index], name) }
    expect becomes_true(30s, () => {
      clerks.count(clerk => sees(clerk, "Saved as contact") and sees(clerk, "The label is in")) == 2
        and clerks.count(clerk => sees(clerk, "Likely duplicate")) == 1
    })

    expect saved_names() == ["Ann Lee", "Bob Roe"]
  })
}

test "a power cut during a save loses no contact that was reported as saved" with scenarios {
  scenarios.run(main.main, autostart: false, () => {
    clerk = open_form()
    paste_and_save(clerk, "Ann Lee")
    expect becomes_true(5s, () => sees(clerk, "Saved as contact 1"))

    scenarios.set_disk_fault(:slow(20ms), optional: true)
    paste_and_save(clerk, "Bob Roe")
    scenarios.wait(20ms * each(0..16))
    is_reported = sees(clerk, "Saved as contact 2")
    scenarios.power_loss()
    expect saved_names() == ["Ann Lee", "Bob Roe"]
      or (not is_reported and saved_names() == ["Ann Lee"])
    _ = open_form()
  })
}
