// These tests run the real main on a fake terminal. Time is simulated, so waiting takes no time.
import sockets { FakeSignals }
import system { FakeDisk, FakeEnv, FakeLog, FakeStdin, FakeStdout }
import unix { FakeTerminal }

with Env = FakeEnv.new(),
  Fs, Disk, FileInfo, FileControl = FakeDisk.new(),
  Log = FakeLog.new(),
  Signals = FakeSignals.new(),
  Stdin = FakeStdin { input: [], stays_open: true },
  Stdout, Console = FakeStdout.new(),
  Terminal = FakeTerminal.new()

test "Ctrl-Q quits, and the terminal is put back" {
  // If the key were lost, the program would rightly keep running.
  run_as_written()
  Stdin.after(1s, "\x11")
  expect main() == 0 and Terminal.mode is :normal
  expect Stdout.out.contains("Country")
}

test "Ctrl-C isn't a success" {
  run_as_written()
  Stdin.after(1s, "\x03")
  expect main() == 130
}

test "the terminal is put back after SIGTERM" {
  run_as_written()  // If the signal were lost, the program would rightly keep running.
  Signals.after(1s, :term)
  _ = main()
  expect Terminal.mode is :normal and Signals.exit_signal == :term
}

test "it says so if there's no terminal" {
  Terminal.attached = false
  expect main() == 1 and Log.lines.any(line => line.contains("can't use the terminal"))
}

test "labels name the country unless it's the home one" {
  run_as_written()
  (arguments, ending) = each(("book", "GERMANY\n"), ("book --home deutschland", ""))
  Env.arguments = arguments.words().map(word => Text(word))
  Stdin.after(1s, "\x1b[200~Hans Roth, Hauptstr. 5, 10115 Berlin\x1b[201~\x13\x11")
  expect main() == 0
  expect Fs.files["book/labels/0001.txt"] == "Hans Roth\nHauptstr. 5\n10115 Berlin\n{ending}"
}

test "it doesn't start with an unknown home country" {
  run_as_written()
  Env.arguments = ["--home", "Atlantis"]
  expect main() == 2 and Log.lines.any(line => line.contains("Atlantis has no template"))
}

test "it doesn't start with a damaged contacts file" {
  run_as_written()
  Fs.files["address-book/contacts.json"] = copy `{"contacts": [{"name": 1}]}`.bytes
  expect main() == 2 and Log.lines.any(line => line.contains("contacts.json is damaged"))
}

test "it doesn't start with a broken template, and says where the mistake is" {
  run_as_written()
  Fs.files["address-book/countries/Peru.txt"] = copy "\nlable = x".bytes
  expect main() == 2 and Log.lines.any(line => line.contains("countries/Peru.txt: line 2"))
}

test "the start names a removed contact's label that still can't be deleted" {
  run_as_written()
  Fs.files["address-book/contacts.json"] = copy `{"contacts": [null, null]}`.bytes
  for name in ["0001", "0002", "0003"] { Fs.files["address-book/labels/{name}.txt"] = [] }
  Fs.denied = ["address-book/labels/0001.txt"]
  Stdin.after(1s, "\x11")
  expect main() == 0 and Stdout.out.contains("labels/0001.txt is out of date")
  expect not Fs.files.has("address-book/labels/0002.txt")
    and Fs.files.has("address-book/labels/0003.txt")
}

test "the start replaces the labels of changes that were cut short, or says which it can't" {
  run_as_written()
  contact = `{"country": "Canada", "name": "Al", "street": "1 Elm St", "town": "Hope"}`
  Fs.files["address-book/contacts.json"] =
    copy "\{\"contacts\": [{contact}, {contact}, null]}".bytes
  mark = each("changing", "undoing")
  for number in 1..=3 {
    Fs.files["address-book/{mark}-{number}"] = []
    Fs.files["address-book/labels/000{number}.txt"] = copy "Bo".bytes
  }

  Fs.denied = ["address-book/labels/0001.txt"]
  Stdin.after(1s, "\x11")
  expect main() == 0 and Stdout.out.contains("labels/0001.txt is out of date")
  expect Fs.files["address-book/labels/0002.txt"] == "Al\n1 Elm St\nHOPE\nCANADA\n"
  expect not Fs.files.has("address-book/labels/0003.txt")
  expect Fs.files.keys().filter(name => name.contains(mark)) == ["address-book/{mark}-1"]
}
