// A clerk who works the whole program with no terminal, on the folder "book" of a fake disk. A file
// that uses one needs the same `with` line as this.
import system { FakeDisk }
import extra/term_ui as ui
import ./app { App }
import ./book
import ./contact { Contact, Field }
import ./customers { ann_with_remark, plain_bob }
import ./form { Form }
import ./helpers { jane }
import ./label
import ./store { Store }
import ./view

with Fs, Disk, FileInfo, FileControl = FakeDisk.new()

pub const up = "\x1b[A"
pub const down = "\x1b[B"
pub const right = "\x1b[C"
pub const left = "\x1b[D"
pub const page_down = "\x1b[6~"
pub const escape = "\x1b"
pub const delete = "\x1b[3~"
pub const f2 = "\x1bOQ"
pub const f3 = "\x1bOR"
pub const f4 = "\x1bOS"
pub const f5 = "\x1b[15~"
pub const f6 = "\x1b[17~"
pub const f7 = "\x1b[18~"
pub const f8 = "\x1b[19~"
pub const ctrl_n = "\x0e"
pub const ctrl_q = "\x11"
pub const ctrl_r = "\x12"
pub const ctrl_s = "\x13"
pub const ctrl_u = "\x15"

pub data Clerk { app: App, session: ui.Session, screen: Text = "" }

// This starts the program as main does, so it repairs any labels that are out of date.
pub fn Clerk.new() -> Clerk {
  var clerk = Clerk { app: App.start("book", "United States"), session: ui.Session.new((80, 24)) }
  clerk.press("")
  clerk
}

pub fn Clerk.press(edit self, keys: Str) {
  @session.send_keys(keys)
  frame = @session.render((edit provider) => with ui.View = edit provider { view.show(edit @app) })
  @screen = frame.text()
}

pub fn Clerk.paste(edit self, text: Str) { @press("\x1b[200~{text.replace("\n", "\r")}\x1b[201~") }

pub fn Clerk.go_to(edit self, control: Str) {
  for _ in 0..12 {
    if @session.focused_name() != control { @press("\t") }
  }

  expect @session.focused_name() == control
}

pub fn Clerk.retype(edit self, field: Field, value: Str) {
  @go_to(field.key)
  @press(ctrl_u + value)
}

pub fn Clerk.save(edit self, text: Str) {
  @paste(text)
  @press(ctrl_s)
}

// Opens the list from the form, and goes down to this contact.
pub fn Clerk.choose(edit self, number: Int) {
  @press(f3 + down.repeat(saved_numbers().count(other => other > number)))
}

pub fn Clerk.open(edit self, number: Int) {
  @choose(number)
  @press(f5)
}

pub fn Clerk.correct(edit self, number: Int, field: Field, value: Str) {
  @open(number)
  @retype(field, value)
  @press("{ctrl_s}y")
}

pub fn Clerk.remove(edit self, number: Int) {
  @choose(number)
  @press("{f8}y{escape}")
}

// Returns whether the screen has these texts, from top to bottom.
pub fn Clerk.sees(self, texts: [Str]) -> Bool {
  var rest = @screen[..]
  for text in texts { rest = rest.cut_text(text).1 else return false }
  true
}

// The whole notice, however the screen breaks its lines.
pub fn Clerk.notice(self) -> Text {
  :info(text) | :problem(text) = @app.notice else return ""
  text
}

// Returns the texts that never come into sight as the dialog is paged through.
pub fn Clerk.misses(edit self, texts: [Text]) -> List<Text> {
  var missed = copy texts
  for _ in 0..20 {
    missed.retain(text => not @screen.contains(text))
    @press(page_down)
  }

  missed
}

// The numbers of the contacts that are being offered as duplicates.
pub fn Clerk.offered(self) -> List<Int> {
  :merge(review) = @app.screen else return []
  review.duplicates.map(found => book.number(found.position))
}

pub fn Clerk.has_blank_form(self) -> Bool {
  @app.form == Form("United States")
    and not @screen.contains("Editing")
    and @session.focused_name() == "paste"
}

pub fn saved() -> List<Contact> {
  Store.open("book").read_book().contacts.filter_map(place => place)
}

pub fn saved_as(number: Int) -> Contact? { Store.open("book").read_book().get(number - 1) }

pub fn saved_numbers() -> List<Int> {
  contacts = Store.open("book").read_book().contacts
  List.filled_by(contacts.size, at => at + 1).filter(number => contacts[number - 1] is not none)
}

pub fn label_file(number: Str) -> Text? { Fs.files.get("book/labels/{number}.txt")?.utf8_lossy() }

// The second line of contact 1's label.
pub fn street_line() -> Text? {
  (try label_file("0001")).lines().get(1).map(line => Text(line))
}

// The labels that don't match the book, by their files' numbers.
pub fn wrong_labels() -> List<Text> {
  var wrong = List<Text>()
  for position, place in Store.open("book").read_book().contacts {
    var expected: Text? = none
    if place is some(contact) and contact.has(:street) and contact.has(:town) {
      expected = label.lines(contact, helpers.country("US"), false).join("\n") + "\n"
    }

    number = (position + 1).zero_pad(4)
    if label_file(number) != expected { wrong.push(number) }
  }

  wrong
}

pub fn is_in_a_file(text: Str) -> Bool { Fs.files.any((_, contents) => contents.contains(text)) }

// Saves a contact that the form would refuse, and prints no label.
pub fn add_to_book(contact: Contact) {
  folder = Store.open("book")
  var position: Size = 0
  commit = folder.change_book((edit contacts) => { position = contacts.add(contact) })
  folder.unmark(position, commit.lock)
}

pub fn clerk_with_jane_in_form() -> Clerk {
  var clerk = Clerk()
  clerk.app.form.entry = jane()
  clerk.press("")
  clerk
}

// Jane is saved, and the form has this text.
pub fn clerk_after_jane(pasted: Str) -> Clerk {
  var clerk = clerk_with_jane_in_form()
  clerk.press(ctrl_s)
  clerk.paste(pasted)
  clerk
}

// The first text is saved as contact 1, and Ctrl-S has been pressed on the second.
pub fn clerk_after_both(first: Str, second: Str) -> Clerk {
  var clerk = Clerk()
  for text in [first, second] { clerk.save(text) }
  clerk
}

// Contact 1 is Jane Doe and contact 2 is Bob Lane, and the program has been started since.
pub fn clerk_with_two() -> Clerk {
  var earlier = Clerk()
  earlier.save("Jane Doe\n12 Main St Apt 4\nSpringfield, IL 62704\n217-555-0134\nRing twice")
  earlier.save(plain_bob)
  Clerk()
}

// Contact 3 is another Jane Doe, in Apt 5.
pub fn clerk_with_three() -> Clerk {
  var clerk = clerk_with_two()
  clerk.save("Jane Doe\n12 Main St Apt 5\nSpringfield, IL 62704")
  clerk
}

// Ann Reed has just been saved, as contact 3.
pub fn clerk_after_ann() -> Clerk {
  var clerk = clerk_with_two()
  clerk.save(ann_with_remark)
  clerk
}

// Contact 3 is open, has been given Apt 4, and is on the duplicate screen.
pub fn clerk_joining() -> Clerk {
  var clerk = clerk_with_three()
  clerk.open(3)
  clerk.retype(:apartment, "Apt 4")
  clerk.press(ctrl_s)
  clerk
}
