// The folder that holds contacts.json, labels/ and countries/.
import file_changes
import io
import json
import ./book { Book }
import ./countries { Countries }
import ./template { Template }

// How long to wait for another copy of the program that's saving.
const patience = 10s

pub data Store { folder: Path }

// While this is held, no other copy of the program changes the contacts or writes a label.
pub type Lock { held: io.Lock }

// What `change_book` leaves for its caller to finish. The folder is locked until this is dropped.
pub type Commit {
  pub readonly lock: Lock,
  // The disk's error, if it reported one once the change was in the book.
  pub readonly doubt: Text? = none,
}

// `may_be_made` says that it isn't known whether the book has changed.
pub data StoreError { message: Text, may_be_made: Bool = false }

// What to tell the clerk of a change that failed. `refusal` says that it wasn't made.
pub fn StoreError.report(self, refusal: Str) -> Text {
  "{if @may_be_made { "That may or may not have been done" } else { refusal }}: {@message}"
}

fn problem(error: io.Error) -> StoreError { StoreError { message: "{error.unquoted()}" } }

pub fn Store.open(folder: Path) -> Store {
  io.make_folders(folder) catch e { fail problem(e) }
  Store { folder }
}

fn Store.book_path(self) -> Path { "{@folder}/contacts.json" }

// A damaged file is never taken for an empty one, since the next save would erase it.
pub fn Store.read_book(self) -> Book {
  saved = io.read(@book_path()) catch e {
    if e.reason is :missing { return Book() }
    fail problem(e)
  }

  json.decode_saved<Book>(saved) catch e {
    fail StoreError { message: "contacts.json is damaged: {e}" }
  }
}

pub fn Store.lock(self) -> Lock {
  held = io.lock("{@folder}/", patience) catch e { fail problem(e) }
  Lock { held }
}

// Applies `change` to the contacts as they are on disk now, while other copies of the program wait.
// They go on waiting until the result is dropped, so that the labels can be made to match.
// Each contact that changes is marked first, and stays so until `unmark`.
pub fn Store.change_book(self, change: fn(edit Book) fails StoreError) -> Commit {
  // The contacts are only read once the lock is taken, and no failure is passed over.
  claim before Store.read_book(_) { io.lock returned _ }
  claim if succeeds and result.doubt is none { io.save never failed }

  // If the save fails all the same, the book has been read back, and has the change in it.
  claim if succeeds and result.doubt is not none {
    any Book.changed_since(changed_book, _) returned _ {
      last Store.read_book(_) returned changed_book
    }
  }

  // No contact changes on the disk until it's marked.
  claim before io.save(_, _) {
    any Book.changed_since(_, _) returned positions { Store.mark(_, positions, _) returned _ }
  }

  lock = @lock()
  before = @read_book()
  var contacts = copy before
  change(edit contacts)
  if contacts == before { return Commit { lock } }
  changed = contacts.changed_since(before)
  new_marks = @mark(changed, lock)
  io.save(@book_path(), "{json.pretty(json.encode(contacts))}\n") catch e {
    // A save can fail after it has replaced the file.
    on_disk = @read_book() catch _ {
      labels = changed.map(position => "\n{@label_name(position)} may be out of date.")
      fail StoreError { message: "{e.unquoted()}{labels.join("")}", may_be_made: true }
    }

    if on_disk == contacts { return Commit { lock, doubt: e.unquoted() } }
    for position in new_marks { @unmark(position, lock) }
    fail problem(e)
  }

  Commit { lock }
}

fn Store.label_path(self, position: Size) -> Path {
  "{@folder}/labels/{book.number(position).zero_pad(4)}.txt"
}

pub fn Store.label_name(self, position: Size) -> Text { "{@label_path(position).display()}" }

// It's also true if that can't be found out.
pub fn Store.may_have_label(self, position: Size) -> Bool {
  io.exists(@label_path(position)) catch _ { true }
}

// Returns the file's name, for the clerk. Pass the lock under which the contact was read or saved,
// or the label might undo a colleague's later change.
pub fn Store.write_label(self, position: Size, lines: [Text], _lock: Lock) -> Text {
  {
    io.make_folders("{@folder}/labels")
    io.save(@label_path(position), "{lines.join("\n")}\n")
  } catch e {
    fail problem(e)
  }

  @label_name(position)
}

// A save that was cut short leaves a hidden copy of its label, so those go too.
pub fn Store.delete_label(self, position: Size) {
  {
    if not io.exists("{@folder}/labels") { return }
    io.remove(@label_path(position))
    _ = file_changes.remove_temps("{@folder}/labels")
  } catch e {
    fail problem(e)
  }
}

// This empty file is there from before a contact changes until its label matches it again. Earlier
// versions only made one for an undo, and named it as in undoing-2.
fn Store.mark_path(self, position: Size) -> Path { "{@folder}/changing-{book.number(position)}" }

// Returns those that weren't marked yet. The others' labels are still owed to an earlier change.
fn Store.mark(self, positions: [Size], lock: Lock) -> List<Size> {
  var new_marks = List<Size>()
  {
    for position in positions {
      if not io.exists(@mark_path(position)) { new_marks.push(position) }
      _ = io.open_to_write(@mark_path(position))
    }
  } catch e {
    for position in new_marks { @unmark(position, lock) }
    fail problem(e)
  }

  new_marks
}

// This can't fail, since a mark that stays only has the label printed once more, at the next start.
pub fn Store.unmark(self, position: Size, _lock: Lock) {
  io.remove("{@folder}/undoing-{book.number(position)}", durable: false) catch _ {}
  io.remove(@mark_path(position)) catch _ {}
}

pub fn Store.marked(self) -> List<Size> {
  names = io.list_names(@folder) catch e { fail problem(e) }
  names.filter_map(name => {
    number =
      try (try (name.strip_prefix("changing-") else name.strip_prefix("undoing-"))).parse_digits(10)
    Size.of(number - 1)
  })
}

fn Store.template_path(self, name: Str) -> Path { "{@folder}/countries/{name}.txt" }

// Reads every template, after writing out any built-in one that has no file.
pub fn Store.read_countries(self) -> Countries {
  file_names = {
    io.make_folders("{@folder}/countries")
    for built_in in countries.built_in().all {
      path = @template_path(built_in.name)
      if io.exists(path) { continue }

      // Another copy of the program may be starting too.
      io.save_new(path, built_in.source) catch io.Error { reason: :exists, .. } {}
    }

    io.list_names("{@folder}/countries")
  } catch e {
    fail problem(e)
  }

  var known = Countries()
  for file_name in file_names {
    name = file_name.strip_suffix(".txt") else continue
    if name.is_empty() or name.starts_with(".") { continue }
    source = @read_template(name)
      else fail StoreError { message: "countries/{file_name} is missing" }
    known.put(template.parse(name, source) catch e {
      fail StoreError { message: "countries/{file_name}: {e.message}" }
    })
  }

  known
}

// Returns none if there's no such file, or no file could have that name.
pub fn Store.read_template(self, name: Str) -> Text? {
  io.read_text(@template_path(name)) catch e {
    if e.reason is :missing | :invalid { return none }
    fail problem(e)
  }
}

// `replaced` is what the file had when the clerk began. A colleague's later change isn't
// overwritten.
pub fn Store.write_template(self, country: Template, replaced: Text?) {
  // Such a file is hidden, and wouldn't be read again.
  if country.name.starts_with(".") { fail StoreError { message: "a name can't start with a dot" } }
  _lock = @lock()
  if @read_template(country.name) != replaced {
    fail StoreError {
      message: "that template has just been changed. Press Esc, and open it again.",
    }
  }

  io.save(@template_path(country.name), country.source) catch e { fail problem(e) }
}
