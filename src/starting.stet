// Starting on a folder, and putting right the labels that an earlier run left out of date.
part of app

// `home` is any name of the country that mail is sent from.
pub fn App.start(folder: Path, home: Text?) -> App {
  opened = Store.open(folder)
  contacts = opened.read_book()  // If it's damaged, say so before anything is typed.
  known = opened.read_countries()
  var home_name: Text? = none
  if home is some(name) {
    home_name = known.named(name)?.name else fail StoreError { message: "{name} has no template" }
  }

  first = known.named(home_name else "United States")
    else known.all.first()
    else panic("there are no countries")
  form = Form(first.name)
  var started = App { store: opened, countries: Frozen.of(known), home: home_name, form }
  started.finish_changes()
  started.delete_stray_labels(contacts)
  started
}

// Replaces the label of each contact whose change was cut short, or whose label couldn't be
// written.
fn App.finish_changes(edit self) {
  marked = @store.marked()
  if marked.is_empty() { return }
  @replace_marked_labels() catch e {
    for position in marked {
      @warn("{@store.label_name(position)} may be out of date: {e.message}")
    }
  }
}

// A colleague may still be making a change, so the marks are read again once the lock is taken.
fn App.replace_marked_labels(edit self) {
  lock = @store.lock()
  contacts = @store.read_book()
  for position in @store.marked() {
    contact = contacts.get(position) else {
      @store.unmark(position, lock)
      continue
    }

    earlier = replace(edit @notice, :blank)
    done = "Checked contact {book.number(position)} after an unfinished change."
    @replace_label(position, contact, done, lock)
    if earlier is :problem(text) { @warn(text) }
  }
}

spec fn App.warns_of_label(self, position: Size) -> Bool {
  @notice is :problem(text)
    and any Store.label_name(_, at) returned name { at == position and text.contains(name) }
}

// Finishes any removal that was cut short, or whose label couldn't be deleted at the time.
fn App.delete_stray_labels(edit self, contacts: Book) {
  claim before Store.delete_label(_, at) {
    at < contacts.contacts.size and contacts.get(at) is none
  }

  for position, place in contacts.contacts {
    if place is none and @store.may_have_label(position) { _ = @delete_label(position) }
  }
}
