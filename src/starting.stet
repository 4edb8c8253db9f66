// Starting on a folder, and putting right the labels that an earlier run left out of date.
part of app

// `home` is any name of the country that mail is sent from.
pub fn App.start(folder: Path, home: Text?) -> App {
  opened = Store.open(folder)
  contacts = opened.read_book()  // If it's damaged, say so before anything is typed.
  known = opened.read_countries()
  var home_name: Text? = none
  if home is some(name) {
    home_name = known.named(name)?.name else fail StoreError { message: "{name} has no template" }
  }

  first = known.named(home_name else "United States")
    else known.all.first()
    else panic("there are no countries")
  form = Form(first.name)
  var started = App { store: opened, countries: Frozen.of(known), home: home_name, form }
  started.repair_marked_labels()
  started.delete_stray_labels(contacts)
  started
}

// Replaces the label of each contact whose change was cut short, or whose label couldn't be
// written.
fn App.repair_marked_labels(edit self) {
  marked = @store.marked()
  if marked.is_empty() { return }
  @repair_under_lock() catch e {
    for position in marked {
      @warn("{@store.label_name(position)} may be out of date: {e.message}")
    }
  }
}

// A colleague may still be making a change, so the marks are read again once the lock is taken.
fn App.repair_under_lock(edit self) {
  lock = @store.lock()
  contacts = @store.read_book()
  for position in @store.marked() {
    if contacts.get(position) is some(saved) {
      @repair_label(Seen { position, saved }, lock)
    } else {
      @store.unmark(position, lock)
    }
  }
}

// Of the earlier repairs' notices, only a problem is kept.
fn App.repair_label(edit self, seen: Seen, lock: Lock) {
  claim is_seen_to(seen, @notice)

  // Until the label is right, the contact stays marked for the next start.
  claim before Store.unmark(_, at, _) { at == seen.position and is_put_right(seen) }

  done = "Checked contact {book.number(seen.position)} after an unfinished change."
  report = @replace_label(seen, done, lock)
  @notice = match @notice {
    :problem(earlier) => report.notice.with_warning(earlier)
    :blank | :info(_) => report.notice
  }

  if report.is_right { @store.unmark(seen.position, lock) }
}

// Finishes any removal that was cut short, or whose label couldn't be deleted at the time.
fn App.delete_stray_labels(edit self, contacts: Book) {
  claim before Store.delete_label(_, at) {
    at < contacts.contacts.size and contacts.get(at) is none
  }

  claim every position, place in contacts.contacts {
    place is not none or is_gone_or_named(position, @notice)
  }

  for position, place in contacts.contacts {
    is_stray = place is none and @store.may_have_label(position)
    if is_stray and @delete_label(position) is some(warning) { @warn(warning) }
  }
}
