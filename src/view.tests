// Clerks who act at random, against a model of what their keys may change. The tests of each screen
// are beside the module that it's about, such as undoing.tests.
import system { FakeDisk }
import ./customers { jane_misspelled, jane_with_third_line, plain_ann }
import ./driver {
  Clerk, clerk_after_jane, clerk_joining, ctrl_s, down, escape, f3, f5, f6, f7, f8, saved_as,
  wrong_labels,
}
import ./form { Form }
import ./helpers { jane }
import ./store { Store }

with Fs, Disk, FileInfo, FileControl = FakeDisk.new()

// What a clerk might press next. Texts are few, so that they often turn out to be duplicates.
table Step  | keys: Str {
  jane      | "\x1b[200~Jane Doe\r12 Main St Apt 4\rSalem OR 97301\r555-0134\x1b[201~"
  typo      | "\x1b[200~Jane Do\r12 Main Street #4\r97301\rthanks!\x1b[201~"
  neighbor  | "\x1b[200~Jane Doe\r12 Main St Apt 5\rSalem OR 97301\r555-0134\x1b[201~"
  save      | "\x13"
  offer     | "\x13\x1b[B\x1b[C\r"
  sort      | "\x12"
  clear     | "\x0e"
  enter     | "\r"
  tab       | "\t"
  go_down   | "\x1b[B"
  go_right  | "\x1b[C"
  erase     | "\x1b[3~"
  back      | "\x1b"
  countries | "\x1bOQ"
  contacts  | "\x1bOR"
  template  | "\x1bOS"
  open      | "\x1b[15~"
  move      | "\x1b[17~"
  undo      | "\x1b[18~"
  remove    | "\x1b[19~"
  no        | "n"
  yes       | "y"
}

// What a clerk might set out to do. A row is a place in the list of contacts, and a choice is a
// place among the likely duplicates.
type Action =
  | add(text: u8)
  | merge(text: u8, choice: u8)
  | move(row: u8, text: u8)
  | set_phone(row: u8, has_phone: Bool)
  | join(row: u8, choice: u8)
  | remove(row: u8)
  | ask_to_undo
  | undo
  | try_again
  | print

// With only these, many a save leaves its contact just as it was.
type SaveOrUndo = Action where it is not :move(_, _) | :remove(_) | :try_again | :print

// `undoable` is what `press_and_check` expects F7 to undo, from the saves that it has watched.
type Watched { clerk: Clerk, undoable: LastSave? = none }

fn revision_at(position: Size) -> Int { Store.open("book").read_book().revision(position) }

// The keys may only change what an open dialog names, and only if they're a y.
fn Watched.press_and_check(edit self, keys: Str) {
  before = Store.open("book").read_book().contacts
  (screen, form) = (@clerk.app.screen, @clerk.app.form)
  var confirmed = copy before, shown = List<Seen>(), is_saved_since = false
  match @clerk.app.screen {
    :confirm_correction(correction) => {
      shown.push(correction.seen)
      confirmed[correction.seen.position] = @clerk.app.form.entry.trimmed()
    }
    :confirm_removal(_, seen) => {
      shown.push(seen)
      confirmed[seen.position] = none
    }
    :confirm_undo(_) => {
      last = @undoable else panic("there should be nothing to undo")
      shown.push(last.seen)
      confirmed[last.seen.position] = last.before
      is_saved_since = revision_at(last.seen.position) != last.revision
    }
    :confirm_merge(review) => {
      other = review.merge.duplicate
      shown.push(Seen { position: other.position, saved: other.saved })
      confirmed[other.position] = review.merge.merged()
      if @clerk.app.form.opened is some(opened) {
        shown.push(opened.seen)
        confirmed[opened.seen.position] = none
      }
    }
    else => {}
  }

  @clerk.press(keys)
  after = Store.open("book").read_book().contacts
  is_made = keys == "y"
    and shown.all(seen => before[seen.position] == seen.saved)
    and not is_saved_since
    and @clerk.app.screen is not :merge(_)
  expect after.first_items(before.size) == if is_made { confirmed } else { before }

  if after.size > before.size {
    @undoable = LastSave {
      seen: Seen { position: before.size, saved: form.entry.trimmed() },
      revision: 0,
      before: none,
      form,
    }
  } else if is_made and shown.first() is some(changed) {
    if screen is :confirm_undo(_) { expect @clerk.app.form == @undoable?.form }
    @undoable = none
    if screen is not :confirm_undo(_) and shown.size == 1 and after[changed.position] is some(now) {
      @undoable = LastSave {
        seen: Seen { ..changed, saved: now },
        revision: revision_at(changed.position),
        before: changed.saved,
        form,
      }
    }
  }

  expect (@clerk.app.last_save is none) == (@undoable is none)
}

// Goes as far as the dialog that asks for a y, if the action has one. It pastes one of the `texts`.
fn Watched.begin(edit self, action: Action, texts: [Text]) {
  if action == :print {
    if @clerk.app.screen is :directory(_) { @press_and_check("\r") }
    return
  }

  // The question may have been asked some turns ago.
  if action == :undo and @clerk.app.screen is :confirm_undo(_) { return }
  while @clerk.app.screen is not :form { @press_and_check(escape) }
  if action is :ask_to_undo | :undo { return @press_and_check(f7) }

  if action != :try_again { @clerk.app.clear_form() }
  if action is :move(row, _) | :set_phone(row, _) | :join(row, _) | :remove(row) {
    key = if action is :remove(_) { f8 } else { f5 }
    @press_and_check("{f3}{down.repeat(row % 3)}{key}")
    if @clerk.app.screen is not :form { return }
  }

  if action is :add(text) | :merge(text, _) | :move(_, text) {
    @press_and_check(f6)
    @clerk.paste(texts[text % texts.size])
  } else if action is :set_phone(_, has_phone) {
    @clerk.retype(:phone, if has_phone { "503-555-0101" } else { "" })
  }

  @press_and_check(ctrl_s)
  if @clerk.app.screen is :merge(_) {
    @press_and_check(match action {
      :merge(_, choice) | :join(_, choice) => "{"\t".repeat(choice % 3)}\r"
      :try_again => "\r"
      else => "n"
    })
  }
}

fn Watched.confirm(edit self) {
  if @clerk.app.screen is not :form | :directory(_) { @press_and_check("y") }
}

// Returns the number of the contact that the notice says was saved or merged into.
fn Watched.told_of_save(self) -> Int? {
  :info(text) = @clerk.app.notice else return none
  starts = ["Saved as contact ", "Saved contact ", "Merged into contact "]
  rest = try starts.filter_map(start => text.strip_prefix(start)).first()
  (try rest.split_in(ascii_set(".,")).first()).to_int()
}

test "whatever is pressed, only a yes in a dialog changes a saved contact" (
  steps: List<Step>,
  columns: u8,
  rows: u8,
) {
  run_as_written()
  var watched = Watched { clerk: clerk_after_jane(jane_misspelled) }
  watched.undoable = LastSave {
    seen: Seen { position: 0, saved: jane() },
    revision: 0,
    before: none,
    form: Form { entry: jane() },
  }

  watched.clerk.session.resize((columns % 100 + 1, rows % 30 + 1))
  for step in steps.first_items(40) { watched.press_and_check(step.keys) }
}

test "whatever two clerks do, only what's confirmed happens, and the labels match the contacts" (
  turns: List<(Bool, Action)>,
) {
  run_as_written()
  texts = ["Apt 4", "Apt 5", "Apt 6"].map(line => jane_with_third_line(line)) + [Text("Jane Doe")]
  var clerks = [Watched { clerk: clerk_joining() }, Watched { clerk: Clerk() }]
  clerks[0].clerk.press("\r")
  clerks[0].clerk.app.last_save = none  // That save wasn't watched.

  // Each action waits in its dialog until the clerk's next turn, so that clerks often clash.
  for (is_second, action) in turns.first_items(12) {
    edit watched = clerks[Int(is_second)]
    watched.confirm()
    watched.begin(action, texts)
    expect wrong_labels() == []
  }
}

test "an undo is made just when nobody has been told of a later save that still stands" (
  turns: List<(u8, SaveOrUndo)>,
) {
  run_as_written()
  texts: List<Text> = [plain_ann]
  var clerks = List.filled_by(3, _ => Watched { clerk: Clerk() })
  clerks[0].begin(:add(0), texts)

  // The saves that clerks were told of and haven't undone, each as the clerk and the contact.
  var standing: List<(Int, Int)> = [(0, 1)]
  endings: List<(u8, SaveOrUndo)> = [(0, :undo), (1, :undo), (2, :undo)]
  for (drawn, action) in turns.first_items(10) + endings {
    who = Int(drawn % 3)
    edit watched = clerks[who]
    watched.begin(action, texts)
    if action is not :ask_to_undo | :undo { watched.confirm() }
    if watched.told_of_save() is some(number) { standing.push((who, number)) }

    if action != :undo or watched.clerk.app.last_save is none { continue }
    own = standing.find_last_where(save => save.0 == who) else panic("it wasn't told of its save")
    number = standing[own].1
    is_latest =
      saved_as(number) is not none and not standing[own + 1..].any(save => save.1 == number)
    files = Fs.files
    watched.confirm()
    expect watched.clerk.sees(["Undone"]) == is_latest
    if is_latest { _ = standing.remove(own) } else { expect Fs.files == files }
  }
}
