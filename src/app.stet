// The program's state, and what the clerk can do to it. This module draws nothing.
part starting, saving, correcting, removing, undoing, labeling, editing

import extra/tui
import ./book { Book, Seen }
import ./changes
import ./contact { Contact }
import ./countries { Countries }
import ./country_guess
import ./directory { Directory }
import ./duplicates { Duplicate, Findings }
import ./form { Form }
import ./label
import ./merge { Merge, Row }
import ./store { Commit, Lock, Store, StoreError }
import ./template { Template }
import ./world

pub type Notice = blank | info(Text) | problem(Text)

// With this line added, the notice is a problem.
fn Notice.with_warning(self, line: Str) -> Notice {
  claim result is :problem(text) and text.ends_with(line)
  claim if self is :problem(earlier) { result is :problem(text) and text.starts_with(earlier) }

  match self {
    :blank => :problem(line)
    :info(text) | :problem(text) => :problem("{text}\n{line}")
  }
}

pub type Screen =
  | form
  | country_picker
  | field_picker
  | confirm_clear
  | confirm_quit
  | confirm_open(position: Size)
  | confirm_correction(Correction)
  | merge(Review)
  | confirm_merge(Review)
  | template(TemplateEdit)
  | directory(Directory)
  | confirm_removal(Directory, Seen)
  | confirm_undo(Frozen<LastSave>)

// The form's likely duplicates, and the merge with the one that's shown.
pub data Review { duplicates: List<Duplicate>, shown: Size, merge: Merge }

// What an opened contact is to become, and the likely duplicates that the clerk has chosen to keep.
pub data Correction { seen: Seen, entry: Contact, dismissed: List<Duplicate> }

// The contact and its revision as a save left them, what it was `before` unless that save added it,
// and the form that was saved.
pub data LastSave { seen: Seen, revision: Int, before: Contact?, form: Form }

// `saved` is what the country's file had when it was opened, and is none for a new country.
pub data TemplateEdit { name: Text, saved: Text? }

pub data App {
  store: Store,
  countries: Frozen<Countries>,
  // The country that mail is sent from, which labels needn't name.
  home: Text?,
  form: Form,
  // What F7 would undo. It's frozen because the whole state is copied at each key.
  last_save: Frozen<LastSave>? = none,
  screen: Screen = :form,
  notice: Notice = :blank,
  selected_leftover: Size = 0,
  // What's typed to narrow the list that's open, and the row that's selected in it.
  query: Text = "",
  selected: Size = 0,
  editor: tui.Editor = tui.Editor([]),
}

// The template of the form's country.
pub fn App.country(self) -> read Template {
  claim result.name == @form.entry.country

  @countries.all.first_where(country => country.name == @form.entry.country)
    else panic("the form's country has no template")
}

pub fn App.is_abroad(self, country: Str) -> Bool { @home != country }

pub fn App.open(edit self, take screen: Screen) { (@screen, @query, @selected) = (screen, "", 0) }

fn App.warn(edit self, line: Str) {
  claim @notice is :problem(text) and text.ends_with(line)

  @notice = @notice.with_warning(line)
}

pub fn App.switch_country(edit self, name: Str) {
  // Nothing else in the form changes.
  claim @form == Form { ..old @form, entry: Contact { ..old @form.entry, country: name } }

  @form.switch_country(name)
  @notice = if @form.last_paste is none {
    :blank
  } else {
    :info("Ctrl-R sorts the paste again for {name}.")
  }
}

// Switches to the next country in the list, or with a step of -1 the one before.
pub fn App.step_country(edit self, step: Int) {
  names = @countries.all.map(country => country.name)
  position = names.find(@form.entry.country) else panic("the form's country has no template")
  @switch_country(names[(position + step).floor_mod(names.size)])
}

pub fn App.clear_form(edit self) {
  @form = Form(@home else @form.entry.country)
  @notice = :blank
  @open(:form)
}

pub fn App.paste(edit self, text: Str) {
  @form.draft = if @form.draft.is_blank() { text } else { "{@form.draft}\n{text}" }
  if not @form.draft.is_blank() { @sort() }
}

// Sorts what's in the paste box, or if that's empty, the last paste again.
pub fn App.sort(edit self) {
  country_before = @form.entry.country
  if not @form.draft.is_blank() {
    // The rest of an address that's already in the form doesn't change its country.
    if not @form.entry.has(:street) and not @form.entry.has(:postal_code) {
      @form.switch_country(country_guess.guess(@form.draft, @countries.all, @country()))
    }

    @form.sort_draft(@country())
  } else if @form.last_paste is not none {
    @form.sort_again(@country())
  } else {
    @notice = :problem("There's nothing to sort. Paste an address first.")
    return
  }

  country = @form.entry.country
  leftovers = @form.entry.leftovers.size.with_noun("leftover", "leftovers")
  advice = if country == country_before { "" } else { " Wrong country? Press F2, then Ctrl-R." }
  @notice = :info("Sorted for {country}, with {leftovers}.{advice}{@duplicate_remark()}")
}

pub fn App.list_contacts(edit self) {
  saved = @store.read_book() catch e {
    @notice = :problem("Can't list the contacts: {e.message}")
    return
  }

  @open(:directory(Directory(saved.contacts)))
  @notice = :blank
  @let_go_if_removed(saved)
}

// Brings the list up to date, and keeps the clerk's search and place in it.
fn App.list_again(edit self, contacts: Book) {
  var listed = Directory(contacts.contacts)
  listed.search(@query)
  @screen = :directory(listed)
  @let_go_if_removed(contacts)
}

// A listed contact as it's saved now. If there's none, the notice says why, after `refusal`.
fn App.look_up(edit self, position: Size, refusal: Str) -> Seen? {
  claim if result is some(seen) { seen.position == position }

  contacts = @store.read_book() catch e {
    @notice = :problem("{refusal}: {e.message}")
    return none
  }

  if contacts.get(position) is some(saved) { return Seen { position, saved } }
  @notice = :problem("{refusal}: {fate_of(position, contacts)}")
  @list_again(contacts)
  none
}

// Why a contact is no longer as the clerk saw it.
fn fate_of(position: Size, contacts: Book) -> Text {
  fate = if contacts.get(position) is none { "removed" } else { "changed" }
  "that contact has just been {fate}."
}

pub fn App.search_contacts(edit self) {
  if edit @screen is :directory(listed) { listed.search(@query) }
  @selected = 0
}
