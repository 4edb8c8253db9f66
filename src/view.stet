// What the screen shows, and what each key does.
//
// This runs again after every key, so change the state only inside a handler, such as
// `if ui.is_pressed(…)`.
part form_view, paste_view, country_view, merge_view, directory_view, undo_view

import text_search
import extra/term_ui as ui
import extra/tui { Style }
import ./app { App, Correction, LastSave, Review, TemplateEdit }
import ./book { Book, Seen }
import ./changes { row_caption, shown_value }
import ./contact { Contact, Field }
import ./directory { Directory, summary }
import ./duplicates { extra_keys, extras, has_digit }
import ./label
import ./lexicon { key_of }
import ./merge { Merge, Row, value_in }
import ./paste { unquoted }
import ./world

const heading = Style { bold: true }
const muted = Style { dim: true }
const warning = Style { color: :yellow }

// With this many rows for its list, a dialog fits below the heading of a screen of 24 rows.
const dialog_list_rows = 12

pub fn show(edit app: App) {
  // No merge is made unless the dialog that shows that very merge has just been answered with a
  // yes.
  claim before Book.merge(_, made) {
    any is_merge_confirmed(_, shown) returned true { shown.merge == made }
  }

  // Nor is a contact removed without a yes to the dialog that shows it.
  claim before Book.remove(_, removed) {
    any is_removal_confirmed(_, _, shown) returned true { shown == removed }
  }

  // Or corrected without a yes to the dialog that lists those very changes.
  claim before Book.correct(_, replaced, corrected) {
    any is_correction_confirmed(_, shown) returned true {
      shown.seen == replaced and shown.entry == corrected
    }
  }

  // Nor is a save undone without a yes to the dialog that shows that very save.
  claim before Book.undo(_, undone, restored, revision) {
    any is_undo_confirmed(_, shown) returned true {
      shown.seen == undone and shown.before == restored and shown.revision == revision
    }
  }

  claim before App.undo(_, undone) {
    any is_undo_confirmed(_, shown) returned true { shown == undone }
  }

  // No contact is saved unless its leftovers have been found to name no country but its own.
  claim before Book.add(_, added) {
    any world.other_country(checked, country) returned none {
      checked == added and country.name == added.country
    }
  }

  claim before Book.correct(_, _, corrected) {
    any world.other_country(checked, country) returned none {
      checked == corrected and country.name == corrected.country
    }
  }

  // Every change goes through one of these, whose own claims tie it to the form.
  claim never uses Book.add except [App.save, App.save_without_merging]
  claim never uses Book.correct except [App.correct]
  claim never uses Book.merge except [App.merge]
  claim never uses Book.remove except [App.remove]
  claim never uses Book.undo except [App.undo]

  ui.row(gap: 3, () => {
    ui.label(" Customer address form", style: heading)
    if app.form.opened is some(opened) {
      ui.label("Editing contact {book.number(opened.seen.position)}", style: warning)
    }
  })

  match copy app.screen {
    :merge(review) | :confirm_merge(review) => merge_screen(edit app, review)
    :template(opened) => template_screen(edit app, opened)
    :directory(listed) | :confirm_removal(listed, _) => directory_screen(edit app, listed)
    else => form_screen(edit app)
  }

  // These are the dialogs, which cover the screen that was just drawn.
  match copy app.screen {
    :form | :merge(_) | :template(_) | :directory(_) => {}
    :confirm_merge(review) => if is_merge_confirmed(edit app, review) { app.merge(review) }
    :confirm_removal(listed, seen) => if is_removal_confirmed(edit app, listed, seen) {
      app.remove(listed, seen)
    }
    :confirm_correction(correction) => if is_correction_confirmed(edit app, correction) {
      app.correct(correction)
      if app.form.is_empty() { ui.focus(first_control) }
    }
    :confirm_undo(last) => if is_undo_confirmed(edit app, last.value) {
      app.undo(last.value)
      if app.last_save is none { ui.focus(first_control) }
    }
    :confirm_open(position) => if is_discard_confirmed(
      edit app,
      "Open contact {book.number(position)}?",
    ) {
      app.open(:form)
      app.open_contact(position, may_discard: true)
      ui.focus(first_control)
    }
    :country_picker => country_picker(edit app)
    :field_picker => field_picker(edit app)
    :confirm_clear => if is_discard_confirmed(edit app, "Clear the form?") {
      app.clear_form()
      ui.focus(first_control)
    }
    :confirm_quit => if is_discard_confirmed(edit app, "Quit?") { ui.quit() }
  }
}

fn footer(app: App, keys: Str) {
  ui.column(padding: (1, 0), () => {
    match app.notice {
      :blank => ui.label("")
      :info(text) => ui.text(text, style: Style { color: :green })
      :problem(text) => ui.text(text, style: Style { color: :red, bold: true })
    }

    ui.text(keys, style: muted)
  })
}

// However many lines there are, and however long, they can all be read.
fn scrolling_lines(lines: [Text]) {
  ui.scroll_list("lines", lines.size, height: :at_most(dialog_list_rows), at => ui.text(lines[at]))
}

fn contact_lines(contact: Contact) -> List<Text> {
  Field.all
      .filter(field => contact.has(field))
      .map(field => "{field.caption}: {contact.get(field)}")
    + ["Country: {contact.country}"]
    + contact.leftovers.map(leftover => "Leftover: {leftover}")
}

fn is_discard_confirmed(edit app: App, question: Str) -> Bool {
  var is_confirmed = false
  ui.dialog("discard", question, gap: 1, () => {
    ui.text("What's in the form hasn't been saved.")
    ui.label("y discard it   n go back", style: muted)
    is_confirmed = ui.is_pressed(:char('y'))
    if ui.is_pressed(:char('n')) or ui.is_pressed(:escape) { app.open(:form) }
  })

  is_confirmed
}
