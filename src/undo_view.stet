// Confirming an undo.
part of view

fn is_undo_confirmed(edit app: App, last: LastSave) -> Bool {
  claim if result { ui.is_pressed(key: :char('y')) returned true }

  saved = last.seen.saved
  (outcome, lines) = undo_outcome(last)
  title = "Undo your save of contact {book.number(last.seen.position)}?"
  var is_confirmed = false
  ui.dialog("confirm undo", title, width: :percent(85), gap: 1, () => {
    ui.column(() => {
      ui.label(if saved.has(:person) { saved.name } else { saved.company }, style: heading)
      ui.text(outcome)
    })

    if not lines.is_empty() { scrolling_lines(lines) }
    if app.form.is_unsaved() {
      ui.text("What's in the form hasn't been saved, and will be discarded.", style: warning)
    }

    ui.label("y undo   Esc go back   ↑↓ scroll", style: muted)
    is_confirmed = ui.is_pressed(:char('y'))
    if ui.is_pressed(:escape) { app.open(:form) }
  })

  is_confirmed
}

// What will become of the contact, in a sentence and then in detail.
fn undo_outcome(last: LastSave) -> (Text, List<Text>) {
  contact = "Contact {book.number(last.seen.position)}"
  before =
    last.before else return ("{contact} will go, with its label.", contact_lines(last.seen.saved))
  lines = changes.between(last.seen.saved, before).map(change => change.line())
  if lines.is_empty() {
    return ("{contact} will stay as it is, since that save changed nothing.", [])
  }

  ("{contact} will be as it was, after {lines.size.with_noun("change", "changes")}:", lines)
}
