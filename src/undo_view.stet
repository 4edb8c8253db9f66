// Confirming an undo.
part of view

fn is_undo_confirmed(edit app: App, last: LastSave) -> Bool {
  claim if result { ui.is_pressed(key: :char('y')) returned true }

  saved = last.seen.saved
  number = book.number(last.seen.position)
  var is_confirmed = false
  ui.dialog(
    "confirm undo",
    "Undo your save of contact {number}?",
    width: :percent(85),
    gap: 1,
    () => {
      ui.column(() => {
        ui.label(if saved.has(:person) { saved.name } else { saved.company }, style: heading)
        ui.text("Contact {number} will go, with its label.")
      })

      scrolling_lines(contact_lines(saved))
      if app.form.is_unsaved() {
        ui.text("What's in the form hasn't been saved, and will be discarded.", style: warning)
      }

      ui.label("y undo   Esc go back   ↑↓ scroll", style: muted)
      is_confirmed = ui.is_pressed(:char('y'))
      if ui.is_pressed(:escape) { app.open(:form) }
    },
  )

  is_confirmed
}
