// The saved contacts, to look one up, print its label again, open it or remove it.
part of view

fn directory_screen(edit app: App, listed: Directory) {
  matches = listed.matches.value
  ui.panel("Contacts ({matches.size} of {listed.count})", height: :fill, () => {
    is_entered = ui.text_input("search", edit app.query, placeholder: "Type to search")
    if ui.has_changed("search", app.query) { app.search_contacts() }
    ui.separator()
    app.selected = ui.list("contacts", matches.size, app.selected, takes_focus: false, row => {
      ui.label(
        "{"{book.number(matches[row])}".pad_start(5)}  {summary(listed.contact(matches[row]))}"
      )
    })

    position = matches.get(app.selected) else return
    contact = listed.contact(position)
    ui.separator()
    ui.column(height: :fixed(4), () => {
      ui.text(summary(contact))
      ui.text(contact.leftovers.join("; "), style: warning)
    })

    if is_entered { app.reprint(position) }
    if ui.is_pressed(:function(5)) { app.open_contact(position, may_discard: false) }
    if ui.is_pressed(:function(8)) { app.ask_to_remove(listed, position) }
  })

  if ui.is_pressed(:escape) { app.open(:form) }
  footer(app, "↑↓ choose  Enter print label  F5 edit  F8 remove  Esc back")
}

fn is_removal_confirmed(edit app: App, listed: Directory, seen: Seen) -> Bool {
  claim if result { ui.is_pressed(key: :char('y')) returned true }

  title = "Remove contact {book.number(seen.position)}?"
  var is_confirmed = false
  ui.dialog("confirm removal", title, width: :percent(85), gap: 1, () => {
    scrolling_lines(contact_lines(seen.saved))
    ui.text("It's deleted for good, and so is its label.")
    ui.label("y remove   Esc go back   ↑↓ scroll", style: muted)
    is_confirmed = ui.is_pressed(:char('y'))
    if ui.is_pressed(:char('n')) or ui.is_pressed(:escape) { app.screen = :directory(listed) }
  })

  is_confirmed
}
