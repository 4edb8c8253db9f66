// The saved contacts, to look one up or print its label again.
part of view

fn directory_screen(edit app: App, listed: Directory) {
  matches = listed.matches.value
  ui.panel("Contacts ({matches.size} of {listed.count})", height: :fill, () => {
    is_entered = ui.text_input("search", edit app.query, placeholder: "Type to search")
    if ui.has_changed("search", app.query) { app.search_contacts() }
    ui.separator()
    app.selected = ui.list("contacts", matches.size, app.selected, takes_focus: false, row => {
      ui.label(
        "{"{book.number(matches[row])}".pad_start(5)}  {summary(listed.contact(matches[row]))}"
      )
    })

    position = matches.get(app.selected) else return
    contact = listed.contact(position)
    ui.separator()
    ui.column(height: :fixed(4), () => {
      ui.text(summary(contact))
      ui.text(contact.leftovers.join("; "), style: warning)
    })

    if is_entered { app.reprint(position) }
  })

  if ui.is_pressed(:escape) { app.open(:form) }
  footer(app, "↑↓ choose  Enter print label  Esc back")
}
