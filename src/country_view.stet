// Choosing a country, and editing its template.
part of view

fn country_picker(edit app: App) {
  ui.dialog("countries", "Country", height: :fixed(15), () => {
    is_entered = ui.text_input(
      "country query",
      edit app.query,
      placeholder: "Type to search, or to add a country",
    )
    if ui.has_changed("country query", app.query) { app.selected = 0 }
    names = matching_countries(app)
    typed: Text = app.query.trim()
    is_new = not key_of(typed).is_empty() and app.countries.named(typed) is none
    count = names.size + if is_new { 1 } else { 0 }
    app.selected = ui.list("matches", count, app.selected, takes_focus: false, row => {
      ui.label(names.get(row) else "Add \"{typed}\" as a new country…")
    })

    ui.label("Enter choose   Esc cancel", style: muted)

    if is_entered and names.get(app.selected) is some(name) {
      app.switch_country(name)
      app.open(:form)
    } else if is_entered and is_new {
      app.edit_template(typed)
    }

    if ui.is_pressed(:escape) { app.open(:form) }
  })
}

// A country that's called just what was typed comes first, so that "us" isn't Australia.
fn matching_countries(app: App) -> List<Text> {
  key = key_of(app.query)
  app.countries.all
    .filter(country => country.names.has(key) or text_search.contains(country.name, app.query))
    .sorted_by(country => not country.names.has(key))
    .map(country => country.name)
}

fn template_screen(edit app: App, opened: TemplateEdit) {
  // The input would take Ctrl-S for its own search.
  ui.intercept_keys(event => {
    if event is not :key(:char('s'), :ctrl) { return false }
    app.save_template(opened)
    true
  })

  ui.panel("Template for {opened.name}", height: :fill, () => ui.with_size((_, rows) => {
    _ = ui.command_input(
      "template",
      edit app.editor,
      max_rows: max(rows, 1),
      validate: (_, _) => :incomplete(""),  // Enter starts a new line.
    )
  }))

  ui.text(" {Field.all.map(field => field.key).join(", ")}", style: muted)
  if ui.is_pressed(:escape) {
    app.open(:form)
    app.notice = :blank
  }

  footer(app, "^S save  Esc cancel")
}
