// Choosing a country.
part of view

fn country_picker(edit app: App) {
  ui.dialog("countries", "Country", height: :fixed(15), () => {
    is_entered = ui.text_input("country query", edit app.query, placeholder: "Type to search")
    if ui.has_changed("country query", app.query) { app.selected = 0 }
    names = matching_countries(app)
    app.selected = ui.list("matches", names.size, app.selected, takes_focus: false, row => {
      ui.label(names[row])
    })

    ui.label("Enter choose   Esc cancel", style: muted)

    if is_entered and names.get(app.selected) is some(name) {
      app.form.switch_country(name)
      app.open(:form)
    }

    if ui.is_pressed(:escape) { app.open(:form) }
  })
}

// A country that's called just what was typed comes first, so that "us" isn't Australia.
fn matching_countries(app: App) -> List<Text> {
  key = key_of(app.query)
  app.countries.all
    .filter(country => country.names.has(key) or text_search.contains(country.name, app.query))
    .sorted_by(country => not country.names.has(key))
    .map(country => country.name)
}
