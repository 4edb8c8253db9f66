// The form, with its label beside it.
part of view

const first_control = "paste"
const caption_width = 15

fn form_screen(edit app: App) {
  editing = Field.all.first_where(field => ui.has_focus(field.key))
  if app.screen == :form { take_pastes(edit app, editing) }

  ui.autofocus(first_control)
  rows = app.form.rows(app.country(), editing)
  controls: List<Text> = ["paste", "country"] + rows.map(field => Text(field.key)) + ["leftovers"]
  ui.row(height: :fill, () => {
    ui.column(width: :weighted(3), () => {
      paste_box(edit app)
      ui.panel("Contact", () => {
        country_row(edit app)
        for field in rows {
          if field_row(edit app, field) { move_focus(controls, 1) }
        }
      })
    })

    ui.column(width: :weighted(2), () => {
      ui.panel("Label", () => label_preview(app))
      leftover_list(edit app)
    })
  })

  if ui.is_pressed(:char('s'), mods: :ctrl) {
    app.save()
    if app.form.is_empty() and app.form.opened is none { ui.focus(first_control) }
  }

  if ui.is_pressed(:char('r'), mods: :ctrl) { app.sort() }
  if ui.is_pressed(:down) { move_focus(controls, 1) }
  if ui.is_pressed(:up) { move_focus(controls, -1) }
  if ui.is_pressed(:function(2)) { app.open(:country_picker) }
  if ui.is_pressed(:function(3)) { app.list_contacts() }
  if ui.is_pressed(:function(4)) { app.edit_template(app.form.entry.country) }
  if app.form.opened is not none and ui.is_pressed(:function(6)) {
    app.start_move()
    ui.focus(first_control)
  }

  if ui.is_pressed(:function(7)) { app.ask_to_undo() }
  if ui.is_pressed(:char('n'), mods: :ctrl) {
    if app.form.is_unsaved() {
      app.open(:confirm_clear)
    } else if app.form.opened is not none {
      app.clear_form()
      ui.focus(first_control)
    }
  }

  if ui.is_pressed(:char('q'), mods: :ctrl) {
    if app.form.is_unsaved() { app.open(:confirm_quit) } else { ui.quit() }
  }

  var offered = List<Text>()
  if app.form.opened is not none { offered.push("F6 move to a new address") }
  if app.last_save is not none { offered.push("F7 undo last save") }
  more = if offered.is_empty() { "" } else { "\n{offered.join("  ")}" }
  footer(app, "^S save  ^R sort  ^N new  ^Q quit  F2 country  F3 contacts  F4 template{more}")
}

fn move_focus(controls: [Text], step: Int) {
  position = controls.find_where(name => ui.has_focus(name)) else return
  if controls.get(position + step) is some(next) { ui.focus(next) }
}

fn caption(text: Str, is_focused: Bool) {
  style = if is_focused { ui.theme().focus } else { muted }
  ui.label(text, style: style, width: :fixed(caption_width))
}

fn country_row(edit app: App) {
  ui.control("country", is_focused => ui.row(() => {
    caption("Country", is_focused)
    ui.label("‹ {app.form.entry.country} ›", style: Style { reverse: is_focused })
    if ui.is_pressed(:left) { app.step_country(-1) }
    if ui.is_pressed(:right) { app.step_country(1) }
    if ui.is_pressed(:enter) { app.open(:country_picker) }
  }))
}

// Returns true when Enter is pressed in the field.
fn field_row(edit app: App, field: Field) -> Bool {
  var value: Text = app.form.entry.get(field), is_entered = false
  ui.row(() => {
    caption(app.country().caption(field), ui.has_focus(field.key))
    is_entered = ui.text_input(field.key, edit value)
    if remark(app, field) is some(text) { ui.label(" {text}", style: warning) }
  })

  app.form.entry.set(field, value)
  is_entered
}

fn remark(app: App, field: Field) -> Text? {
  country = app.country()
  if field == :phone or not app.form.entry.has(field) { return none }
  if not country.prints(field) { return "not on label" }
  if field != :postal_code or country.is_postal_code(app.form.entry.postal_code) { return none }
  "like {try country.postal_shapes.first()}?"
}

fn label_preview(app: App) {
  if app.form.is_empty() { return ui.label("") }
  entry = app.form.entry
  for line in label.lines(entry, app.country(), app.is_abroad(entry.country)) { ui.text(line) }
}

fn is_correction_confirmed(edit app: App, correction: Correction) -> Bool {
  claim if result { ui.is_pressed(key: :char('y')) returned true }

  listed = changes.between(correction.seen.saved, correction.entry)
  count = listed.size.with_noun("change", "changes")
  title = "Save {count} to contact {book.number(correction.seen.position)}?"
  var is_confirmed = false
  ui.dialog("confirm correction", title, width: :percent(85), gap: 1, () => {
    scrolling_lines(listed.map(change => change.line()))
    ui.label("y save   Esc go back   ↑↓ scroll", style: muted)
    is_confirmed = ui.is_pressed(:char('y'))
    if ui.is_pressed(:escape) { app.open(:form) }
  })

  is_confirmed
}
