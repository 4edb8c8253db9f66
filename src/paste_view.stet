// The paste box, and the leftovers.
part of view

// More of the last paste than this wouldn't fit in the box.
const shown_paste_bytes = 2000

// A paste is sorted at once, unless it's a single line for the field that the cursor is in.
fn take_pastes(edit app: App, editing: Field?) {
  ui.intercept_keys(event => {
    :paste(raw) = event else return false
    text = raw.replace("\r\n", "\n").replace("\r", "\n")
    if editing is some(field) and not text.trim().has('\n') {
      // The input would take the quote marks too.
      if unquoted(text) == text { return false }
      app.form.entry.set(field, app.form.entry.get(field) + unquoted(text).trim())
    } else {
      app.paste(text)
    }

    true
  })
}

fn paste_box(edit app: App) {
  ui.panel("Paste", height: :fill, () => {
    _ = ui.text_input(
      "paste",
      edit app.form.draft,
      placeholder: "Paste an address, or type it and press Ctrl-R",
      max_rows: 6,
      submits_on_enter: false,
    )
    if app.form.draft.is_empty() and app.form.last_paste is some(last) {
      ui.text(last.text.trim().first_bytes(shown_paste_bytes), style: muted)
    }
  })
}

fn leftover_list(edit app: App) {
  count = app.form.entry.leftovers.size
  border = if count == 0 { Style {} } else { warning }
  ui.panel("Leftovers ({count})", height: :fill, border_style: border, () => {
    if count == 0 { return }
    app.selected_leftover = ui.list("leftovers", count, app.selected_leftover, row => {
      ui.text(app.form.entry.leftovers[row], style: warning)
    })

    ui.label(
      if ui.has_focus("leftovers") { "Enter move   Del drop" } else { "Tab here to move them" },
      style: muted,
    )

    if ui.is_pressed(:enter) { app.open(:field_picker) }
    if ui.is_pressed(:delete) { _ = app.form.entry.leftovers.remove(app.selected_leftover) }
  })
}

fn field_picker(edit app: App) {
  fields = app.form.rows(app.country(), none)
  ui.dialog("fields", "Add the leftover to", () => {
    app.selected = ui.list(
      "fields",
      fields.size,
      app.selected,
      height: :fixed(fields.size),
      row => {
        ui.row(() => {
          ui.label(app.country().caption(fields[row]), width: :fixed(caption_width))
          ui.label(app.form.entry.get(fields[row]))
        })
      },
    )
    ui.label("Enter choose   Esc cancel", style: muted)

    if ui.is_pressed(:enter) {
      app.form.move_leftover(app.selected_leftover, fields[app.selected])
      app.open(:form)
    }

    if ui.is_pressed(:escape) { app.open(:form) }
  })
}
