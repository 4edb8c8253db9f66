// What the screen shows, and what each key does.
//
// This runs again after every key, so change the state only inside a handler, such as
// `if ui.is_pressed(…)`.
part form_view, paste_view, country_view

import text_search
import extra/term_ui as ui
import extra/tui { Style }
import ./app { App }
import ./contact { Field }
import ./label
import ./lexicon { key_of }

const heading = Style { bold: true }
const muted = Style { dim: true }
const warning = Style { color: :yellow }

pub fn show(edit app: App) {
  ui.label(" Customer address form", style: heading)
  form_screen(edit app)
  match app.screen {
    :form => {}
    :country_picker => country_picker(edit app)
    :field_picker => field_picker(edit app)
    :confirm_clear => if is_discard_confirmed(edit app, "Clear the form?") {
      app.clear_form()
      ui.focus(first_control)
    }
    :confirm_quit => if is_discard_confirmed(edit app, "Quit?") { ui.quit() }
  }
}

fn footer(app: App, keys: Str) {
  ui.column(padding: (1, 0), () => {
    match app.notice {
      :blank => ui.label("")
      :info(text) => ui.text(text, style: Style { color: :green })
      :problem(text) => ui.text(text, style: Style { color: :red, bold: true })
    }

    ui.text(keys, style: muted)
  })
}

fn is_discard_confirmed(edit app: App, question: Str) -> Bool {
  var is_confirmed = false
  ui.dialog("discard", question, gap: 1, () => {
    ui.text("What's in the form hasn't been saved.")
    ui.label("y discard it   n go back", style: muted)
    is_confirmed = ui.is_pressed(:char('y'))
    if ui.is_pressed(:char('n')) or ui.is_pressed(:escape) { app.open(:form) }
  })

  is_confirmed
}
