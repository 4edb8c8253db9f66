// Reviewing a likely duplicate, and confirming a merge.
part of view

const chosen_style = Style { color: :green, bold: true }

fn merge_screen(edit app: App, review: Review) {
  merge = review.merge
  rows = merge.rows()
  number = book.number(merge.duplicate.position)
  title = "Likely duplicate {review.shown + 1} of {review.duplicates.size}"
  ui.panel(title, height: :fill, gap: 1, () => {
    ui.column(style: warning, () => {
      ui.text(merge.duplicate.reason.text)
      if merge.duplicate.extras_differ {
        (saved, entered) = (merge.duplicate.saved, merge.entry)
        ui.text("The leftovers differ, and may be different apartments. A merge keeps both.")
        if saved.company != entered.company or saved.district != entered.district {
          ui.text("That includes the company and the district, but of those it keeps one.")
        }

        extras_side("Saved as contact {number}", saved, entered)
        extras_side("In the form", entered, saved)
      }
    })

    columns = [
      ui.TableColumn { title: "", width: :fixed(12) },
      ui.TableColumn { title: "Saved as contact {number}" },
      ui.TableColumn { title: "In the form" },
    ]
    app.selected = ui.table_list("merge", columns, rows.size, app.selected, (row, column) => {
      if column == 0 {
        ui.label(row_caption(rows[row]))
      } else {
        merge_cell(merge, rows[row], column == 2)
      }
    })

    leftovers = merge.merged().leftovers.join("; ")
    if not leftovers.is_empty() and not merge.duplicate.extras_differ {
      ui.label("Leftovers kept: {leftovers}", style: muted)
    }
  })

  if ui.is_pressed(:left) { app.choose(rows[app.selected], false) }
  if ui.is_pressed(:right) { app.choose(rows[app.selected], true) }
  if ui.is_pressed(:tab) { app.show_next_duplicate() }
  if ui.is_pressed(:enter) { app.screen = :confirm_merge(review) }
  if ui.is_pressed(:char('n')) { app.save_without_merging() }
  if ui.is_pressed(:escape) { app.open(:form) }
  next = if review.duplicates.size > 1 { "  Tab next match" } else { "" }
  apart = if app.form.opened is none { "save as new" } else { "keep both" }
  footer(app, "↑↓ field  ←→ choose  Enter merge  n {apart}{next}  Esc back")
}

// What only this side has comes first, in case there's no room for the rest.
fn extras_side(side: Str, ours: Contact, theirs: Contact) {
  (texts, keys) = (Set.of(extras(theirs)), extra_keys(theirs))
  var numbers = List<Text>(), words = List<Text>(), shared = List<Text>()
  for text in extras(ours).filter(text => not text.is_blank()).sorted_by(text => text.size) {
    if has_digit(text) and not texts.has(text) {
      numbers.push(text)
    } else if not keys.has(key_of(text)) and not key_of(text).is_empty() {
      words.push(text)
    } else {
      shared.push(text)
    }
  }

  // Numbers and words take turns, so that neither crowds out the other.
  var ordered = List<Text>()
  for at in 0..max(numbers.size, words.size) {
    if at < numbers.size { ordered.push(numbers[at]) }
    if at < words.size { ordered.push(words[at]) }
  }

  ui.column(height: :at_most(2), () => ui.text("  {side}: {(ordered + shared).join("; ")}"))
}

fn merge_cell(merge: Merge, row: Row, is_form_side: Bool) {
  (saved, entered) = (value_in(merge.duplicate.saved, row), value_in(merge.entry, row))
  value = shown_value(if is_form_side { entered } else { saved })
  if saved == entered {
    ui.text("    {value}")
  } else if merge.taken.has(row) == is_form_side {
    ui.text("(*) {value}", style: chosen_style)
  } else {
    ui.text("( ) {value}")
  }
}

// Enter opens this dialog, so it takes another key to confirm.
fn is_merge_confirmed(edit app: App, review: Review) -> Bool {
  claim if result { ui.is_pressed(key: :char('y')) returned true }

  number = book.number(review.merge.duplicate.position)
  var is_confirmed = false
  ui.dialog("confirm merge", "Merge into contact {number}?", width: :percent(85), gap: 1, () => {
    if review.merge.joined is some(joined) {
      removed = book.number(joined.position)
      ui.text(
        "The result goes in contact {number}, and contact {removed} is removed.",
        style: warning,
      )
    }

    scrolling_lines(merge_lines(review.merge) + colleague_lines(app))
    ui.text("The values that you didn't choose are dropped.")
    ui.label("y merge   Esc go back   ↑↓ scroll", style: muted)
    is_confirmed = ui.is_pressed(:char('y'))
    if ui.is_pressed(:escape) { app.screen = :merge(review) }
  })

  is_confirmed
}

fn merge_lines(merge: Merge) -> List<Text> {
  changed = changes.between(merge.duplicate.saved, merge.merged())
    .filter(change => change is :value(_, _, _))
  if changed.is_empty() { return ["All of its fields stay as they are."] }
  changed.map(change => change.line())
}

// A merge takes the form in place of the opened contact, so a colleague's changes to that contact
// would otherwise go unseen.
fn colleague_lines(app: App) -> List<Text> {
  opened = app.form.opened else return []
  theirs = changes.between(opened.original, opened.seen.saved)
  if theirs.is_empty() { return [] }
  number = book.number(opened.seen.position)
  ["\nThe merge uses the form, and not a colleague's changes to contact {number}:"]
    + theirs.map(change => change.line())
}
