// Editing a country's template, and adding a country.
part of app

// These say nothing about any country but their own.
const own_settings = ["also called", "phone prefix", "regions"]

// The text comes from the file, in case that has been edited or added since the start.
pub fn App.edit_template(edit self, name: Str) {
  saved = @store.read_template(name) catch e {
    @notice = :problem("Can't edit the template: {e.message}")
    return
  }

  source = saved else @first_source(name)
  @editor = tui.Editor([])
  @editor.set_text("", source.replace("\r\n", "\n"))
  @open(:template(TemplateEdit { name, saved }))
  @notice = :blank
}

// A new country's template starts as a copy of the form's.
fn App.first_source(self, name: Str) -> Text {
  if name == @form.entry.country { return @country().source }
  @country().source
    .lines()
    .filter(line => not own_settings.any(own => line.trim().starts_with(own)))
    .join("\n")
}

// Saves the template and switches the form to it. One with a mistake stays open to be corrected.
pub fn App.save_template(edit self, opened: TemplateEdit) {
  name = opened.name
  edited = template.parse(name, @editor.text()) catch e {
    @notice = :problem("Not saved: {e.message}")
    return
  }

  @store.write_template(edited, opened.saved) catch e {
    @notice = :problem("Not saved: {e.message}")
    return
  }

  @countries.edit_value(known => known.put(edited))
  @form.switch_country(name)
  @open(:form)
  @notice = :info("Saved the template for {name}.")
}
