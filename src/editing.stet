// Editing a country's template, and adding a country.
part of app

// These say nothing about any country but their own.
const own_settings = ["also called", "phone prefix", "regions"]

// The text comes from the file, in case that has been edited since the start.
pub fn App.edit_template(edit self) {
  name = @form.entry.country
  source = @store.read_template(name) catch e {
    @notice = :problem("Can't edit the template: {e.message}")
    return
  }

  @open_template(name, source)
}

// The new template starts as a copy of the form's.
pub fn App.add_country(edit self, name: Str) {
  lines = @country().source
    .lines()
    .filter(line => not own_settings.any(own => line.trim().starts_with(own)))
  source = lines.join("\n")
  @open_template(name, source)
}

fn App.open_template(edit self, name: Str, source: Str) {
  @editor = tui.Editor([])
  @editor.set_text("", source.replace("\r\n", "\n"))
  @open(:template(name))
  @notice = :blank
}

// Saves the template and switches the form to it. One with a mistake stays open to be corrected.
pub fn App.save_template(edit self, name: Str) {
  edited = template.parse(name, @editor.text()) catch e {
    @notice = :problem("Not saved: {e.message}")
    return
  }

  @store.write_template(edited) catch e {
    @notice = :problem("Not saved: {e.message}")
    return
  }

  @countries.edit_value(known => known.put(edited))
  @form.switch_country(name)
  @open(:form)
  @notice = :info("Saved the template for {name}.")
}
