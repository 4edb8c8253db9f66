// The program's state, and what the clerk can do to it. This module knows nothing about the screen.
import ./countries { Countries }
import ./form { Form }
import ./template { Template }

pub type Screen = form | country_picker | confirm_clear | confirm_quit

pub data App {
  countries: Frozen<Countries>,
  // The country that mail is sent from, which labels needn't name.
  home: Text?,
  form: Form,
  screen: Screen = :form,
  // What's typed to narrow the list that's open, and the row that's selected in it.
  query: Text = "",
  selected: Size = 0,
}

pub fn App.new(take countries: Countries, home: Text?) -> App {
  first = countries.named(home else "United States")
    else countries.all.first()
    else panic("there are no countries")
  form = Form(first.name)
  App { countries: Frozen.of(countries), home, form }
}

// The template of the form's country.
pub fn App.country(self) -> read Template {
  @countries.named(@form.entry.country) else panic("the form's country has no template")
}

pub fn App.is_abroad(self, country: Str) -> Bool { @home != country }

pub fn App.open(edit self, take screen: Screen) { (@screen, @query, @selected) = (screen, "", 0) }

// Switches to the next country in the list, or with a step of -1 the one before.
pub fn App.step_country(edit self, step: Int) {
  names = @countries.all.map(country => country.name)
  position = names.find(@form.entry.country) else panic("the form's country has no template")
  @form.switch_country(names[(position + step).floor_mod(names.size)])
}

pub fn App.clear_form(edit self) {
  @form = Form(@home else @form.entry.country)
  @open(:form)
}
