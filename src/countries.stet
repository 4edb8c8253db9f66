// The set of country templates, and the ones that come with the program.
import ./lexicon { key_of }
import ./template { Template }

const built_in_files = embed "countries/"

pub type Countries { pub readonly all: List<Template> = [] }
  // No template that's in use can leave the apartment or the street off a label.
  claim every country in @all { country.prints(:apartment) and country.prints(:street) }

pub fn Countries.new() -> Countries { Countries {} }

pub fn built_in() -> Countries {
  var countries = Countries()
  for (file_name, bytes) in built_in_files {
    source = bytes.utf8() else panic("a built-in template isn't UTF-8")
    countries.put(template.parse(file_name.trim_suffix(".txt"), source) catch e {
      panic("a built-in template is invalid: {e.message}")
    })
  }

  countries
}

// It still is once its template has been edited.
pub fn is_built_in(name: Str) -> Bool {
  built_in_files.any(((file_name, _)) => file_name == "{name}.txt")
}

// Adds a template, in place of any that has its name.
pub fn Countries.put(edit self, take added: Template) {
  require added.prints(:apartment) and added.prints(:street)

  @all.retain(country => country.name != added.name)
  @all.push(added)
  @all.sort_by(country => key_of(country.name))
}

// Finds a country by its own name, or else by one that it's also called.
pub fn Countries.named(self, name: Str) -> read Template? {
  claim if result is some(found) { found.prints(:apartment) and found.prints(:street) }
  claim if @all.any(country => country.name == name) { result?.name == name }

  @all.first_where(country => country.name == name)
    else @all.first_where(country => country.names.has(key_of(name)))
}

test "a country is found by any of its names" {
  countries = built_in()
  expect countries.all.size == 8 and countries.all.map(country => country.name).is_sorted()
  expect countries.named(each("United States", "u.s.a."))?.name == "United States"
  expect countries.named("Atlantis") is none
}
