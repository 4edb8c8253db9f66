import ./helpers { built_in, country }

fn other(leftover: Str, form: Template) -> Text? {
  other_country(Contact { country: form.name, leftovers: [leftover] }, form)
}

test "a name is known however it's written" {
  written = each("Saint Kitts and Nevis", "ST. KITTS & NEVIS", "Country: st kitts and nevis.")
  expect other(written, country("US")) == "Saint Kitts and Nevis"
  expect other("The Gambia", country("US")) == "Gambia"
  expect other("COUNTRY:Turkiye", country("US")) == "Türkiye"
}

test "a leftover that's more or less than an English name is no country" {
  leftover = each("Made in Italy", "Italy 2", "Name: Jordan", "Country:", "Italia", "Ohio", "", "!")
  expect other(leftover, country("US")) is none
}

test "the form's own country isn't another, by any of its names" {
  for form in built_in.all {
    for named in built_in.all {
      expect (other(named.name, form) is none) == (named.name == form.name)
    }
  }

  expect other(each("Britain", "Wales", "U.K."), country("UK")) is none
  source = country("France").source
  expect other("Czech Republic", template.parse("Czechia", source)) is none
  expect other("Italy", template.parse("Italia", "also called = Italy\n{source}")) is none
}
