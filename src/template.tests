const smallest = `label = {name} {company} {street} {apartment} {town}`

fn complaint(source: Str) -> Text {
  _ = parse("Test", source) catch e { return e.message }
  "none"
}

test "the label lines give the order of the fields" {
  source = [
    "# A comment",
    `label = {town} ({postal code})`,
    "",
    `label={street} {apartment}`,
    `label = {company}, {name}`,
    "caption town = City",
  ].join("\r\n")
  template = parse("Test", source)
  expect template.order() == [:town, :postal_code, :street, :apartment, :company, :person]
  expect template.lines[0].slots[1].before == " (" and template.lines[0].after == ")"
  expect template.caption(:town) == "City" and template.caption(:street) == "Street"
  expect not template.prints(:region)
}

test "a postal code has one of the listed shapes" {
  template = parse("Test", "{smallest}\npostal codes = 99999-9999, A9A 9A9\npostal codes = D-99")
  expect template.is_postal_code(each("62704-1234", "K1A 0B1", "k1a0b1", "d-12"))
  expect not template.is_postal_code(each("", "62704", "627041234", "K1A 0BB", "E-12", "é-1"))
}

test "a mistake is reported with its line" {
  expect complaint(smallest) == "none"
  expect complaint("{smallest}\nlabel") == `line 2: expected "setting = value"`
  expect complaint("colour = red") == `line 1: there's no setting called "colour"`
  expect complaint(`label = {city}`) == `line 1: there's no field called "city"`
  expect complaint(`label = {town`) == `line 1: a { isn't closed`
  expect complaint(`label = {town} {town}`) == `line 1: {town} is on the label twice`
  expect complaint("{smallest}\n{smallest}") == `line 2: {name} is on the label twice`
  expect complaint("label = AIR MAIL") == "line 1: a label line needs a field"
  expect complaint("house number = left") == "line 1: the house number is either first or last"
}

test "a template can't leave the apartment off the label" {
  expect complaint(smallest.replace(`{apartment}`, "")) == `no label line has {apartment}`
  expect complaint(smallest.replace(`{street}`, "")) == `no label line has {street}`
}

test "any text is either read or refused" (source: Text) { _ = complaint("{smallest}\n{source}") }
