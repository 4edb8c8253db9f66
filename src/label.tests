import ./helpers { built_in, country, jane }

fn label(contact: Contact, name: Str) -> Text { lines(contact, country(name), false).join("|") }

test "each country has its own order" {
  full = Contact { ..jane(), company: "Acme", district: "Eastside" }
  expect label(full, "US") == "Jane Doe|Acme|12 Main Street Apt 4|Springfield, IL 62704"
  expect label(full, "Canada") == "Jane Doe|Acme|12 Main Street Apt 4|SPRINGFIELD IL  62704"
  expect label(full, "UK") == "Jane Doe|Acme|Apt 4|12 Main Street|Eastside|SPRINGFIELD|IL|62704"
  expect label(full, "Australia") == "Jane Doe|Acme|Apt 4, 12 Main Street|SPRINGFIELD IL 62704"
  expect label(full, "Germany")
    == "Acme|Jane Doe|Eastside|12 Main Street // Apt 4|62704 Springfield"
  expect label(full, "France") == "Acme|Jane Doe|Apt 4|12 Main Street|Eastside|62704 SPRINGFIELD"
  expect label(full, "Netherlands") == "Acme|Jane Doe|12 Main Street Apt 4|62704  SPRINGFIELD"
  expect label(full, "Hungary") == "Jane Doe|Acme|Springfield|12 Main Street Apt 4|62704"
}

test "an empty field leaves no blank line or stray punctuation" {
  bare = Contact { ..jane(), apartment: " ", region: "" }
  expect label(bare, "US") == "Jane Doe|12 Main Street|Springfield 62704"
  expect label(bare, "Australia") == "Jane Doe|12 Main Street|SPRINGFIELD 62704"
  expect label(bare, "Germany") == "Jane Doe|12 Main Street|62704 Springfield"
}

test "text at either end of a line goes with the field beside it" {
  source = [`label = To {name}, {company}!`, `label = {street}{apartment}{town}`].join("\n")
  custom = template.parse("Test", source)
  expect lines(Contact { country: "", name: "Al" }, custom, false) == ["To Al"]
  expect lines(Contact { country: "", company: "Acme" }, custom, false) == ["Acme!"]
}

test "mail that's going abroad ends with its country" {
  expect lines(jane(), country("US"), true).last() == "UNITED STATES"
}

test "a field can't add lines or printer commands" {
  text = label(Contact { ..jane(), name: "A\nB\x1bC" }, "US")
  expect not text.has('\n') and not text.has('\x1b')
}

test "the apartment is on every country's label" (number: u16) {
  contact = Contact { ..jane(), apartment: "Flat {number}" }
  for listed in built_in.all { expect label(contact, listed.name).contains("Flat {number}") }
}

test "a bare apartment number is given its country's word" {
  bare = Contact { ..jane(), apartment: "4B" }
  expect label(bare, "US").contains("|12 Main Street Apt 4B|")
  expect label(bare, "UK").contains("|Flat 4B|12 Main Street|")
  expect label(bare, "Hungary").contains("|12 Main Street 4B|")
  expect label(Contact { ..jane(), apartment: "2nd floor" }, "UK").contains("|2nd floor|")
}

test "a label needs a street and a town" {
  expect missing_field(jane()) is none
  expect missing_field(Contact { ..jane(), street: "" }) == :street
  expect missing_field(Contact { ..jane(), town: " " }) == :town
}

// The fields go on the label in the order of their ranks, each after one of `joints`.
data Placing { rank: u8, joint: u8, is_capitals: Bool, is_blank: Bool, is_left_out: Bool }

const joints = ["\nlabel = ", "\nlabel = To ", ".\nlabel = ", " ", ", ", " // ", " (", ""]

// The value of each field is its own, and isn't part of another.
fn marked(field: Field) -> Text {
  match field {
    :street => "302-1450 Oak St"
    :apartment => "7b"
    else => "é{field.name}!"
  }
}

test "any edited template prints each of its fields once, in its order" (
  placings: [Placing; 9],
  has_prefix: Bool,
) {
  required: List<Field> = [:person, :company, :street, :apartment, :town]
  order = Field.all
    .filter(field => required.has(field) or not placings[Int(field)].is_left_out)
    .sorted_by(field => placings[Int(field)].rank)

  var source = if has_prefix { "apartment prefix = Flat\n" } else { "" }
  var contact = Contact { country: "Test" }, expected = List<Text>()
  for field in Field.all {
    if placings[Int(field)].is_capitals { source.add("capitals = {field.key}\n") }
    if not placings[Int(field)].is_blank { contact.set(field, " {marked(field)} ") }
  }

  for index, field in order {
    placing = placings[Int(field)]
    source.add(joints[if index == 0 { 0 } else { placing.joint % joints.size }] + "\{{field.key}}")
    value = if field == :apartment and has_prefix { "Flat 7b" } else { marked(field) }
    if placing.is_blank { continue }
    expected.push(if placing.is_capitals { value.upper_ascii().replace("é", "É") } else { value })
  }

  printed = lines(contact, template.parse("Test", source), false)
  expect not printed.any(line => line.is_blank())

  // Only the template's own text comes between them.
  var rest = printed.join("\n")
  for value in expected {
    (between, after) = rest.cut_text(value)
    expect (value, between.trim_chars(ascii_set("To.,/( \n")), after is not none)
      == (value, "", true)
    rest = after else ""
  }

  expect rest is "" | "."
}

test "brackets go with the field that's in them" {
  quebec = template.parse("Canada", country("Canada").source.replace(`{region} `, `({region})`))
  luc = Contact { country: "Canada", town: "Laval", region: "QC", postal_code: "H7N 1A1" }
  expect lines(Contact { ..luc, region: "" }, quebec, false) == ["LAVAL H7N 1A1"]
  expect lines(Contact { ..luc, postal_code: "" }, quebec, false) == ["LAVAL (QC)"]
}

test "on any line, just the filled fields have their brackets" (
  is_bracketed: [Bool; 5],
  is_filled: [Bool; 5],
) {
  (opening, closing) = each(("(", ")"), ("[", "]"), ("(c/o ", ")"))
  between = each(" ", ", ")
  fields: List<Field> = [:person, :company, :street, :apartment, :town]
  var contact = Contact { country: "Test" }, slots = List<Text>(), expected = List<Text>()
  for at, field in fields {
    (left, right) = if is_bracketed[at] { (opening, closing) } else { ("", "") }
    slots.push("{left}\{{field.key}}{right}")
    if not is_filled[at] { continue }
    contact.set(field, field.caption)
    expected.push("{left}{field.caption}{right}")
  }

  custom = template.parse("Test", "label = {slots.join(between)}")
  expect lines(contact, custom, false).join("\n") == expected.join(between)
}
