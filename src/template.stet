// A country's template. Its label lines set the order of the form and of the label, and tell the
// sorter where to look. README.md describes the format.
import ./contact { Field }
import ./lexicon { Lexicon }

// A field on the label, and the text that separates it from what comes before.
pub data Slot { before: Text, field: Field }
pub data Line { slots: List<Slot>, after: Text }

pub data Template {
  name: Text,
  // The text that it was read from.
  source: Text,
  names: Lexicon = Lexicon(),
  lines: List<Line> = [],
  capitals: List<Field> = [],
  captions: Map<Field, Text> = Map(),
  // In a shape, 9 is any digit and A is any letter.
  postal_shapes: List<Text> = [],
  phone_prefix: Text = "",
  apartment_prefix: Text = "",
  is_number_first: Bool = true,
  regions: Lexicon = Lexicon(),
  street_words: Lexicon = Lexicon(),
  street_endings: Lexicon = Lexicon(),
  directions: Lexicon = Lexicon(),
  apartment_words: Lexicon = Lexicon(),
  floor_words: Lexicon = Lexicon(),
  abbreviations: Lexicon = Lexicon(),
}

pub data InvalidTemplate { message: Text }

// No edit of a template can leave one of these off the label.
const required_fields: List<Field> = [:person, :company, :street, :apartment, :town]

pub fn parse(name: Str, source: Str) -> Template {
  claim if succeeds { result.prints(:apartment) and result.prints(:street) }

  var template = Template { name, source, names: Lexicon(name) }
  for index, written in source.trim_prefix("\u{feff}").lines() {
    line = written.trim()
    if line.is_empty() or line.starts_with("#") { continue }
    template.read_line(line) catch e {
      fail InvalidTemplate { message: "line {index + 1}: {e.message}" }
    }
  }

  for field in required_fields {
    if not template.prints(field) {
      fail InvalidTemplate { message: "no label line has \{{field.key}}" }
    }
  }

  template
}

fn Template.read_line(edit self, line: Str) {
  (before, some(after)) = line.cut('=')
    else fail InvalidTemplate { message: "expected \"setting = value\"" }
  setting = before.trim()
  value = after.trim()
  if setting.strip_prefix("caption ") is some(key) {
    @captions[field_named(key)] = value
    return
  }

  match setting {
    "label" => @add_label_line(value)
    "also called" => @names.add(value)
    "capitals" => for key in items(value) { @capitals.push(field_named(key)) }
    "postal codes" => for shape in items(value) { @postal_shapes.push(shape) }
    "phone prefix" => @phone_prefix = value
    "apartment prefix" => @apartment_prefix = value
    "house number" => @is_number_first = match value {
      "first" => true
      "last" => false
      else => fail InvalidTemplate { message: "the house number is either first or last" }
    }
    "regions" => @regions.add(value)
    "street words" => @street_words.add(value)
    "street endings" => @street_endings.add(value)
    "directions" => @directions.add(value)
    "apartment words" => @apartment_words.add(value)
    "floor words" => @floor_words.add(value)
    "abbreviations" => @abbreviations.add(value)
    else => fail InvalidTemplate { message: "there's no setting called \"{setting}\"" }
  }
}

fn items(list: Str) -> List<Str> {
  list.split(',').map(item => item.trim()).filter(item => not item.is_empty())
}

fn field_named(key: Str) -> Field {
  Field.all.first_where(field => field.key == key.trim())
    else fail InvalidTemplate { message: "there's no field called \"{key}\"" }
}

fn Template.add_label_line(edit self, pattern: Str) {
  var slots = List<Slot>(), rest = pattern
  while rest.cut('{') is (before, some(inside)) {
    (key, some(after)) = inside.cut('}') else fail InvalidTemplate { message: "a \{ isn't closed" }
    field = field_named(key)
    if @prints(field) or slots.any(slot => slot.field == field) {
      fail InvalidTemplate { message: "\{{field.key}} is on the label twice" }
    }

    slots.push(Slot { before, field })
    rest = after
  }

  if slots.is_empty() {
    fail InvalidTemplate { message: "a label line needs a field" }
  }

  @lines.push(Line { slots, after: rest })
}

// The fields on the label, in reading order.
pub fn Template.order(self) -> List<Field> {
  @lines.flat_map(line => line.slots.map(slot => slot.field))
}

pub fn Template.prints(self, field: Field) -> Bool {
  @lines.any(line => line.slots.any(slot => slot.field == field))
}

// Returns false if either isn't on the label.
pub fn Template.is_before(self, first: Field, second: Field) -> Bool {
  order = @order()
  order.find(first) is some(earlier) and order.find(second) is some(later) and earlier < later
}

pub fn Template.share_line(self, first: Field, second: Field) -> Bool {
  @lines.any(line => line.slots.count(slot => slot.field == first or slot.field == second) == 2)
}

pub fn Template.caption(self, field: Field) -> Text { @captions.get(field) else field.caption }

// As are "Street" and, where it's listed as an ending, "Hauptstraße".
pub fn Template.is_street_word(self, key: Str) -> Bool {
  @street_words.has(key) or @street_endings.ending_of(key) is not none
}

// Case and spaces don't count, so "sw1a1aa" has the shape "AA9A 9AA".
pub fn Template.is_postal_code(self, text: Str) -> Bool {
  code = text.replace(" ", "").upper_ascii()
  @postal_shapes.any(shape => has_shape(code, shape.replace(" ", "")))
}

pub fn has_shape(text: Str, shape: Str) -> Bool {
  text.size == shape.size and every i in 0..text.size {
    match shape[i] {
      '9' => text[i].is_digit()
      'A' => text[i].is_letter()
      else => text[i] == shape[i]
    }
  }
}
