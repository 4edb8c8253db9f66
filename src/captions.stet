// Reads captions, such as "Name:", "Ship to:" and "Fax:".
import ./contact { Field }
import ./lexicon { Lexicon }
import ./paste { Paste, Span }
import ./phones
import ./template { Template }

const max_caption_words = 3

type Meaning = field(Field) | name_part | country | address | introduction | unknown

const meanings: List<(Lexicon, Meaning)> = [
  (Lexicon("name, full name, customer, customer name, contact, attn, nom, naam"), :field(:person)),
  (Lexicon("first name, last name, surname, Vorname, Nachname, prénom"), :name_part),
  (Lexicon("company, company name, business, organization, Firma, société"), :field(:company)),
  (Lexicon("street, street address, Straße"), :field(:street)),
  (Lexicon("apartment, apt, unit, flat, suite, Wohnung"), :field(:apartment)),
  (Lexicon("town, city, suburb, Ort, Stadt, ville"), :field(:town)),
  (Lexicon("state, province, county, region"), :field(:region)),
  (Lexicon("ZIP, ZIP code, postal code, postcode, PLZ, code postal"), :field(:postal_code)),
  (Lexicon("country, Land, pays"), :country),
  (Lexicon("address, shipping address, address 1, address 2, ship to, send to, to"), :address),
  (Lexicon("Adresse, Anschrift, adres, recipient"), :address),
]

data Caption { span: Span, meaning: Meaning }

pub fn place(edit text: Paste, country: Template) {
  var captions = List<Caption>()
  for index, word in text.words {
    if word.text.ends_with(":") { captions.push(caption_ending_at(text, index)) }
  }

  // A value ends with its line, or at the next caption.
  var filled = List<Field>()
  for position, caption in captions {
    limit = captions.get(position + 1)?.span.start else text.words.size
    var end = caption.span.end
    while end < limit and not text.starts_line(end) { end += 1 }

    // A single word below a field's caption is its value too.
    is_below = end == caption.span.end and end < limit and text.starts_line(end + 1)
    if is_below and caption.meaning is :field(_) { end += 1 }

    line = Span(caption.span.end, end)
    is_repeated = caption.meaning is :field(field) and filled.has(field)
    place_value(edit text, caption, line, is_repeated, country)
    if line.size() > 0 and text.words[line.start].place is :field(field) {
      filled.push_unique(field)
    }
  }
}

fn caption_ending_at(text: Paste, last: Int) -> Caption {
  var first = last
  while last - first + 1 < max_caption_words and not text.starts_part(first) {
    if text.words[first - 1].text.ends_with(":") { break }
    first -= 1
  }

  for start in first..=last {
    span = Span(start, last + 1)
    key = text.key_of(span)
    (_, meaning) = meanings.first_where(((names, _)) => names.has(key)) else continue

    // In "Billing address:" or "Maiden name:", the words before it change what it means.
    is_qualified = start > first and text.starts_line(first) and not text.words[first].has_digit()
    if not is_qualified { return Caption { span, meaning } }
    return Caption {
      span: Span(first, last + 1),
      meaning: if meaning == :address { :introduction } else { :unknown },
    }
  }

  // A lower-case word is the end of a longer caption, such as "Gate code:".
  is_longer = text.words[last].text[0] is 'a'..='z' and text.starts_line(first)
  Caption { span: Span(if is_longer { first } else { last }, last + 1), meaning: :unknown }
}

fn place_value(
  edit text: Paste,
  caption: Caption,
  line: Span,
  is_repeated: Bool,
  country: Template,
) {
  var end = min(line.start + 1, line.end)
  while end < line.end and not text.starts_part(end) { end += 1 }
  value = Span(line.start, end)
  whole = Span(caption.span.start, value.end)

  match caption.meaning {
    :address => text.put(caption.span, :marker)
    :introduction => text.put(caption.span, :leftover)
    :name_part => {
      text.put(caption.span, :marker)
      text.put(value, :field(:person))
    }
    :country => if country.names.has(text.key_of(value)) {
      text.put(whole, :country)
    } else {
      text.put(whole, :leftover)
    }
    :field(_) if is_repeated => text.put(whole, :leftover)
    :field(field) => {
      text.put(caption.span, :marker)

      // With a number in it, the value may run on into other fields, so it's sorted like the rest.
      has_digit = text.at(line).any(word => word.has_digit())
      if field == :person and not has_digit {
        text.put(line, :field(field))
      } else if field is not :person | :street | :town
          or not text.at(value).any(word => word.has_digit()) {
        text.put(value, :field(field))
      }
    }
    :unknown => {
      last = caption.span.end - 1
      if phones.is_cue(text.key(last)) or phones.is_cue(text.key(last - 1)) { return }

      // If several parts follow, they may be the address.
      text.put(if value == line { whole } else { caption.span }, :leftover)
    }
  }
}
