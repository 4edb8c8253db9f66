// Finds a street below an address, after which any apartment belongs to that other street.
//
// Most of the text there is remarks, which often have a number in them. So it takes more to be a
// street there than it does in streets.stet, which only has to pick the likeliest.
import ./lexicon { Lexicon }
import ./paste { Paste, Word }
import ./po_boxes
import ./template { Template }

const max_name_words = 4  // As in "9 Martin Luther King Jr Blvd".

// Just after a number, these are more likely in a product's name than in a street's.
const everyday_kinds = Lexicon("way, drive, square, circle, loop, row")

// Returns where the first street starts, among the words from `start` on that are in no field.
pub fn find(text: Paste, start: Int, country: Template) -> Int? {
  var last_code = 0
  for at in start..text.words.size {
    word = text.words[at]
    pair = word.text + (text.words.get(at + 1)?.text else "")
    is_code =
      word.has_digit() and (country.is_postal_code(word.text) or country.is_postal_code(pair))
    if is_code
        and word.place is :open | :leftover
        and text.words.get(at - 1)?.is_chatter() != true {
      last_code = at
    }
  }

  var at = start
  for part in text.words[start..].chunks_by(word => word.part_number) {
    value_start = (part.find_last_where(word => word.text.ends_with(":")) else -1) + 1
    has_caption = part[..value_start].any(word => word.key is "address" | "street")
    words = part[value_start..].filter(word => is_loose(word))
    is_address = has_caption or at + value_start < last_code
    if mentions_street(words, country) or (is_address and is_street_line(words, country)) {
      return at + value_start + (try part[value_start..].find_where(word => is_loose(word)))
    }

    at += part.size
  }

  none
}

fn is_loose(word: Word) -> Bool {
  word.place is :open | :leftover and word.address_line is none
}

// With nothing else to say that these words are an address, it takes a street word that goes with a
// house number. They may be anywhere in a sentence, as in "try 14 Park Ave" and "PO Box 7", but
// there are none in "2 Way Radio" or "2 boxes for Bob Lane".
fn mentions_street(words: [Word], country: Template) -> Bool {
  any at in 0..words.size {
    country.is_street_word(words[at].key)
      and if po_boxes.is_word(words[at].key) or not country.is_number_first {
        words.get(at + 1)?.may_number_house() == true
      } else {
        name = words[..at].last_items(max_name_words + 1)
        name.find_where(word => word.may_number_house()) is some(house)
          and not name[house..].any(word => word.is_chatter())
          and (house + 1 < name.size or not everyday_kinds.has(words[at].key))
      }
  }
}

// Under an address's caption, or above a further postal code, a street is expected. So a number and
// a name will do, as in "1200 Broadway", but none of the words may be a sentence's.
fn is_street_line(words: [Word], country: Template) -> Bool {
  numbered = (if country.is_number_first { words.first() } else { words.last() }) else return false
  is_name = numbered.may_number_house()
    and words.any(word => not word.has_digit() and word.text[0] is 'A'..='Z')
  words.any(word => word.may_number_house())
    and (is_name or words.any(word => country.is_street_word(word.key)))
    and not words.any(word => word.is_chatter())
}
