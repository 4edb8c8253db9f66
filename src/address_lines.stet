// Moves an order form's second address line to just after the street while it's sorted, and back.
import ./further_streets
import ./paste { Paste, Word }
import ./template { Template }

pub fn has_second(text: Paste) -> Bool { text.words.any(word => word.address_line == :second) }

// `draft` is `text` as it's sorted in the pasted order. Returns none if the line should stay where
// it is, since there's no street or it belongs to a further one.
pub fn move_second(text: Paste, draft: Paste, country: Template) -> Paste? {
  second_line = try text.words.find_where(word => word.address_line == :second)
  if draft.address_end() is some(end)
      and further_streets.find(draft, end, country) is some(further)
      and draft.words[further].position < second_line {
    return none
  }

  with_second_line_at(text, try street_line_end(draft))
}

// Gives the placed words the order and the lines that they have in `text`.
pub fn move_back(take placed: Paste, text: Paste) -> Paste {
  placed.words.sort_by_int(word => word.position)
  for edit word in placed.words {
    original = text.words[word.position]
    (word.line, word.part_number) = (original.line, original.part_number)
  }

  placed
}

// Returns the position after the street, and after an apartment that follows it on its line.
fn street_line_end(draft: Paste) -> Int? {
  var end = (try draft.find(:field(:street))).end
  while not draft.starts_line(end) and draft.words[end].place == :field(:apartment) { end += 1 }
  draft.words[end - 1].position + 1
}

// Moves the second address line to a line of its own. The doubling leaves room for its numbers.
fn with_second_line_at(text: Paste, street_end: Int) -> Paste {
  // If it has the street itself, it only moves ahead of its caption.
  before = text.words[..street_end].find_last_where(word => {
    word.address_line != :second and word.place != :marker
  })

  position = (before else -1) + 1
  var words = text.words.map(word => {
    step = Int(word.address_line == :second)
    Word { ..word, line: word.line * 2 + step, part_number: word.part_number * 2 + step }
  })

  words.sort_by_int(word => {
    if word.address_line == :second { 1 } else if word.position < position { 0 } else { 2 }
  })

  Paste { words }
}
