// Decides what becomes of a caption's own words. This comes last, so it doesn't sway the sorting.
import unicode
import ./apartments
import ./captions
import ./lexicon { is_word_char, key_of }
import ./paste { Paste, Span, Word }
import ./phones
import ./spelling { tokens }
import ./template { Template }

// A part of the apartment that has a caption. It's added if it's a floor, or isn't the first part.
data Part { caption: Span, value: Span, is_added: Bool }

// `pasted` is the text as it was before any word was placed.
pub fn settle(edit placed: Paste, pasted: Paste, country: Template) {
  placed.words = placed.words.flat_map(word => pieces_of(word))
  parts = apartment_parts(placed, country)
  keep_possible_names(edit placed, pasted, country)
  if parts.any(part => part.is_added) {
    for part in parts { name_part(edit placed, part, country) }
  }
}

fn keep_possible_names(edit placed: Paste, pasted: Paste, country: Template) {
  // In the middle of a line, what reads as a caption may be the end of a name or a town.
  for caption in placed.phrases(:marker) {
    // "Tel: No." is one caption.
    follows_cue = not placed.starts_line(caption.start)
      and placed.words[caption.start - 1].place == :marker
      and phones.is_caption(placed.written(Span(caption.start - 1, caption.end)))
    if pasted.starts_line(placed.words[caption.start - Int(follows_cue)].position) { continue }
    placed.put(doubtful_words(placed, caption, country), :aside)
  }

  // So may the country's name before the street, as in "Ann, England".
  street = placed.find(:field(:street)) else return
  for name in placed.phrases(:country) {
    if name.start > street.start or pasted.starts_line(placed.words[name.start].position) {
      continue
    }

    if not placed.words[name.start - 1].text.ends_with(":") { placed.put(name, :aside) }
  }
}

// Splits a marker such as "Room/Suite:" into "Room" and "/Suite:".
fn pieces_of(word: Word) -> List<Word> {
  if word.place != :marker { return [word] }
  var pieces = List<Word>(), start = 0
  blank = Word { ..word, text: "", key: "", gap: "" }
  for end in 1..=word.text.size {
    is_joint = word.text.get(end) is some('/' | '-') and word.text[end - 1] != ':'
    if end < word.text.size and not is_joint { continue }
    text = word.text[start..end]
    pieces.push(Word { ..blank, text, key: key_of(text) })
    start = end
  }

  pieces[0].gap = word.gap
  pieces
}

// That's all but Tel, Phone and the word before the colon. "ZIP code:" is kept whole, since "code:"
// is no caption by itself.
fn doubtful_words(placed: Paste, caption: Span, country: Template) -> Span {
  var words = placed.without_punctuation(caption)
  if words.size() == 0 { return words }
  ending = placed.written(Span(words.end - 1, caption.end))
  if ending.ends_with(":") and (captions.is_known(ending, country) or phones.is_caption(ending)) {
    words.end -= 1
  }

  if words.size() > 0 and phones.plain_cues.has(placed.key(words.start)) { words.start += 1 }
  placed.without_punctuation(words)
}

fn apartment_parts(placed: Paste, country: Template) -> List<Part> {
  apartment = placed.find(:field(:apartment)) else return []
  var parts = List<Part>()
  for caption in placed.phrases(:marker) {
    var end = caption.end
    while placed.words.get(end)?.place == :field(:apartment) {
      end += 1
      if placed.starts_part(end) { break }
    }

    if end == caption.end or not has_part_word(placed, caption, country) { continue }
    is_floor = tokens(placed.written(caption)).any(word => captions.is_floor_word(word, country))
    is_added = is_floor or caption.start > apartment.start
    parts.push(Part { caption, value: Span(caption.end, end), is_added })
  }

  parts
}

fn has_part_word(placed: Paste, span: Span, country: Template) -> Bool {
  tokens(placed.written(span)).any(word => captions.names_part(word, country))
}

// Moves a word from the caption to the value, so that "Floor: 3" gives "Floor 3".
fn name_part(edit placed: Paste, part: Part, country: Template) {
  // The dash in "Suite: 4 - Floor: 3" belongs to neither part.
  var end = part.value.end
  while end > part.value.start and placed.key(end - 1).is_empty() { end -= 1 }
  placed.put(Span(end, part.value.end), :marker)
  if end == part.value.start or has_part_word(placed, part.value, country) { return }

  at = naming_word(placed, part.caption, country)
  (before, rest) = unicode.split_prefix_where(placed.words[at].text, char => not is_word_char(char))
  (name, after) = unicode.split_prefix_where(rest, char => is_word_char(char))
  (named, remainder) = ("{name} {placed.words[part.value.start].text}", before + after)
  placed.words[part.value.start].rewrite(named)
  placed.words[at].rewrite(remainder)
  if placed.key(at).is_empty() { placed.words[at].place = :marker }

  // What's left of an odd caption, such as "Apt or:", may be none at all.
  if not captions.is_known(placed.written(part.caption), country) {
    placed.put(placed.without_punctuation(part.caption), :aside)
  }
}

// That's the first word, unless it may end a name, as in "Tea Room / Suite:".
fn naming_word(placed: Paste, caption: Span, country: Template) -> Int {
  first = placed.without_punctuation(caption).start
  may_end_name = apartments.everyday_words.has(placed.key(first))
    and not placed.starts_part(first)
    and placed.words[first - 1].place is not :field(:street | :apartment) | :marker
  if not may_end_name { return first }
  for at in first + 1..caption.end {
    key = placed.key(at)
    if captions.names_part(key, country) and not apartments.number_words.has(key) { return at }
  }

  first
}
