// Decides what becomes of a caption's own words. This comes last, so it moves no other word.
import ./captions
import ./lexicon { key_of }
import ./paste { Paste, Span, Word }
import ./phones
import ./template { Template }

// `pasted` is the text as it was before any word was placed.
pub fn settle(edit placed: Paste, pasted: Paste, country: Template) {
  placed.words = placed.words.flat_map(word => pieces_of(word))

  // In the middle of a line, what reads as a caption may be the end of a name or a town.
  for caption in placed.phrases(:marker) {
    if pasted.starts_line(placed.words[caption.start].position) { continue }
    placed.put(doubtful_words(placed, caption, country), :aside)
  }

  // So may the country's name before the street, as in "Ann, England".
  street = placed.find(:field(:street)) else return
  for name in placed.phrases(:country) {
    if name.start > street.start or pasted.starts_line(placed.words[name.start].position) {
      continue
    }

    if not placed.words[name.start - 1].text.ends_with(":") { placed.put(name, :aside) }
  }
}

// Splits a marker such as "Room/Suite:" into "Room" and "/Suite:".
fn pieces_of(word: Word) -> List<Word> {
  if word.place != :marker { return [word] }
  var pieces = List<Word>(), start = 0
  blank = Word { ..word, text: "", key: "", gap: "" }
  for end in 1..=word.text.size {
    if end < word.text.size and word.text[end] is not '/' | '-' { continue }
    text = word.text[start..end]
    pieces.push(Word { ..blank, text, key: key_of(text) })
    start = end
  }

  pieces[0].gap = word.gap
  pieces
}

// That's all but Tel, Phone and the word before the colon. "ZIP code:" is kept whole, since "code:"
// is no caption by itself.
fn doubtful_words(placed: Paste, caption: Span, country: Template) -> Span {
  var words = placed.without_punctuation(caption)
  if words.size() == 0 { return words }
  ending = placed.written(Span(words.end - 1, caption.end))
  if ending.ends_with(":") and (captions.is_known(ending, country) or phones.is_caption(ending)) {
    words.end -= 1
  }

  if words.size() > 0 and phones.plain_cues.has(placed.key(words.start)) { words.start += 1 }
  placed.without_punctuation(words)
}
