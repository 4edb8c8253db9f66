// A pasted text as a list of words, each of which is given a place.
import ./contact { Contact, Field }
import ./lexicon { Lexicon, key_of }

const max_listed_words = 4  // As in "United States of America".

// A marker is text that only says what comes next, such as "Phone:" or a dash between two parts.
// Another country's name is a leftover that's never joined to its neighbors. So is an aside, which
// is looked past as a marker is.
pub type Place = open | field(Field) | country | other_country | marker | aside | leftover

// The two lines that an order form has for the street and the apartment.
pub type AddressLine = first | second

pub data Word {
  text: Text,
  key: Text,
  // What came between this word and the one before.
  gap: Text,
  // Lines are divided into parts by commas and the like. Both are numbered through the whole text.
  line: Int,
  part_number: Int,
  // How many words were pasted before it.
  position: Int,
  place: Place = :open,
  // Whether it's known to start a street, though it may look like a phone number or a postal code.
  is_house_number: Bool = false,
  // These say what caption it's under.
  address_line: AddressLine? = none,
  is_captioned_floor: Bool = false,
}

// The words from `start` up to but not including `end`.
pub data Span { start: Int, end: Int }

pub type Side = before | after

pub data Paste { words: List<Word> }

// `understood` has the phrases that needn't be kept: markers, quote marks and the country's name.
pub data Sorted { entry: Contact, understood: List<Text> = [] }

// Words of the message around an address, which are seldom in a name or a street.
const chatter = Lexicon(
  "hi, hello, dear, please, thanks, thank, regards, cheers, sincerely, send, ship, deliver, leave, "
    + "call, moved, here, this, is, my, our, your, to, at, for, address, details, customer, order, "
    + "invoice, ref, account, fax, hallo, bitte, danke, Grüße, bonjour, merci, cordialement"
)

fn is_line_break(char: Char) -> Bool { char is '\n' | '\r' | '\u{2028}' | '\u{2029}' }

fn is_divider(char: Char) -> Bool { char is ',' | ';' | '|' | '\t' | '•' | '·' }

// These are control codes, and the invisible marks that mail programs put around phone numbers.
fn is_invisible(char: Char) -> Bool {
  char is '\u{0}'..='\u{1f}' | '\u{7f}'..='\u{9f}' | '\u{200b}' | '\u{200e}' | '\u{200f}'
    | '\u{202a}'..='\u{202e}' | '\u{2066}'..='\u{2069}' | '\u{feff}'
}

pub fn is_separator(char: Char) -> Bool {
  char.is_space() or is_divider(char) or is_invisible(char)
}

// Leaves out the > marks that start an email's quoted lines.
pub fn unquoted(text: Str) -> Text {
  var kept = "", is_in_margin = true
  for char in text.chars {
    is_unseen = char.is_space() or is_invisible(char)
    is_in_margin = is_line_break(char) or (is_in_margin and (char == '>' or is_unseen))
    if char != '>' or not is_in_margin { kept.push_char(char) }
  }

  kept
}

pub fn Paste.new(text: Str) -> Paste {
  var paste = Paste { words: [] }, word = "", gap = "", line = 0, part_number = 0
  for char in "{text}\n".chars {
    is_after_caption = word.ends_with(":") and word[0].is_letter() and char != '/'
    if not word.is_empty() and (is_separator(char) or is_after_caption) {
      position = paste.words.size
      paste.words.push(Word { text: word, key: key_of(word), gap, line, part_number, position })
      (word, gap) = ("", "")
    }

    if is_line_break(char) { line += 1 }
    if is_line_break(char) or is_divider(char) { part_number += 1 }
    if not is_separator(char) {
      word.push_char(char)
    } else if is_divider(char) and char != '\t' {
      gap.push_char(char)
    } else if not gap.ends_with(" ") {
      gap.push(' ')
    }
  }

  paste
}

pub fn Word.rewrite(edit self, text: Str) { (@text, @key) = (text, key_of(text)) }

pub fn Word.has_digit(self) -> Bool { @text.bytes.any(byte => byte.is_digit()) }
pub fn Word.starts_with_digit(self) -> Bool { @text[0].is_digit() }
pub fn Word.may_number_house(self) -> Bool { @is_house_number or @starts_with_digit() }
pub fn Word.is_number(self) -> Bool { @text.bytes.all(byte => byte.is_digit()) }
pub fn Word.is_capitals(self) -> Bool { @text == @text.upper_ascii() }
pub fn Word.is_dash(self) -> Bool { @text is "-" | "–" | "—" }
pub fn Word.is_chatter(self) -> Bool { chatter.has(@key) }

pub fn Span.new(start: Int, end: Int) -> Span { Span { start, end } }
pub fn Span.size(self) -> Int { @end - @start }

pub fn Paste.at(self, span: Span) -> [Word] { @words[span.start..span.end] }

// This is empty beyond either end of the text.
pub fn Paste.key(self, index: Int) -> Str {
  if @words.get(index) is some(word) { word.key } else { "" }
}

pub fn Paste.key_of(self, span: Span) -> Text { @at(span).map(word => word.key).join("") }

pub fn Paste.written(self, span: Span) -> Text {
  @words[span.start].text + @at(span)[1..].map(word => word.gap + word.text).join("")
}

// Leaves out the words at either end that have no letter or digit.
pub fn Paste.without_punctuation(self, take span: Span) -> Span {
  while span.size() > 0 and @key(span.start).is_empty() { span.start += 1 }
  while span.size() > 0 and @key(span.end - 1).is_empty() { span.end -= 1 }
  span
}

pub fn Paste.is_open(self, index: Int) -> Bool { @words.get(index)?.place == :open }

pub fn Paste.starts_part(self, index: Int) -> Bool {
  @words.get(index - 1)?.part_number != @words.get(index)?.part_number
}

pub fn Paste.starts_line(self, index: Int) -> Bool {
  @words.get(index - 1)?.line != @words.get(index)?.line
}

pub fn Paste.break_line_before(edit self, index: Int) {
  for edit word in @words[index..] {
    word.line += 1
    word.part_number += 1
  }
}

// Leaves out those that have no words.
pub fn Paste.lines(self) -> List<Span> {
  var lines = List<Span>()
  for index in 0..@words.size {
    if @starts_line(index) { lines.push(Span(index, index)) }
    lines[lines.size - 1].end = index + 1
  }

  lines
}

// The longest stretches of words that have no place yet and are in one part.
pub fn Paste.runs(self) -> List<Span> {
  var runs = List<Span>()
  for index, word in @words {
    if word.place != :open { continue }
    if @is_open(index - 1) and not @starts_part(index) {
      runs[runs.size - 1].end = index + 1
    } else {
      runs.push(Span(index, index + 1))
    }
  }

  runs
}

// Returns the open words next to `span`, looking past an apartment or a marker.
pub fn Paste.run_beside(self, span: Span, side: Side) -> Span? {
  var at = if side == :before { span.start - 1 } else { span.end }
  while @words.get(at)?.place is some(:marker | :aside | :field(:apartment)) {
    at += if side == :before { -1 } else { 1 }
  }

  @runs().first_where(run => run.start <= at < run.end)
}

// Returns the longest listed name that's made of the open words just before `end`.
pub fn Paste.listed_before(self, end: Int, names: Lexicon) -> Span? {
  var found: Span? = none
  for start in reverse end - max_listed_words..end {
    if not @is_open(start) or @key(start).is_empty() { break }
    if names.has(@key_of(Span(start, end))) { found = Span(start, end) }
    if @starts_part(start) { break }
  }

  found
}

pub fn Paste.put(edit self, span: Span, place: Place) {
  for index in span.start..span.end { @words[index].place = place }
}

// From the first word in this place to the last.
pub fn Paste.find(self, place: Place) -> Span? {
  start = try @words.find_where(word => word.place == place)
  last = try @words.find_last_where(word => word.place == place)
  Span(start, last + 1)
}

pub fn Paste.has(self, field: Field) -> Bool { @words.any(word => word.place == :field(field)) }

// Returns the end of the street or of the town, whichever is later. The postal code stands in for a
// town that's missing.
pub fn Paste.address_end(self) -> Int? {
  town = try (@find(:field(:town)) else @find(:field(:postal_code)))
  max((try @find(:field(:street))).end, town.end)
}

// Gathers the words of each place. Those that still have none are leftovers.
pub fn Paste.gather(self, country: Str) -> Sorted {
  var sorted = Sorted { entry: Contact { country } }
  for field in Field.all { sorted.entry.set(field, @text_of(field)) }
  sorted.understood = (@phrases(:marker) + @phrases(:country)).map(span => @written(span))
  for index, word in @words {
    if word.place is not :open | :leftover | :other_country | :aside { continue }

    edit leftovers = sorted.entry.leftovers
    if @continues_leftover(index) {
      leftovers[leftovers.size - 1].add(word.gap + word.text)
    } else {
      leftovers.push(word.text)
    }
  }

  sorted
}

fn Paste.continues_leftover(self, index: Int) -> Bool {
  if @starts_line(index) { return false }
  before = @words[index - 1].place
  match @words[index].place {
    :other_country => before == :other_country and not @starts_part(index)
    :aside => before == :aside
    else => before is :open | :leftover
  }
}

pub fn Paste.phrases(self, place: Place) -> List<Span> {
  var phrases = List<Span>()
  for index, word in @words {
    if word.place != place { continue }
    if @starts_phrase(index) { phrases.push(Span(index, index)) }
    phrases[phrases.size - 1].end = index + 1
  }

  phrases
}

// A phrase is the words of one place on one line, up to a colon. No country's name has a comma.
fn Paste.starts_phrase(self, index: Int) -> Bool {
  @starts_line(index)
    or @words[index - 1].place != @words[index].place
    or @words[index - 1].text.ends_with(":")
    or (@words[index].place == :country and @starts_part(index))
}

fn Paste.text_of(self, field: Field) -> Text {
  var text = ""
  for index, word in @words {
    if word.place != :field(field) { continue }
    if not text.is_empty() {
      is_adjacent = not @starts_line(index) and @words[index - 1].place == word.place
      text.add(if is_adjacent { word.gap } else if field == :person { " " } else { ", " })
    }

    text.add(word.text)
  }

  text
}
