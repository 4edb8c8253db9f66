// Finds the phone number in a paste.
import ./apartments
import ./lexicon { Lexicon, key_of }
import ./paste { Paste, Span, Word }
import ./template { Template, has_shape }

// More words than any phone number has, even with a postal code and a house number beside it.
const max_figures = 24

const max_door_digits = 5

const cues = Lexicon(
  "phone, telephone, telefon, telefoon, tel, ph, mobile, mobil, mob, cell, handy, portable, t, p, m"
)

// The other cues may end a name, as in "Tom Handy" and "Acme Mobile".
pub const plain_cues = Lexicon("phone, tel")

const extension_words = Lexicon("x, ext, extension")
const date_shapes = ["9999-99-99", "99-99-9999"]
const north_american_shapes = ["999-999-9999", "9-999-999-9999"]

// The surest comes first.
type Evidence = cued | alone | shaped

// `cue` is where a caption such as "Tel." begins, or the number's start if there's none.
data Number { cue: Int, span: Span, evidence: Evidence }

pub fn is_cue(key: Str) -> Bool { cues.has(key) }

// As are "Tel.", "Phone number:", and the end of "Tel: No.".
pub fn is_caption(phrase: Str) -> Bool {
  match phrase.words().map(word => key_of(word)).filter(key => not key.is_empty()) {
    [key] => is_cue(key) or may_end_caption(key)
    [first, second] => is_cue(first) and may_end_caption(second)
    else => false
  }
}

// As does the second word of "Phone number".
fn may_end_caption(key: Str) -> Bool { key is "number" | "no" | "nr" }

// Returns whether the words before `at` are a phone's caption, or too few of its digits.
pub fn is_unfinished_at(text: Paste, run: Span, at: Int) -> Bool {
  var start = at
  while start > max(run.start, at - max_figures)
      and is_dialable(text.words[start - 1])
      and text.words[start - 1].has_digit() {
    start -= 1
  }

  if start == at { return cue_start(text, run, at) < at }
  digit_count(text, Span(start, at)) < 10 and not ends_number(text.words[at - 1].text)
}

// The surest number becomes the phone. The others become leftovers, along with their captions.
pub fn place(edit text: Paste, country: Template) {
  numbers = text.runs().flat_map(run => numbers_in(text, run, country))
  for number in numbers { text.put(Span(number.cue, number.span.end), :leftover) }

  voice = numbers.filter(number => text.key(number.span.start - 1) != "fax")
  best = voice.min_by(number => Int(number.evidence)) else return
  cue = Span(best.cue, best.span.start)
  if cue.size() > 0 and is_only_caption(text, cue) { text.put(cue, :marker) }
  text.put(best.span, :field(:phone))
}

// A cue that might be a name, or the initial in "Doe, M.", stays as a leftover.
fn is_only_caption(text: Paste, cue: Span) -> Bool {
  key = text.key(cue.start)
  follows_dash = cue.start > 0 and text.words[cue.start - 1].is_dash()
  text.starts_line(cue.start)
    or text.words[cue.end - 1].text.ends_with(":")
    or plain_cues.has(key)
    or (key.size > 1 and (text.starts_part(cue.start) or follows_dash))
}

fn numbers_in(text: Paste, run: Span, country: Template) -> List<Number> {
  var numbers = List<Number>(), start = run.start
  while start < run.end {
    if start > run.start and is_apartment(text, start, country) {
      start += 1
      continue
    }

    var end = start
    while end < min(run.end, start + max_figures) and is_dialable(text.words[end]) { end += 1 }
    if end > start and number_in(text, run, Span(start, end), country) is some(number) {
      numbers.push(number)
      start = number.span.end
    } else {
      start = max(end, start + 1)
    }
  }

  numbers
}

// As is the number in "Apt 101-1020", but not the one in "Garden Suite 020-79460958".
fn is_apartment(text: Paste, at: Int, country: Template) -> Bool {
  (_, some(door)) = text.words[at].text.cut('-') else return false
  door.size <= max_door_digits and apartments.awaits_number(text, at - 1, country)
}

fn is_dialable(word: Word) -> Bool {
  not word.is_house_number
    and word.text.chars.all(
      char => char is '0'..='9' | '+' | '(' | ')' | '-' | '.' | '/' | '–' | '‑'
    )
}

// `figures` are neighboring words of digits, which may include a postal code or a house number.
fn number_in(text: Paste, run: Span, figures: Span, country: Template) -> Number? {
  cue = cue_start(text, run, figures.start)
  is_cued = cue < figures.start
  span = without_neighbors(text, figures, is_cued, country)
  written = text.at(span).map(word => word.text).join(" ")
  digits = digit_count(text, span)
  if digits is not 7..=15 { return none }

  whole = Span(span.start, extension_end(text, run, span.end))
  if is_cued { return Number { cue, span: whole, evidence: :cued } }
  if country.is_postal_code(written) or has_any_shape(written, date_shapes) { return none }
  if whole == run { return Number { cue, span: whole, evidence: :alone } }

  is_shaped = has_any_shape(written, north_american_shapes)
    or has_shape(written, "999-9999")
    or (digits >= 9 and (written[0] is '+' | '(' | '0' or span != figures))
  if is_shaped { Number { cue: span.start, span: whole, evidence: :shaped } } else { none }
}

fn cue_start(text: Paste, run: Span, start: Int) -> Int {
  is_two_words = may_end_caption(text.key(start - 1))
  cue = start - if is_two_words { 2 } else { 1 }
  if cue < run.start or not is_cue(text.key(cue)) { return start }

  // A caption is dropped, so the M of "Apt M" mustn't be taken for one.
  is_sure = text.key(cue).size > 2 or cue == run.start or text.words[cue].text.ends_with(":")
  if is_sure { cue } else { start }
}

// Leaves out the figures on either side of the number, as in "62704 (217) 555-0134 12 Main St".
fn without_neighbors(text: Paste, figures: Span, is_cued: Bool, country: Template) -> Span {
  words = text.at(figures)
  var start = figures.start, end = figures.end
  if is_cued or (words[0].text == "1" and text.starts_part(start)) {
    // It starts where the figures do.
  } else if words.find_where(word => begins_number(word.text)) is some(offset) {
    start += offset
  } else if country.is_postal_code(words[0].text) and digit_count(text, Span(start + 1, end)) >= 9 {
    start += 1
  }

  if text.at(Span(start, end)).find_where(word => ends_number(word.text)) is some(offset) {
    end = start + offset + 1
  }

  while start < end and text.key(start).is_empty() and text.words[start].text != "+" { start += 1 }
  while start < end and text.key(end - 1).is_empty() { end -= 1 }
  Span(start, end)
}

fn begins_number(word: Str) -> Bool {
  word[0] is '+' | '(' or has_any_shape(word, north_american_shapes)
}

fn ends_number(word: Str) -> Bool {
  has_any_shape(word, ["999-9999"]) or has_any_shape(word, north_american_shapes)
}

// Takes in "x12" or "ext. 12".
fn extension_end(text: Paste, run: Span, end: Int) -> Int {
  if end == run.end { return end }
  key = text.key(end)
  letters = key.trim_chars(ascii_set("0123456789"))
  if not extension_words.has(letters) { return end }
  if letters != key { return end + 1 }
  if end + 1 < run.end and text.words[end + 1].is_number() { end + 2 } else { end }
}

fn digit_count(text: Paste, span: Span) -> Int {
  text.at(span).sum(word => word.text.bytes.count(byte => byte.is_digit()))
}

// A dash in a shape stands for any of the usual separators.
fn has_any_shape(written: Str, shapes: [Str]) -> Bool {
  dashed = written.split_in(ascii_set(" ./-")).join("-")
  shapes.any(shape => has_shape(dashed, shape))
}
