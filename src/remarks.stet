// Decides which lines below an address give its apartment. In the others, what reads as one belongs
// to a remark, as in "Leave with neighbor, Apt 5", or to a further street.
import ./apartments
import ./captions
import ./further_streets
import ./paste { Paste, Span }
import ./template { Template }
import ./world

// A text whose remarks are being left over. In `marked`, all that still reads as an apartment is
// placed as one.
data Reading { text: Paste, marked: Paste }

// `text` has no street or town yet, and only the apartments that have captions. `found` has its
// other phrases that read as apartments, and `draft` is the same text with the whole address
// placed. Returns `text` with the remarks and further streets' apartments left over, if it has any.
pub fn leave_over(text: Paste, found: [Span], draft: Paste, country: Template) -> Paste? {
  below = try draft.address_end()
  if not draft.words[below..].any(word => word.place is :field(:apartment) | :leftover) {
    return none
  }

  var reading = Reading { text, marked: text }
  for span in found { reading.marked.put(span, :field(:apartment)) }
  apartments.join_at_dashes(edit reading.marked, country)
  for line in text.lines() {
    if line.start >= below and not is_part_of_address(draft, line) { reading.leave_remark(line) }
  }

  if further_streets.find(reading.marked, below, country) is some(further) {
    reading.leave_apartments_from(further)
  }

  if reading.text == text { none } else { reading.text }
}

// Leaves over all of the line but an apartment that it starts with, if the rest mentions one.
fn Reading.leave_remark(edit self, line: Span) {
  rest = Span(opening_end(@marked, line), line.end)
  if any at in rest.start..rest.end { @text.words[at].place != @marked.words[at].place } {
    leave_whole(edit @text, rest)
    for at in rest.start..rest.end { @marked.words[at].place = @text.words[at].place }
  }
}

// Their captions are left over with them.
fn Reading.leave_apartments_from(edit self, start: Int) {
  for caption in @text.phrases(:marker) {
    is_apartments = @text.words.get(caption.end)?.place == :field(:apartment)
    if is_apartments and caption.start > start { @text.put(caption, :leftover) }
  }

  for at in start..@text.words.size {
    if @marked.words[at].place == :field(:apartment) { @text.words[at].place = :leftover }
  }
}

fn is_part_of_address(draft: Paste, line: Span) -> Bool {
  draft.words[line.start].place == :field(:region)
    or draft.at(line).all(word => word.place == :field(:apartment))
    or draft.at(line)
      .any(word => word.place == :field(:postal_code) or word.address_line is not none)
}

// This takes in a dash or a phone that would cut the remark in two.
fn leave_whole(edit text: Paste, remark: Span) {
  words = text.at(remark)
  first = words.find_where(word => word.place is :open | :leftover) else return
  last = words.find_last_where(word => word.place is :open | :leftover) else return
  for edit word in text.words[remark.start + first..remark.start + last + 1] {
    if word.place is :open | :marker | :field(:phone) { word.place = :leftover }
  }
}

// Keeps any other remark whole too, once the names are placed. A country's name stays by itself, so
// that it still stops a save.
pub fn join_at_dashes(edit placed: Paste) {
  var start = placed.address_end() else return
  while not placed.starts_line(start) { start += 1 }
  runs = placed.runs().filter(run => run.start >= start and not world.is_name(placed.key_of(run)))
  for at in 1..runs.size {
    dash = runs[at - 1].end
    is_between = runs[at].start == dash + 1
      and not placed.starts_line(dash)
      and not placed.starts_line(dash + 1)
    if is_between and placed.words[dash].place == :marker and placed.key(dash).is_empty() {
      placed.words[dash].place = :leftover
    }
  }
}

// Returns the apartments among a contact's leftovers. They count as lines below the address do.
pub fn apartments_among(leftovers: [Text], country: Template) -> List<Text> {
  var text = Paste(leftovers.map(leftover => without_caption(leftover, country)).join("\n"))
  found = apartments.find(text, country)
  for span in found { text.put(span, :field(:apartment)) }
  for line in text.lines() { text.put(Span(opening_end(text, line), line.end), :leftover) }
  further = further_streets.find(text, 0, country) else text.words.size
  found
    .filter(span => span.start < further and text.words[span.start].place == :field(:apartment))
    .map(span => text.written(span))
}

// As in "Address line 2: Apt 4". An apartment's own caption is part of it.
fn without_caption(leftover: Str, country: Template) -> Text {
  (caption, some(value)) = leftover.cut(':') else return leftover
  is_other =
    captions.is_known("{caption}:", country) and not captions.asks_for_apartment(caption, country)
  if is_other { value } else { leftover }
}

// Returns the end of the apartment that a line gives, or the line's start if it gives none. The
// apartment has to be all of the line, or else come first and have a number or a lone letter.
fn opening_end(marked: Paste, line: Span) -> Int {
  var end = line.start, has_mark = false
  for at in line.start..line.end {
    word = marked.words[at]
    if at < end or word.key.is_empty() { continue }
    if word.place is :open | :leftover | :other_country {
      return if has_mark { end } else { line.start }
    }

    // Other fields may come first if they have a caption, as in "Tel: 555-0134, Apt 4".
    if word.place != :field(:apartment) {
      if at == line.start and word.place != :marker { return line.start }
      continue
    }

    var phrase = Span(at, at + 1)
    while not marked.starts_part(phrase.end) and marked.words[phrase.end].place == word.place {
      phrase.end += 1
    }

    // Without a number, it may be the start of a sentence, as in "Apt 4, No PO boxes".
    runs_on = marked.is_open(phrase.end) and not marked.starts_part(phrase.end)
    if apartments.has_mark(marked.at(phrase), runs_on) {
      has_mark = true
    } else if runs_on {
      return if has_mark { end } else { line.start }
    }

    end = phrase.end
  }

  end
}
