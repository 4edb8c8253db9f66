// Comparing words, allowing for small misspellings.
import ./lexicon { fold, is_word_char }

pub spec fn is_number(text: [u8]) -> Bool {
  text.size > 0 and every byte in text { byte.is_digit() }
}

// Splits a text into folded runs of letters and runs of digits, so "#4-B" is "4" and "b".
pub fn tokens(text: Str) -> List<Text> {
  claim if is_number(text) { result.size == 1 and result[0] == text }

  var found = List<Text>(), previous = ' '
  for char in fold(text).chars {
    invariant if is_number(text) {
      (found == [] and previous == ' ' and _rest == text)
        or (found.size == 1 and previous.is_digit() and found[0] + _rest == text)
    }

    if char is '\'' | '’' { continue }
    if is_word_char(char) {
      if not is_word_char(previous) or previous.is_digit() != char.is_digit() { found.push("") }
      found[found.size - 1].push_char(char)
    }

    previous = char
  }

  found
}

// A word of three letters or more may have one slip, and one of eight or more may have two.
pub fn are_close(first: Str, second: Str) -> Bool {
  if first == second { return true }
  letters = max(first.char_count(), second.char_count())
  is_within(first, second, if letters >= 8 { 2 } else if letters >= 3 { 1 } else { 0 })
}

// A slip is a letter that's added, dropped or changed, or two neighbors that are swapped.
pub fn is_within(first: Str, second: Str, slips: Int) -> Bool {
  chars_within(first.char_list(), second.char_list(), slips)
}

// This only recurses to spend a slip, so its time is linear in the length of the words.
fn chars_within(first: [Char], second: [Char], slips: Int) -> Bool {
  if (first.size - second.size).abs() > slips { return false }
  var same = 0
  while same < first.size and same < second.size and first[same] == second[same] { same += 1 }
  (a, b) = (first[same..], second[same..])
  if a.is_empty() or b.is_empty() { return true }
  if slips == 0 { return false }

  is_swap = a.size > 1 and b.size > 1 and a[0] == b[1] and a[1] == b[0]
  chars_within(a[1..], b[1..], slips - 1)
    or chars_within(a[1..], b, slips - 1)
    or chars_within(a, b[1..], slips - 1)
    or (is_swap and chars_within(a[2..], b[2..], slips - 1))
}
