// A PO box stands in for the street. Its number follows its word in any country, and ends it, so it
// isn't a house number that a street's name could follow.
import ./paste { Paste, Span }

pub fn is_word(key: Str) -> Bool { key == "box" }

// Returns whether the number at `at` is a box's.
pub fn has_number_at(text: Paste, at: Int) -> Bool { is_word(text.key(at - 1)) }

// Returns the words of the box whose number is at `at`. Without "PO", they start with the run, as
// those of "Post Office Box 7" do.
pub fn ending_at(text: Paste, run: Span, at: Int) -> Span? {
  if at == run.start or not has_number_at(text, at) { return none }
  has_initials = at - 2 >= run.start and text.key(at - 2) == "po"
  Span(if has_initials { at - 2 } else { run.start }, at + 1)
}
