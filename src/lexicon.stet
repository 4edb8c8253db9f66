// Lists of words that are looked up without regard to case, accents, spaces or punctuation.
import text_search
import unicode

pub fn is_word_char(char: Char) -> Bool {
  char.is_digit() or (not char.is_space() and not unicode.is_punctuation_or_symbol(char))
}

// Lowers the case and drops the accents. The full fold comes first, to turn ß into ss.
pub fn fold(text: Str) -> Text {
  if text.is_ascii() { text.lower_ascii() } else { text_search.fold(unicode.fold_full(text)) }
}

// What's left of a text for comparing, so that "N.S.W." is "nsw" and "New York" is "newyork".
pub fn key_of(text: Str) -> Text {
  var key = ""
  for char in fold(text).chars {
    if is_word_char(char) { key.push_char(char) }
  }

  key
}

// Maps each word's key to the keys of all of its spellings.
pub type Lexicon { spellings: Map<Text, List<Text>> = Map() }

pub fn Lexicon.new(list: Str = "") -> Lexicon {
  var lexicon = Lexicon {}
  lexicon.add(list)
  lexicon
}

// Adds a list such as "Street/St, Road/Rd", in which slashes separate the spellings of one word.
pub fn Lexicon.add(edit self, list: Str) {
  for group in list.split(',') {
    keys = group.split('/').map(spelling => key_of(spelling)).filter(key => not key.is_empty())
    for key in keys { @spellings.get_or_insert(key, []).append(keys) }
  }
}

pub fn Lexicon.has(self, key: Str) -> Bool { @spellings.has(key) }

// This is empty for a word that isn't listed.
pub fn Lexicon.spellings_of(self, key: Str) -> List<Text> { @spellings.get(key) else [] }

// Returns the longest listed word that `key` ends with.
pub fn Lexicon.ending_of(self, key: Str) -> Text? {
  @spellings.keys().filter(ending => key.ends_with(ending)).max_by(ending => ending.size)
}

expect Lexicon("Weg, Radweg").ending_of("elberadweg") == "radweg"
expect key_of("Hauptstraße") == "hauptstrasse" and key_of(" Île-de France.") == "iledefrance"
expect Lexicon("Street/St., Saint/St").spellings_of("st") == ["street", "st", "saint", "st"]
expect not Lexicon("a, ,b/").has("")
