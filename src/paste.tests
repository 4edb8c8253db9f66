fn parts(text: Str) -> List<Text> {
  paste = Paste(text)
  paste.runs().map(run => paste.at(run).map(word => word.text).join(" "))
}

test "line breaks, commas and tabs divide a text into parts" {
  expect parts("a b\r\nc,d;  e\tf | g\rh") == ["a b", "c", "d", "e", "f", "g", "h"]
  expect parts(" \n,").is_empty()
}

test "unusual spaces and invisible marks only divide words" {
  expect parts("\u{feff}a\u{a0}b \u{202a}+1\u{202c}\x1b") == ["a b +1"]
}

test "a caption is a word of its own, but a web address or a time stays whole" {
  expect parts("Tel:555 https://a.example 10:30") == ["Tel: 555 https://a.example 10:30"]
}

test "words are gathered by their places, and the rest are leftovers" {
  var paste = Paste("Hi, pay $1,000\nBldg 2\nName: Jane   Doe, Apt 4 thanks")
  paste.put(Span(4, 6), :field(:apartment))
  paste.put(Span(6, 7), :marker)
  paste.put(Span(7, 9), :field(:person))
  paste.put(Span(9, 11), :field(:apartment))
  expect paste.gather("X") == Sorted {
    entry: Contact {
      country: "X",
      name: "Jane Doe",
      apartment: "Bldg 2, Apt 4",
      leftovers: ["Hi, pay $1,000", "thanks"],
    },
    understood: ["Name:"],
  }
}
