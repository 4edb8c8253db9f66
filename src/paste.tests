import system { FakeDisk }
import ./country_guess
import ./customers { address_fragments, addresses_by_country }
import ./driver { Clerk, down, label_file }
import ./helpers { built_in, country, sorted }

with Fs, Disk, FileInfo, FileControl = FakeDisk.new()

fn parts(text: Str) -> List<Text> {
  paste = Paste(text)
  paste.runs().map(run => paste.at(run).map(word => word.text).join(" "))
}

test "line breaks, commas and tabs divide a text into parts" {
  expect parts("a b\r\nc,d;  e\tf | g\rh") == ["a b", "c", "d", "e", "f", "g", "h"]
  expect parts(" \n,").is_empty()
}

test "unusual spaces and invisible marks only divide words" {
  expect parts("\u{feff}a\u{a0}b \u{202a}+1\u{202c}\x1b") == ["a b +1"]
}

test "a caption is a word of its own, but a web address or a time stays whole" {
  expect parts("Tel:555 https://a.example 10:30") == ["Tel: 555 https://a.example 10:30"]
}

test "words are gathered by their places, and the rest are leftovers" {
  var paste = Paste("Hi, pay $1,000\nBldg 2\nName: Jane   Doe, Apt 4 thanks")
  paste.put(Span(4, 6), :field(:apartment))
  paste.put(Span(6, 7), :marker)
  paste.put(Span(7, 9), :field(:person))
  paste.put(Span(9, 11), :field(:apartment))
  expect paste.gather("X") == Sorted {
    entry: Contact {
      country: "X",
      name: "Jane Doe",
      apartment: "Bldg 2, Apt 4",
      leftovers: ["Hi, pay $1,000", "thanks"],
    },
    understood: ["Name:"],
  }
}

test "quoting a text's lines changes nothing in how it's sorted" (choices: List<u8>, depth: u8) {
  marks = [">", "> ", ">> ", "> > ", " >\t", "\u{feff}>\u{a0}>", ""]
  plain = addresses_by_country[depth % addresses_by_country.size].1
    + choices.map(choice => " {address_fragments[choice % address_fragments.size]}").join("")
  var quoted = ""
  for index, line in plain.lines() { quoted.add("{marks[(index + depth) % marks.size]}{line}\n") }

  name = country_guess.guess(plain, built_in.all, country("US"))
  expect country_guess.guess(quoted, built_in.all, country("US")) == name
  expect sorted(quoted, name) == sorted(plain, name)
}

test "a > inside a line is kept" {
  expect sorted("> weight > 5") == sorted("weight > 5") and sorted("weight > 5").has('>')
}

test "an email's quote marks aren't printed" {
  mark = each(">", "> >")
  var clerk = Clerk()
  clerk.save("{mark} Jane Doe\n{mark} 12 Main St Apt 4\n{mark} Springfield, IL 62704")
  expect label_file("0001") == "Jane Doe\n12 Main St Apt 4\nSpringfield, IL 62704\n"
}

test "an email's quote marks aren't kept when one line is pasted into a field" {
  var clerk = Clerk()
  clerk.press("{down}{down}Dr ")
  clerk.paste("> > Jane Doe\n")
  expect clerk.app.form.entry.name == "Dr Jane Doe"
}
