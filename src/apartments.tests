import ./helpers { country }

fn found(text: Str, name: Str = "US") -> Text {
  split = Paste(text)
  find(split, country(name)).map(span => split.at(span).map(word => word.text).join(" ")).join("|")
}

test "an apartment is found alone, after a street or before one" {
  phrase = each(
    "Apt 4B",
    "apt. 4-b",
    "#4",
    "# 4",
    "Apt #4",
    "Apt.4",
    "Unit C",
    "Suite No. 200",
    "Bldg 2 Apt 4",
    "2nd Floor",
    "Fl 2",
    "Apt Four",
    "Unit E",
  )
  expect found(phrase) == phrase
  expect found("12 Main St {phrase}") == phrase
  expect found("Jane Doe {phrase} 12 Main St") == phrase
}

test "it's found after a name" { expect found("Acme Inc Suite 200") == "Suite 200" }

test "what follows the number is part of it" {
  phrase = each("Apt 4 B", "Apt ABC", "Apt 4 rear", "Ground Floor Flat", "Basement")
  expect found("12 Main St {phrase}") == phrase and found(phrase) == phrase
}

test "each country has its own words" {
  expect found("Hauptstr. 5a 2. OG links", "Germany") == "2. OG links"
  expect found("Hauptstr. 5 Hinterhaus, Whg. 7", "Germany") == "Hinterhaus|Whg. 7"
  expect found("Bât. B, 3ème étage gauche", "France") == "Bât. B|3ème étage gauche"
  expect found("Váci utca 12. 2. em. 5.", "Hungary") == "2. em. 5."
  expect found("Váci utca 12. fszt. 3", "Hungary") == "fszt. 3"
}

test "streets, towns and remarks aren't apartments" {
  text =
    each("12 Front St", "12B Front St", "Flat Rock", "Miami, FL", "Order #123", "leave at flat 2")
  expect found(text) == ""
}

test "nor is a name that has a floor word in it" {
  expect found(each("First Building Society", "12 Upper North St", "12 West Front St")) == ""
}

test "nor is the name of a street that follows its house number" {
  expect found(each("12 Front North", "12 Lower East", "100 First Front St")) == ""
}
