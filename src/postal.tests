import ./country_guess
import ./helpers { built_in, country, located }

test "the postal code is told from other numbers" {
  expect located("12345 Main St\nSpringfield 62704") == "12345 Main St|||62704"
  expect located("12345 Broadway\nSpringfield") == "12345 Broadway|||"
  expect located("Order 55555\nPO Box 12345\nSpringfield\n62704\n99999") == "PO Box 12345|||62704"
  expect located("Suite 1200, 1 George St, Sydney 2000", "Australia")
    == "1 George St|Suite 1200||2000"
  expect located("Postfach 12345\n10115 Berlin", "Germany") == "Postfach 12345|||10115"
  expect located("1 High St, London sw1a1aa", "UK") == "1 High St|||sw1a1aa"
}

test "a numbered street isn't a British or a Dutch postcode" {
  pasted = "Jane Doe\n{each("9 W 34th St", "9 SW 12th Ave", "8500 No. 3 Rd")}\nSalem"
  expect country_guess.guess(pasted, built_in.all, country("US")) == "United States"
}
