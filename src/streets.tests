import ./helpers { located }

test "a street is cut out of a line that runs on" {
  street = each("12 Main St", "12 W 34th St NW", "12 Old Court Rd", "12 County Road 9", "PO Box 7")
  town = each("Springfield", "St Louis", "West Bend")
  expect located("Jane Doe {street} {town} IL 62704") == "{street}||IL|62704"
  expect located("Send 2 boxes to 12 Main St Springfield IL") == "12 Main St||IL|"
  expect located("Hans Müller Hauptstraße 5 a 10115 Berlin", "Germany") == "Hauptstraße 5 a|||10115"
}

test "a street on a line of its own stays whole" {
  street = each("1 Avenue of the Americas", "1 Park Avenue South", "High Street", "4-12 Main St")
  expect located("Acme\n{street}\nNew York, NY 10001") == "{street}||NY|10001"
  expect located("Straße des 17. Juni 5\n10115 Berlin", "Germany")
    == "Straße des 17. Juni 5|||10115"
}

test "a number by itself is the house's or the apartment's" {
  expect located("12, rue Cler\n75007 Paris", "France") == "12, rue Cler|||75007"
  expect located("12 Main St{each(" ", ", ", "\n")}4B\nSpringfield 62704") == "12 Main St|4B||62704"
}
