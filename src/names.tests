import ./helpers { sorted }

test "a person is told from a company" {
  address = "\n1 Elm St"
  expect sorted("Jane Doe\nBlue Bakery{address}")
    == "name=Jane Doe|company=Blue Bakery|street=1 Elm St"
  expect sorted("Blue Bakery\nDr Doe{address}") == "name=Dr Doe|company=Blue Bakery|street=1 Elm St"
  expect sorted("3M, Inc.\nDoe, Jane{address}") == "name=Doe, Jane|company=3M, Inc.|street=1 Elm St"
  expect sorted("Acme LLC{address}") == "company=Acme LLC|street=1 Elm St"
  expect sorted("John Doe, Jr.\nSales\nAcme LLC{address}")
    == "name=John Doe, Jr.|company=Acme LLC|street=1 Elm St|?Sales"
}

test "each country's template says where the town and the names are" {
  expect sorted("Ann Lee\nFlat 2, Rose Court\n7 High St\nShere\nGuildford\nSurrey\nGU5 9HF", "UK")
    == "name=Ann Lee|company=Rose Court|street=7 High St|apartment=Flat 2|district=Shere|town=Guildford|region=Surrey|postal code=GU5 9HF"
  expect sorted(
    "Bäckerei Roth\nHerrn\nHans Müller\nHauptstr. 5\n60311 Frankfurt am Main Germany",
    "Germany",
  )
    == "name=Herrn Hans Müller|company=Bäckerei Roth|street=Hauptstr. 5|town=Frankfurt am Main|postal code=60311"
  expect sorted("Marie Dupont 12 rue de la Paix 75002 Paris Cedex 02", "France")
    == "name=Marie Dupont|street=12 rue de la Paix|town=Paris Cedex 02|postal code=75002"
  expect sorted(
    each("Kis Anna\nPécs\nFő utca 3.\n7621", "Kis Anna, 7621 Pécs, Fő utca 3."),
    "Hungary",
  ) == "name=Kis Anna|street=Fő utca 3.|town=Pécs|postal code=7621"
}
