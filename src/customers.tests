// The texts that tests paste. A plain one has just a name, a street and a town.

pub const plain_jane = "Jane Doe\n12 Main St\nSalem, OR 97301"
pub const plain_ann = "Ann Reed\n5 Elm St\nSalem, OR 97301"
pub const plain_bob = "Bob Lane\n9 Oak Ave\nSalem, OR 97301"

pub const ann_with_remark = "{plain_ann}\nLeave at door"

// This is sorted into `helpers.jane()`, and the next is a likely duplicate of her.
pub const jane_in_full = "Jane Doe\n12 Main Street Apt 4\nSpringfield, IL 62704\n217-555-0134"
pub const jane_misspelled = "Jane Deo\n12 Main St #4\nSpringfeld IL 62704\n217-555-0199"

// Italy has no template.
pub const marco_in_italy = "Marco Rossi\nVia Roma 10\n20121 Milano\nItaly"

pub fn jane_with_street(street: Str) -> Text { "Jane Doe\n{street}\nSalem, OR 97301" }

pub fn jane_with_town_line(line: Str) -> Text { "Jane Doe\n12 Main St\n{line}" }

// The line goes between the street and the town.
pub fn jane_with_third_line(line: Str) -> Text {
  "Jane Doe\n12 Main St\n{line}\nSpringfield IL 62704"
}

pub fn sophie_with_street(street: Str) -> Text { "Sophie Tremblay\n{street}\nVancouver BC V6Z 1L2" }

// This is `jane_with_third_line` under captions.
pub fn order_form(third_line: Str) -> Text {
  "Name: Jane Doe\nAddress: 12 Main St\n{third_line}\nCity: Springfield\nState: IL\nZip: 62704"
}

pub fn order_form_with_line_1(third_line: Str) -> Text {
  order_form(third_line).replace("Address:", "Address line 1:")
}

// An address or two for each country that has a template.
pub const addresses_by_country = [
  ("United States", "Jane Doe\n12 Main St\nHolland, MI 49423"),
  ("United States", "Air Canada, 1 Elm St, Springfield 62704"),
  ("Canada", "Luc Roy\n10 King St W\nToronto ON M5H 1A1"),
  ("United Kingdom", "Ann Lee, 10 Downing Street, London SW1A 2AA"),
  ("United Kingdom", "Ann Lee\n1 High Street\nPerth\nScotland"),
  ("Australia", "Sam Hill\n4/12 George St\nSydney NSW 2000"),
  ("Germany", "Hans Müller\nHauptstraße 5\n10115 Berlin"),
  ("Germany", "Hans Müller\nUnter den Linden 5\n10117 Berlin\n+49 30 123456"),
  ("France", "Marie Dupont\n12 rue de la Paix\n75002 Paris"),
  ("Netherlands", "Jan de Vries\nKeizersgracht 12\n1015 CS Amsterdam"),
  ("Hungary", "Kis Anna\n1052 Budapest, Váci utca 12."),
]

// Pieces of addresses, to be joined at random.
pub const address_fragments = [
  "Jane", "Doe", "Acme", "Inc.", "12", "4B", "Main", "St", "Apt", "#", "2nd", "Floor", "rear", "N",
  "Springfield", "IL", "FL", "New York", "62704", "3000", "SW1A 1AA", "1012 AB", "Hauptstraße",
  "rue", "USA", "Germany", "Tel:", "Name:", "Address:", "Note:", "Country:", "(217)", "555-0134",
  "+", "-", "x", "ext.", "PO Box", "302-1450", "#3-96", "é", "a@b", ",", ",", "\n", "\n", "\n",
  "No.", "Upper", "at", "Apt.PHA", "Ct", "Ore.", "Address line 2:",
]
