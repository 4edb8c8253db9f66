// What the tests of several modules share.
import ./contact { Contact }
import ./countries
import ./template { Template }

pub const built_in = countries.built_in()

pub fn country(name: Str) -> Template { built_in.named(name) else panic("no such country") }

pub fn jane() -> Contact {
  Contact {
    country: "United States",
    name: "Jane Doe",
    street: "12 Main Street",
    apartment: "Apt 4",
    town: "Springfield",
    region: "IL",
    postal_code: "62704",
    phone: "217-555-0134",
  }
}
