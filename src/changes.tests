import ./helpers { jane }

test "the country, the fields and the leftovers are listed, old and new" {
  before = Contact { ..jane(), leftovers: ["Ring twice", "Thanks", "Thanks"] }
  after = Contact {
    ..before,
    country: "Canada",
    company: "Acme",
    phone: "",
    leftovers: ["Thanks", "Hi"],
  }

  expect between(before, after).map(change => change.line()) == [
    "Country: United States → Canada",
    "Company: (blank) → Acme",
    "Phone: 217-555-0134 → (blank)",
    "Leftover added: Hi",
    "Leftover dropped: Ring twice",
    "Leftover dropped: Thanks",
  ]
}

test "the order of the leftovers is no change" {
  expect between(
    Contact { ..jane(), leftovers: ["a", "b"] },
    Contact { ..jane(), leftovers: ["b", "a"] },
  ) == []
}
