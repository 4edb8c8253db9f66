import ./helpers { jane }

fn named(name: Str) -> Contact { Contact { ..jane(), name } }

fn book_of(names: [Str]) -> Book {
  var contacts = Book()
  for name in names { _ = contacts.add(named(name)) }
  contacts
}

test "a removed contact's number isn't given out again, even if it was the highest" {
  var contacts = book_of(["Al", "Bo"])
  expect contacts.remove(Seen { position: 1, saved: named("Bo") })
  var reread = json.decode_saved<Book>(json.encode(contacts))
  expect reread.add(named("Cy")) == 2
  expect reread.contacts == [named("Al"), none, named("Cy")]
}

test "a contact is only removed as it was seen" {
  var contacts = book_of(["Al", "Bo"])
  expect not contacts.remove(Seen { position: each(0, 2), saved: named("Bo") })
  expect contacts == book_of(["Al", "Bo"])
}

test "a file from before contacts could be removed is read" {
  contacts = json.decode_saved<Book>(`{"contacts": [{"country": "Canada", "name": "Al"}]}`)
  expect contacts.get(0) == Contact { country: "Canada", name: "Al" }
}

test "an undo puts back the earlier contact, or leaves a gap" {
  before: Contact? = each(some(named("Cy")), none)
  var contacts = book_of(["Al", "Bo"])
  expect contacts.undo(Seen { position: 1, saved: named("Bo") }, before, revision: 0)
  expect contacts.contacts == [named("Al"), before]
}

test "an undo doesn't bring back a contact that has been removed" {
  seen = Seen { position: 0, saved: named("Al") }
  var contacts = book_of(["Al"])
  expect contacts.remove(seen) and not contacts.undo(seen, named("Cy"), revision: 0)
  expect contacts.get(0) is none
}

test "a correction that has itself been corrected still stops an undo, once the file is read" {
  (al, bo) = (Seen { position: 0, saved: named("Al") }, Seen { position: 0, saved: named("Bo") })
  var contacts = book_of(["Al"])
  expect contacts.correct(al, bo.saved) and contacts.correct(bo, al.saved)
  var reread = json.decode_saved<Book>(json.encode(contacts))
  expect not reread.undo(al, none, revision: 0)
  expect reread.undo(al, bo.saved, revision: 2) and reread.undo(bo, al.saved, revision: 1)
  expect json.encode(reread) == json.encode(book_of(["Al"]))
}
