// The saved contacts. Each is known by its position, so one that's removed leaves a gap.
import json { Json }
import ./contact { Contact }
import ./merge { Merge }

pub type Book { pub readonly contacts: List<Contact?> = [], revisions: Map<Size, Int> = Map() }
  // A number that has been given out is never free again.
  claim every method {
    @contacts.size >= (old @contacts).size and every position, contact in old @contacts {
      if contact is none { @contacts[position] is none }
    }
  }

pub Book is Json {
  is_saved = true
  omits_defaults = true
}

// A contact as it was saved when the clerk was shown it.
pub data Seen { position: Size, saved: Contact }

pub fn Book.new() -> Book { Book {} }

// Returns none if the contact has been removed, or never was there.
pub fn Book.get(self, position: Int) -> read Contact? {
  if 0 <= position < @contacts.size and @contacts[position] is some(contact) { return contact }
  none
}

pub fn Book.has(self, seen: Seen) -> Bool { @get(seen.position) == seen.saved }

// How many merges and corrections the contact has had, apart from those that were undone. This
// tells of a save that left every field as it was.
pub fn Book.revision(self, position: Size) -> Int { @revisions.get(position) else 0 }

// Returns whether the save that gave the contact this revision is the last that still stands.
pub fn Book.is_as_left(self, seen: Seen, revision: Int) -> Bool {
  @has(seen) and @revision(seen.position) == revision
}

// The positions whose contacts have been added, changed or removed.
pub fn Book.changed_since(self, earlier: Book) -> List<Size> {
  claim every position in 0..@contacts.size {
    result.has(position) == (@get(position) != earlier.get(position))
  }

  var changed = List<Size>()
  for position in 0..@contacts.size {
    if @get(position) != earlier.get(position) { changed.push(position) }
  }

  changed
}

// Returns the new contact's position.
pub fn Book.add(edit self, contact: Contact) -> Size {
  claim @contacts == old @contacts + [contact] and result == (old @contacts).size
  claim every position: Size { @revision(position) == (old self).revision(position) }

  @contacts.push(contact)
  @contacts.size - 1
}

// Returns false if the saved contact is no longer the one that the clerk was shown.
pub fn Book.correct(edit self, seen: Seen, corrected: Contact) -> Bool {
  claim result == ((old self).get(seen.position) == seen.saved)
  claim every position: Int {
    @get(position)
      == if result and position == seen.position {
        some(corrected)
      } else {
        (old self).get(position)
      }
  }

  claim every position: Size {
    @revision(position) == (old self).revision(position) + Int(result and position == seen.position)
  }

  if not @has(seen) { return false }
  @contacts[seen.position] = corrected
  @revisions[seen.position] = @revision(seen.position) + 1
  true
}

// Returns false, and changes neither, if either contact is no longer as the clerk was shown it.
pub fn Book.merge(edit self, chosen: Merge) -> Bool {
  require chosen.joined?.position != chosen.duplicate.position
  claim result
    == ((old self).get(chosen.duplicate.position) == chosen.duplicate.saved
      and if chosen.joined is some(joined) { (old self).get(joined.position) == joined.saved })
  claim @contacts.size == (old @contacts).size
  claim every position, contact in @contacts {
    contact
      == if result and position == chosen.duplicate.position {
        some(chosen.merged())
      } else if result and position == chosen.joined?.position {
        none
      } else {
        (old @contacts)[position]
      }
  }

  // It counts even if it changes no field.
  claim every position: Size {
    @revision(position)
      == (old self).revision(position) + Int(result and position == chosen.duplicate.position)
  }

  if @get(chosen.duplicate.position) != chosen.duplicate.saved { return false }
  if chosen.joined is some(joined) {
    if not @has(joined) { return false }
    @contacts[joined.position] = none
  }

  @contacts[chosen.duplicate.position] = chosen.merged()
  @revisions[chosen.duplicate.position] = @revision(chosen.duplicate.position) + 1
  true
}

// Returns false if the saved contact is no longer the one that the clerk was shown.
pub fn Book.remove(edit self, seen: Seen) -> Bool {
  claim result == ((old self).get(seen.position) == seen.saved)
  claim every position: Int {
    @get(position)
      == if result and position == seen.position { none } else { (old self).get(position) }
  }

  claim every position: Size { @revision(position) == (old self).revision(position) }

  if not @has(seen) { return false }
  @contacts[seen.position] = none
  true
}

// Puts back what was there `before` a save, which is none if it added the contact. Returns false if
// the contact is no longer as that save left it, or has been saved again since.
pub fn Book.undo(edit self, seen: Seen, before: Contact?, revision: Int) -> Bool {
  claim result
    == ((old self).get(seen.position) == seen.saved
      and (old self).revision(seen.position) == revision)
  claim every position: Int {
    @get(position)
      == if result and position == seen.position { before } else { (old self).get(position) }
  }

  // It takes back only its own save.
  claim every position: Size {
    @revision(position)
      == if result and position == seen.position {
        max(revision - 1, 0)
      } else {
        (old self).revision(position)
      }
  }

  if not @is_as_left(seen, revision) { return false }
  @contacts[seen.position] = before
  if revision > 1 {
    @revisions[seen.position] = revision - 1
  } else {
    _ = @revisions.swap_remove(seen.position)
  }

  true
}

// What the clerk calls the contact at this position.
pub fn number(position: Size) -> Int { position + 1 }
