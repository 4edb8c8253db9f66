// The saved contacts. None is ever removed, so a contact is known by its position.
import json { Json }
import ./contact { Contact }
import ./merge { Merge }

pub type Book { pub readonly contacts: List<Contact> = [] }
pub Book is Json { is_saved = true }

pub fn Book.new() -> Book { Book {} }

// Returns the new contact's position.
pub fn Book.add(edit self, contact: Contact) -> Size {
  claim @contacts == old @contacts + [contact] and result == (old @contacts).size

  @contacts.push(contact)
  @contacts.size - 1
}

// Returns false if the saved contact is no longer the one that the clerk was shown.
pub fn Book.merge(edit self, chosen: Merge) -> Bool {
  claim result == ((old @contacts).get(chosen.duplicate.position) == chosen.duplicate.saved)
  claim @contacts.size == (old @contacts).size
  claim every position, contact in @contacts {
    contact
      == if result and position == chosen.duplicate.position {
        chosen.merged()
      } else {
        (old @contacts)[position]
      }
  }

  if @contacts.get(chosen.duplicate.position) != chosen.duplicate.saved { return false }
  @contacts[chosen.duplicate.position] = chosen.merged()
  true
}

// What the clerk calls the contact at this position.
pub fn number(position: Size) -> Int { position + 1 }
