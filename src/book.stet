// The saved contacts. None is ever removed, so a contact is known by its position.
import json { Json }
import ./contact { Contact }

pub type Book { pub readonly contacts: List<Contact> = [] }
pub Book is Json { is_saved = true }

pub fn Book.new() -> Book { Book {} }

// Returns the new contact's position.
pub fn Book.add(edit self, contact: Contact) -> Size {
  claim @contacts == old @contacts + [contact] and result == (old @contacts).size

  @contacts.push(contact)
  @contacts.size - 1
}

// What the clerk calls the contact at this position.
pub fn number(position: Size) -> Int { position + 1 }
