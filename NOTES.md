# Notes

## Rules that must always hold
1. Nothing that I paste goes missing: what isn't put in a field stays on the screen as a leftover.
   A word that may be part of a name or a town never vanishes from the middle of a line.
2. Switching countries never loses or changes what I typed, and pasting never overwrites it.
3. Two different apartments are never called the same address, from the paste to the duplicate screen,
   even when the form took them for leftovers or companies.
4. No saved contact changes or goes unless I confirm a correction, a merge, a removal or an undo, and
   then only those that it names, in the way I chose, and never over a colleague's change that I haven't
   been shown. A join changes one contact and removes the other, or does neither.
5. A contact that I was told is saved or merged stays so until it's removed or I undo that save, even if
   the power fails, or a colleague saves too or undoes a save of theirs. If the disk didn't confirm a
   save, I'm told that as well.
6. A label has the fields in the order of its country's template, and never leaves off the apartment.
   That includes both numbers of "302-1450 Granville St", and an apartment or a floor under its caption.
7. A label never keeps an old address without my being told. After any change, even one that's cut
   short, it matches its contact by the next start, or I'm told which file is out of date.
8. Nothing is saved or merged while a leftover in the form names another country than the form's.
9. A contact's number never changes, and never passes to another contact, even once it's removed.
10. A contact that's removed, or goes by an undo, is never listed, counted, offered or mentioned, and
    its label is never printed again. None of its details stay in the folder, or else I'm told which
    file is out of date.
11. Undoing a save gives me back every field and leftover that the form had, and its last paste.

## Other rules

### The form
- A field that the country's template lacks is kept, shown as "not on label", and saved.
- A postal code of the wrong shape is pointed out, but not refused.
- A pasted value whose field is already filled becomes a leftover, unless the field holds just that,
  letter for letter. So does a second phone number.
- The `>` marks that start a pasted line are dropped. One quoted line that's pasted into a field goes
  at that field's end.
- Sorting again keeps the fields that were edited, and brings back leftovers that were dropped.
- Saving while the paste box has text sorts that text instead.
- A contact needs a name or a company. Without a street and a town it's saved, but gets no label.
- Leftovers are saved with the contact, and aren't printed. Only a country's name stops a save, and a
  saved contact's stops nothing until it's opened.

### Countries and templates
- The world's countries are the sovereign states, the parts of the United Kingdom, and territories
  such as Hong Kong. They're listed in src/world.txt.
- A paste switches the country only while the form has no street or postal code. When countries fit it
  equally well, the form's wins, then one that comes with the program, and then an added one.
- A name that comes before a region and a postal code, as Holland does before "MI 49423", doesn't choose
  the country, unless it has a caption or follows a postal code of its own.
- Another country's name is a leftover by itself if it follows "Country:", or comes after the town and
  isn't the end of a remark such as "Thanks, Jordan". After both the postal code and the town, it's also
  cut from the end of their line, with or without brackets, even after a remark or before a phone or an
  email address. It stays in a person's name of several words, in a town such as "West Jordan", and in
  a town whose region the template lists.
- A template isn't saved if its file has changed since it was opened. Adding a country that a
  colleague has just added opens their template.

### Captions
- "State/Province:", "ZIP/Postal code:" and "Country/Region:" mean what their first words do.
- What follows "Address line 2:" or "Address 2:" is sorted as it would be on a line of its own just
  after the street, unless it belongs to a second address.
- A caption made of the template's apartment words, such as "Apt/Suite:", gives the apartment. It
  may have "number", "or" and "etc." in it too. "Number:" or "No:" alone gives it only if nothing
  else does, and the value is too short for a phone.
- A floor word's caption, or a further apartment caption, adds to the apartment in the paste's order.
  Each part is then written with its caption's first word, unless it has an apartment or floor word
  already. In "Tea Room / Suite: 4" that's Suite. Floor, Level and Building are captions in any
  country. "Re:" is never one, and "Ph:" and "FL:" only are before something like 2 or B.
- "N/A" or "none" under the caption of an address line, an apartment or a floor is left over.
- Of a caption that doesn't start its line, only "Tel", "Phone" and the word just before the colon may
  be dropped. Its other words are left over, even the Apt of "Apt/Suite:". All of it is, if its last
  word is no caption by itself, as in "Zip code:". So is the name of the form's country, if it's in
  the middle of a line before the street.

### Streets and apartments
- Two numbers with a dash, just before a street's name, are an apartment and a house number, and
  stay in the street as written. After "Unit" or "#", the first goes in the apartment field. They're
  a phone if they follow a phone's caption, or if the street has a number of its own.
- "Apt 4 - B", "Apt 4 / 5", "Apt - 4" and "Apt 101-1020" go in the apartment field whole, and "Apt.PHA"
  and "Unit-PHA" are apartments just where "Apt PHA" is. The letter in "Jane Doe, B - 12 Main St" is an
  apartment, and the one in "Doe, B - 12 Main St" isn't.
- A floor may be spelled out, so "Second Floor" is "2nd floor". A letter or a Roman numeral by itself
  after the street or the apartment belongs to it, and so does the end of "Apt 4 East" or "Apt 4 AA".
- A number that's said to be something else, as in "Tracking number 77" or "Parking lot: 7", is no
  apartment, unless it's in a field. Nor is a lowercase word of two letters with more words after it,
  as in "Left at door", or the "one" of "No one is home".
- An apartment or floor word just after the house number starts the street's name. With no street word
  after it, as in "58 Upper Ground", that's unless another street has a house number, so "4 Rear" below
  "1200 Broadway" is an apartment.

### Lines below the address
- These come after the street and the town, or after the postal code if the town is missing. The postal
  code's own line isn't one of them.
- Such a line gives the apartment only if it has a caption, is nothing but an apartment, or starts with
  one that has a number or a lone letter. If a further street comes first, even in a remark, none does.
- One that only mentions an apartment is a remark, and is left over whole, with any dash or phone in the
  middle of it. Nor is any other remark there cut at a dash, unless that sets off a country's name.
- A further street has a house number and a street word, or else a caption or a postal code of its own.
  Below the postal code, one without a caption doesn't take the place of a numbered one above it, unless
  the label has the town first.

### Regions
- Once the street is given, a listed region just before a postal code is recognized in any capitals,
  with or without a dot. So Ct is Connecticut, unless it ends a street such as "12 Oak Ct". A listed
  region has its town just before it, as in "Old Town, Salem OR".
- Where the label has the town, the region and the postal code on one line, whatever stands between
  the town's comma and the code is the region, unless it names a country. The comma of a street, an
  apartment, a company or a remark isn't the town's. Where it may be the recipient's, or the town shares
  its part of the line with the street or the apartment, the region has to end with a dot or have at
  most two letters.

### Duplicates
- A likely duplicate agrees in two of name, address and phone, or in name where one has no street
  and the phones can't be compared. Countries aren't compared. Names that are written just the same
  always agree, even one that's only a title.
- A word of three letters may have one slip, and one of eight may have two. Names may also be
  reordered or cut short. House numbers and apartments have to match exactly. Towns that have different
  numbers in them, or start with different lone letters, are different towns.
- Addresses are said to be the same, to match or to be one building only if their streets differ in
  nothing but capitals, accents, punctuation, spacing and abbreviations, and so do their towns if both
  have one. Any other likely duplicate there is a "similar address", even if it only leaves out "St" or
  has its house number at the other end. "34 St" is short for "34th St". Two different regions that
  aren't listed make it a similar address too, where the label has them on the town's line.
- A contact in another apartment is never offered as a merge, even with the same name and phone, and
  I'm told. One with no apartment is offered against one that has one, and the screen says so.
- An apartment counts wherever it's written, as in "Acme #4" or the street, but not in the phone. Among
  the leftovers it counts just as it would on a line below the address.
- A second number or a letter in the street counts too: 4/12 isn't 5/12, and 12A isn't 12B. 302-1450 is
  apartment 302 of house 1450, unless the address gives another apartment. Up to four letters may take
  the place of the 302, as in UPH-1450.
- If one apartment word stands in both with different numbers or letters, they're different
  apartments: "Lot 4 Unit 2" is "Lot 4 Apt 2", but not "Unit 4 Lot 2". Apt and Apartment are one word.
- Leftovers with a digit are compared letter for letter, in any order. A text that's one side's company
  and the other's leftover gives no warning.
- A merge starts with the saved values, and fills their blanks. If the customer seems to have moved,
  or the towns disagree, it starts with one whole address: the form's if that has a street. It starts
  with the form's country if a leftover names that, or if the saved contact has no postal code and the
  form adds one or a town. If the saved label has no apartment, it starts with the form's, in
  whichever field that's written.

### Opened contacts
- F5 and F8 take the contact as it's saved now, however old the list is. A list is read again after a
  removal, or when its chosen contact turns out to have been removed.
- F5 asks first if the form has anything unsaved, and declining returns to the form. While editing, it's
  unsaved, for Ctrl-N and Ctrl-Q too, only if the paste box has text, or the form differs from the contact
  as it was opened. Spaces around a field, and the order of the leftovers, are no change.
- A contact isn't opened if its country has no template. One that a colleague has added since the start
  has to be added with F2 too. If the country is now only a template's other name, the form opens on
  that template. Ctrl-S lists that as a change, but Ctrl-N doesn't ask about it.
- Ctrl-S on an opened contact checks what it checks of a new one, then that no colleague has changed
  it, even if I've changed nothing, and then looks for duplicates among the other contacts. Last it
  lists the changes, or ends the edit if there are none. `y` checks for a colleague's change and for new
  duplicates again.
- After a refusal for a colleague's change, a join that would remove that contact lists their changes in
  its dialog.
- The form of a removed contact also becomes that of a new one when the list is read without it. I'm
  told whenever it does.

### Undoing
- A merge is the last save even if it changed nothing, and saving a template isn't one. A removal or a
  join that's refused leaves the undo.
- An undo is checked at F7 and again at `y`. One that's refused isn't used up, so F7 is still shown.
- An undo puts the contact back just as it was, without looking for duplicates or countries' names.

### The folder
- Contacts are numbered by their place in contacts.json. A removed one leaves `null` in its place.
- Every change replaces its contact's label, or deletes it if the contact is gone or now lacks a street
  or a town. If that fails, the change stands, and I'm told which file is out of date.
- From before a contact is added, changed or removed until its label matches, the folder has an empty
  file such as `changing-2`. For each one that's found at the start, or an earlier version's `undoing-2`,
  the label is replaced and I'm told. A removed contact's label that's still there is deleted. One that
  can't be put right is named, and tried again at each start.
- If the disk reports an error once a change or an undo is in contacts.json, the change stands, I'm
  warned, and the form isn't kept. The label is checked again at the next start. If the file can't be
  read back either, I'm told which labels may be out of date, and the form stays as it is.
- The program doesn't start if contacts.json or a template is damaged, and exits with 2 saying where.
