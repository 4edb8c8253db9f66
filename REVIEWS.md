# Reviews

## 2027-01-07

I drove the built program at 80x24 with `--home US`: about 250 pastes and pairs by hand, 40,000 random
pastes and keys, 200 KB pastes, undos, four clerks at once, kills, a disk error, and a contacts.json that
was cut short, moved away, replaced or linked. Nothing panicked, and each of my own undos gave back the
form and the label. ⏎ is a line break, and "Jane" is `Jane Doe⏎12 Main St⏎Salem, OR 97301`.

### Bugs, worst first

1. **A correction that's interrupted leaves the old address on the label, and nobody is told.** Save
   `Bob Lane⏎9 Oak Ave⏎Salem, OR 97301`. Open him, press F6, paste `77 New Rd⏎Portland, OR 97201`, and
   press Ctrl-S and `y`. NOTES.md says that the label is replaced, or I'm told which file is out of date.
   - Fail the sync that follows the rename of contacts.json (`strace -f -e inject=fsync:error=EIO:when=2`).
     It says "Not saved", but the contact has changed. The next Ctrl-S blames a colleague, and the one
     after says "Nothing changed". The label still has `9 Oak Ave`.
   - Or send SIGHUP, SIGTERM or SIGKILL as soon as contacts.json is replaced (4 times in 4 for each).
     The contact has `77 New Rd`, the label has `9 Oak Ave`, and the next start says nothing.

2. **A remark is taken for the apartment, which spoils the label and hides a duplicate.** NOTES.md says
   that an apartment doesn't count in a remark, so each of these should be a leftover, whole.

   | The line after Jane | The label's street line |
   |-|-|
   | `Leave with neighbor, Apt 5`, or `If out, try Apt 5` | `12 Main St Apt 5` |
   | `No PO boxes please` | `12 Main St No PO` |
   | `Left at door` | `12 Main St Left at` |
   | `Order of 1/5/2027 #4471` | `12 Main St #4471` |

   Save Jane with `Apt 4`, and paste just the same again with `No PO boxes please` below it. A merge
   should be offered. She's saved twice, with identical labels, and it says that contact 1 has "a
   different apartment". If she has no apartment, the merge starts by putting `No PO` on her label.

3. **A label is put together from two addresses.** The first address is complete, so it should be
   printed as it is, and the rest left over.
   - `Jane Doe⏎1200 Broadway⏎New York, NY 10001⏎If out, leave at 1202 Park Ave` prints
     `Jane Doe⏎1202 Park Ave⏎New York, NY 10001`, and leaves her own street over.
   - Jane, and then `⏎⏎Bob Lane⏎9 Oak Ave Apt 7⏎Portland OR 97201`, prints `12 Main St Apt 7` for her.

4. **A country on the line below `Country:` may be taken for a name, and the label goes to another
   country.** Paste
   `Country:⏎New Zealand⏎Name:⏎Ann Lee⏎Address:⏎12 Queen Street⏎City:⏎Auckland⏎Postcode:⏎1010`. By
   NOTES.md a name that follows "Country:" is a leftover, which stops the save. Ctrl-S saves a person
   called New Zealand, and prints `New Zealand⏎Ann Lee⏎12 Queen Street⏎AUCKLAND 1010⏎AUSTRALIA`.

5. **Different apartments are called the same address.** Save Jane at `12 Main St Apt.PHA`, and then at
   `12 Main St Apt.PHB`. By SPEC.md and rule 3 no merge should be offered, as none is for `Apt PHA` and
   `Apt PHB`. It says "Like name, same address", with no warning, and the merge drops PHB. `Unit-PHA` and
   `Unit-PHB` do the same.

6. **An apartment of two words below its caption is left off the label.** Paste
   `Jane Doe⏎12 Main St⏎Apt:⏎4 B⏎Salem, OR 97301`. By rule 6 the label has it, as it does for `Apt: 4 B`
   and `Apt:⏎4B`. It prints `12 Main St`. The caption is dropped, and `4 B` is left over.

7. **The end of a long leftover can't be seen in the form.** Paste a three-line address, and then a
   paragraph of 480 characters on one line. SPEC.md says that what can't be placed stays visible. At
   80x24 the list shows its first 13 rows and a scroll bar, but the arrows, End, Page Down and the wheel
   don't move it. The paste box cuts it short too, and so does F3 once it's saved.

8. **Some ordinary ways of writing one address hide a duplicate.** SPEC.md allows for abbreviations,
   so with the same name a merge should be offered. `100 First Avenue` and `100 1st Ave` are saved twice
   without a word, as are `PO Box 12` and `Post Office Box 12`. `2nd Floor` and `Floor 2` are saved
   twice, and called different apartments.

### For the owner to decide

README.md or NOTES.md names these gaps, and each could hurt a user.

- **An undo can remove a customer who was saved before.** Ann is contact 1, and I save her again as 2.
  A colleague joins 1 into 2. My F7 says only that contact 2 will go, and after `y` the book has no Ann.
  A colleague's merge of the same details into my new contact goes the same way.
- **Some different apartments are called "same address", with no warning:**
  `12 Main St Apt PHA Salem OR 97301` and the same with `PHB`, or `Upstairs` and `Downstairs` there.
  So is Jane with and without a line `Upstairs`.
- **A country that isn't recognized gets another's label.** `Mario Rossi⏎Via Roma 5⏎20121 Milano⏎Italia`
  ends in `GERMANY`. So does that address with `Milano Italy 20121`, or under captions with
  `Country: IT`, `Country: Italy (IT)` or `Shipping country: Italy`. `98000 Monaco` ends in `FRANCE`, and
  `Tbilisi⏎Georgia` is printed as home mail.
- **A label is printed while part of the address is still a leftover:** `Space 14`,
  `Apartment (if any): 4`, `Apt 4` below an address that has `Bldg 2`, or the street in
  `Address line 1: Acme Inc⏎Address line 2: 12 Main St`. With `Jesmond⏎Newcastle upon Tyne` it's the town.
- **Part of an address can leave the label with no leftover.** `302-1450 8 Mile Rd` prints `8 Mile Rd`,
  and the village in `12 High St⏎Wales⏎Sheffield⏎S26 5QQ` is dropped.

These aren't named anywhere.

- **A missing contacts.json is taken for an empty book, even in mid-session.** The next save is contact
  1 again, and overwrites label 1. After an older copy is put back, numbers are given out again too, and
  a new contact with no address is left with someone else's label. Should rule 8 hold then?
- **A name with no street is taken for the street,** so `Bob Lane⏎Salem, OR 97301⏎503-555-0101` isn't
  saved until the clerk retypes it.

## 2027-01-07, second review

The code hasn't changed, so the bugs above still stand. I drove the built program where that review
didn't: about 230 pastes and 100 pairs in the everyday styles of all eight countries, editing and adding
templates, Ctrl-R after edits, the choices that a merge starts with, crowded and resized screens, and
leftover files in the folder. Nothing panicked, and no saved contact was lost. Jane and ⏎ are as above.
Each wrong label below shows in the form's preview, but Ctrl-S prints it without objecting.

### Bugs, worst first

1. **A street whose name has an apartment or floor word is torn apart.** The first three are real
   streets. Each should be printed as written, with no apartment.

   | The paste, after a name | What the label has for the street | Left over |
   |-|-|-|
   | `8500 No. 3 Rd⏎Richmond BC V6Y 2E3` | `Rd No. 3` | `8500` |
   | `12 avenue de la Porte de Clichy⏎75017 Paris` | `Porte de⏎12 avenue de la` | `Clichy` |
   | `58 Upper Ground⏎London⏎SE1 9PX` | No label, since "Upper Ground" is the flat | `58` |
   | `12 Lower 5th St⏎Salem, OR 97301` | `St Lower 5th` | `12` |

   With the same name, `9100 No. 3 Rd` is then offered against 8500, as "the address fields match". By
   NOTES.md, house numbers have to match exactly.

2. **A state or a province that isn't written just as expected spoils the label.** Each of these
   follows `Jane Doe⏎12 Main St`, and should be printed with its town and code, for its own country.

   | The last line | What the label has for it |
   |-|-|
   | `Hartford Ct 06103`, or with `Ct.` | `06103 HARTFORD CT⏎FRANCE`, with no leftover |
   | `hartford, ct 06103` | `hartford`, though `miami, fl 33101` is right |
   | `Portland, Ore. 97201` | `Ore. 97201`, and the town is left over |
   | `Toronto, Ont. M5J 1A1` | `ONT.  M5J 1A1⏎CANADA`, and the town is left over |
   | `Hagatna, GU 96910`, or `Chicago, Ilinois 60601` | `GU 96910`, or `Ilinois 60601`, likewise |

3. **Ctrl-R works against the clerk's corrections.** Paste `Jane Doe⏎12 Main St Apt 4⏎Salem, OR 97301`.
   - Empty the apartment field, and press Ctrl-R and Ctrl-S. By NOTES.md, sorting again keeps the fields
     that were edited. `Apt 4` is back in the field, and on the label.
   - Or change it to `Apt 5`, and press Ctrl-R, which leaves `Apt 4` over, and Ctrl-S. Now paste her with
     `Apt 5`, and save. A merge should be offered. She's saved twice, with identical labels, and it says
     that contact 1 has "a different apartment".

4. **A whole line that's pasted into a template loses its line break, and swallows the next setting.**
   Press F4, paste `regions = Guam/GU⏎` where the cursor starts, and press Ctrl-S. That should add a line.
   It says "Saved", but the file starts `regions = Guam/GUalso called = United States of America, USA, US`.
   Guam isn't added, and the country's other names are gone. The next start with README.md's
   `--home US` exits with 2, saying "US has no template".

5. **In an email signature, the job title becomes the name.** Paste
   `Jane Doe⏎Sales Manager⏎Acme⏎12 Main St⏎Salem, OR 97301`. The label should be for Jane Doe, as it is
   with `Acme Inc`. It starts `Sales Manager⏎Acme`, and her name is left over. Pasting plain Jane then saves
   her twice without a word, while Bob Lane with the same title and address is offered as "Like name".

6. **A date becomes the phone.** Paste Jane, and then `⏎12/5/2026⏎503-555-0101`. The date should be left
   over, as `12/15/2026` and `1/5/2027` are. It's saved as her phone, and her number is left over. So Jane
   at a new street with that number isn't offered as a duplicate. A Jane Doe in Miami with the same date
   is, as "same phone", and that merge starts by replacing the address.

7. **After a late disk error, F8 says "Nothing was removed" of a contact that's gone for good.** Once the
   program has started, attach `strace -f -p PID -e inject=fsync:error=EIO:when=2`, and press F3, F8 and
   `y`. contacts.json has `null` for the contact, but it's still listed, and its label stays until the next
   start. By rule 10 I should be told which file is out of date. This is like the first review's bug 1.

8. **More cases of the first review's bugs 5 and 8,** for whoever fixes those. `12 Main St PHA` and
   `12 Main St PHB` are called "same address". With the same name, `PO Box 12` and `PO Box #12` are saved
   twice without a word, and so is one address with `97301-1234` and `97302`, though `97301` and `97310`
   are matched. `Apt Four` and `Apt 04` are each called a different apartment from `Apt 4`, and so is
   `Bldg 2 Apt 4` from `Apt 4 Bldg 2`.

### For the owner to decide

README.md or NOTES.md names these, and each could hurt a user.

- **A customer who moves from one apartment to another is saved twice,** even with the same name and
  phone, and in another town. The clerk is only told after the save.
- **Pasting a new address into an opened contact without F6 mixes the two.** `77 New Rd Apt 9⏎Portland,
  OR 97201` makes Jane's label `12 Main St Apt 9⏎Salem, OR 97301`, once that change is confirmed.
- **Templates are only read at the start.** After a colleague has corrected one, I go on printing labels
  in the old layout, and a reprint replaces their good label, with no warning.
- **An added country's name wins over a good home address.** Once Jordan is added, Jane with
  `⏎Thanks,⏎Jordan` is printed `12 Main St⏎OR 97301⏎JORDAN`.

These aren't named anywhere.

- **Without `--home`, an address with no postal code gets the last customer's country.** After a German
  one, `Jane Doe⏎12 Main St⏎Salem, Oregon` is printed `Salem⏎GERMANY`, with no "Wrong country?".
- **Of a billing and a shipping address, the first is printed.** If billing comes first, the label goes
  there, and the caption `Shipping address:` is dropped from the leftovers.
- **F3 finds a phone only as it was punctuated.** `503-555-0101` doesn't find `(503) 555-0101`.
- **Esc in the template editor discards the edits without asking.**
