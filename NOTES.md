# Notes

## Open questions
- Should a customer who has moved to another apartment be offered as a merge? The spec says that
  different apartment numbers are never the same address, so they aren't, even if the name and the
  phone agree. The clerk is told about the other contact, and both are kept.
- Is an address with no apartment the same as one with an apartment? Here it isn't called the same,
  but it's offered as a likely duplicate, and the screen says that only one has an apartment.

## Rules that must always hold
1. Nothing that I paste goes missing: what isn't put in a field stays on the screen as a leftover.
2. Switching countries never loses or changes what I typed, and pasting never overwrites it.
3. Two different apartments are never treated as the same address.
4. No saved contact changes unless I confirm a merge, and then only that one, in the way I chose.
5. A contact that I was told is saved stays saved, even if the power fails or a colleague saves too.
6. A label has the fields in the order of its country's template, and never leaves off the apartment.
