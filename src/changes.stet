// What differs between two versions of a contact, for the clerk to confirm.
import ./contact { Contact, Field }
import ./merge { Row, value_in }

// The last two are about a leftover.
pub type Change = value(Row, before: Text, after: Text) | added(Text) | dropped(Text)

pub fn between(before: Contact, after: Contact) -> List<Change> {
  // The country and each field are listed, old and new, just when they differ.
  claim every row: Row {
    result.has(:value(row, value_in(before, row), value_in(after, row)))
      == (value_in(before, row) != value_in(after, row))
  }

  // A leftover is listed just when there are more or fewer of it.
  claim every text: Text {
    result.has(:added(text)) == (after.leftovers.count_of(text) > before.leftovers.count_of(text))
  }

  claim every text: Text {
    result.has(:dropped(text)) == (after.leftovers.count_of(text) < before.leftovers.count_of(text))
  }

  rows = [Row.country] + Field.all.map(field => Row.field(field))
  values = rows
    .filter(row => value_in(before, row) != value_in(after, row))
    .map(row => Change.value(row, value_in(before, row), value_in(after, row)))
  added = without(after.leftovers, before.leftovers)
  dropped = without(before.leftovers, after.leftovers)
  values + added.map(text => Change.added(text)) + dropped.map(text => Change.dropped(text))
}

pub fn Change.line(self) -> Text {
  match self {
    :value(row, before, after) => "{row_caption(row)}: {shown_value(before)} → {shown_value(after)}"
    :added(leftover) => "Leftover added: {leftover}"
    :dropped(leftover) => "Leftover dropped: {leftover}"
  }
}

pub fn row_caption(row: Row) -> Str {
  match row {
    :country => "Country"
    :field(field) => field.caption
  }
}

pub fn shown_value(value: Str) -> Str {
  if value.is_blank() { "(blank)" } else { value }
}

// Leaves out one copy of a text for each time that it's `removed`. There may be thousands.
pub fn without(texts: [Text], removed: [Text]) -> List<Text> {
  claim every text: Text {
    result.count_of(text) == max(texts.count_of(text) - removed.count_of(text), 0)
  }

  var owed = Map<Text, Int>(), kept = List<Text>()
  for at, text in removed {
    invariant every other: Text { (owed.get(other) else 0) == removed[..at].count_of(other) }

    owed[text] = (owed.get(text) else 0) + 1
  }

  for at, text in texts {
    invariant every other: Text {
      (owed.get(other) else 0) == max(removed.count_of(other) - texts[..at].count_of(other), 0)
        and kept.count_of(other) == max(texts[..at].count_of(other) - removed.count_of(other), 0)
    }

    count = owed.get(text) else 0
    if count > 0 { owed[text] = count - 1 } else { kept.push(text) }
  }

  kept
}
