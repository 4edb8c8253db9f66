// The texts that tests paste. A plain one has just a name, a street and a town.

pub const plain_jane = "Jane Doe\n12 Main St\nSalem, OR 97301"
pub const plain_ann = "Ann Reed\n5 Elm St\nSalem, OR 97301"
pub const plain_bob = "Bob Lane\n9 Oak Ave\nSalem, OR 97301"

pub const ann_with_remark = "{plain_ann}\nLeave at door"

// This is sorted into `helpers.jane()`, and the next is a likely duplicate of her.
pub const jane_in_full = "Jane Doe\n12 Main Street Apt 4\nSpringfield, IL 62704\n217-555-0134"
pub const jane_misspelled = "Jane Deo\n12 Main St #4\nSpringfeld IL 62704\n217-555-0199"

// Italy has no template.
pub const marco_in_italy = "Marco Rossi\nVia Roma 10\n20121 Milano\nItaly"

pub fn jane_with_street(street: Str) -> Text { "Jane Doe\n{street}\nSalem, OR 97301" }

pub fn jane_with_town_line(line: Str) -> Text { "Jane Doe\n12 Main St\n{line}" }

// The line goes between the street and the town.
pub fn jane_with_third_line(line: Str) -> Text {
  "Jane Doe\n12 Main St\n{line}\nSpringfield IL 62704"
}

pub fn sophie_with_street(street: Str) -> Text { "Sophie Tremblay\n{street}\nVancouver BC V6Z 1L2" }

// This is `jane_with_third_line` under captions.
pub fn order_form(third_line: Str) -> Text {
  "Name: Jane Doe\nAddress: 12 Main St\n{third_line}\nCity: Springfield\nState: IL\nZip: 62704"
}

pub fn order_form_with_line_1(third_line: Str) -> Text {
  order_form(third_line).replace("Address:", "Address line 1:")
}
