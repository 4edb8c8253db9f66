import system { FakeDisk }
import ./customers { jane_in_full, plain_ann, plain_jane }
import ./driver {
  Clerk, clerk_with_jane_in_form, ctrl_n, ctrl_q, ctrl_r, delete, down, escape, f2, left, right, up,
}
import ./helpers { built_in, country, jane }

with Fs, Disk, FileInfo, FileControl = FakeDisk.new()

fn Form.paste(edit self, text: Str, name: Str) {
  @draft = text
  @sort_draft(country(name))
}

test "sorting again leaves a typed field alone, even if the paste said the same" {
  var form = Form("France")
  form.entry.postal_code = "59000"
  form.paste("Marie Roy\n5 Kerkplein\n59000 Lille", "France")
  form.sort_again(country("UK"))
  expect form.entry.postal_code == "59000"
}

test "sorting again leaves an earlier paste's leftovers alone" {
  var form = Form("United States")
  form.entry.leftovers = ["Jane Doe", "2 boxes!"]
  form.paste("Jane Doe\n12 Main St\n2 boxes!", "US")
  form.sort_again(country("US"))
  expect form.entry.leftovers == ["Jane Doe", "2 boxes!", "2 boxes!"]
}

test "there's nothing to sort again before the first paste" {
  var form = Form { entry: helpers.jane() }
  form.sort_again(country("US"))
  expect form == Form { entry: helpers.jane() }
}

// These share some words, and have none that could be taken for a caption or a country.
const texts = [
  "Jane Doe\n12 Main St Apt 4\nSalem OR 97301\n555-0134",
  "Jane Doe, Acme Inc, 302-1450 Oak St, Laval QC H7N 1A1",
  "Marie Roy\n5 Kerkplein\n59000 Lille\nThanks!",
  "Thanks!\n97301",
  "Jane Doe",
]

type Step = paste(u8) | switch(u8) | sort_again | type_in(Field) | move(u8, Field)

fn words_in(text: Str) -> List<Text> { text.replace(",", " ").words().map(word => Text(word)) }

test "whatever is done to the form, every word that was pasted or typed is in it" (
  steps: List<Step>,
) {
  var form = Form("United States"), given = List<Text>()
  for index, step in steps.first_items(20) {
    match step {
      :paste(drawn) => {
        form.paste(texts[drawn % texts.size], form.entry.country)
        given.append(words_in(texts[drawn % texts.size]))
      }
      :switch(drawn) => form.switch_country(built_in.all[drawn % built_in.all.size].name)
      :sort_again => form.sort_again(country(form.entry.country))
      :type_in(field) => {
        form.entry.set(field, "{form.entry.get(field)} typed{index}")
        given.push("typed{index}")
      }
      :move(drawn, field) => if not form.entry.leftovers.is_empty() {
        form.move_leftover(drawn % form.entry.leftovers.size, field)
      }
    }

    shown = Field.all.map(field => Text(form.entry.get(field))) + form.entry.leftovers
    expect Set.of(shown.flat_map(text => words_in(text))) == Set.of(given)
  }
}

test "Enter, Tab and the arrows move through the fields, and the label follows" {
  var clerk = Clerk()
  clerk.press("{down}{down}Jane\r\t12 Main St{down}{down}Springfield{up}Apt 4")
  expect clerk.sees(["Jane", "12 Main St Apt 4", "Springfield"])
  expect clerk.app.form.entry.town == "Springfield"
}

test "the form rearranges itself by country" {
  var clerk = Clerk()
  expect clerk.sees(["Name", "Company", "Street", "City", "State", "ZIP code", "Phone"])
  clerk.press("{f2}ger\r")
  expect clerk.sees(["Germany", "Company", "Name", "Street", "Postal code", "Town", "Phone"])
  expect not clerk.screen.contains("Region")
}

test "a field that the new country doesn't use is kept in sight" {
  var clerk = clerk_with_jane_in_form()
  clerk.press("{f2}deutschland\r")
  expect clerk.sees(["Phone", "Region", "IL", "not on label"])
  clerk.press("{f2}us\r")
  expect clerk.app.form.entry == jane()
}

test "a field that the new country doesn't use stays while it's being retyped" {
  var clerk = clerk_with_jane_in_form()
  clerk.press("{f2}germany\r{down.repeat(12)}\x7f\x7fBY")
  expect clerk.app.form.entry == Contact { ..jane(), country: "Germany", region: "BY" }
}

test "going through every country loses and hides nothing" {
  var clerk = clerk_with_jane_in_form()
  clerk.press(down)
  arrow = each(left, right)
  for _ in built_in.all {
    clerk.press(arrow)
    for field in Field.all { expect clerk.screen.contains(jane().get(field)) }
  }

  expect clerk.app.form.entry == jane()
}

test "a postal code of the wrong shape is pointed out" {
  var clerk = clerk_with_jane_in_form()
  expect not clerk.screen.contains("like")
  clerk.press("{f2}canada\r")
  expect clerk.sees(["62704", "like A9A 9A9?"])
}

test "an unsaved form is only discarded after a y" {
  var clerk = clerk_with_jane_in_form()
  clerk.press("{ctrl_n}\rn{ctrl_q}\r{escape}")
  expect clerk.app.form.entry == jane() and not clerk.session.has_quit()
  clerk.press("{ctrl_n}y")
  expect clerk.app.form.is_empty()
  clerk.press(ctrl_q)
  expect clerk.session.has_quit()
}

test "a paste is sorted at once, wherever the cursor is" {
  var clerk = Clerk()
  clerk.press(down.repeat(each(0..4)))
  clerk.paste(jane_in_full)
  expect clerk.app.form.entry == jane()
    and clerk.sees(["Sorted for United States, with 0 leftovers."])
}

test "text that's typed in the paste box is sorted by Ctrl-R" {
  var clerk = Clerk()
  clerk.press(jane_in_full.replace("\n", "\r") + ctrl_r)
  expect clerk.app.form.entry == jane() and clerk.app.form.draft == ""
}

test "Ctrl-R says if there's nothing to sort, and a paste says if it has switched the country" {
  var clerk = Clerk()
  clerk.press(ctrl_r)
  expect clerk.sees(["There's nothing to sort. Paste an address first."])
  clerk.paste("Hans Roth\nHauptstr. 5\n10115 Berlin")
  expect clerk.sees(["Sorted for Germany, with 0 leftovers. Wrong country? Press F2, then Ctrl-R."])
}

test "one line that's pasted into a field stays there" {
  var clerk = Clerk()
  clerk.press(down.repeat(3))
  clerk.paste("12 Bakers, Inc.\n")
  expect clerk.app.form.entry.company == "12 Bakers, Inc."
}

test "a paste doesn't overwrite what was typed" {
  var clerk = Clerk()
  clerk.press("{down}{down}Janet")
  clerk.paste(jane_in_full)
  expect clerk.app.form.entry == Contact { ..jane(), name: "Janet", leftovers: ["Jane Doe"] }
  expect clerk.sees(["Leftovers (1)", "Jane Doe"])
}

test "a paste is sorted even if the contacts file is damaged, and the clerk is told" {
  var clerk = Clerk()
  clerk.save(plain_jane)
  Fs.files["book/contacts.json"] = copy "oops".bytes
  clerk.paste(plain_ann)
  expect clerk.app.form.entry == Contact {
    country: "United States",
    name: "Ann Reed",
    street: "5 Elm St",
    town: "Salem",
    region: "OR",
    postal_code: "97301",
  }

  expect clerk.notice().contains("Duplicates weren't checked: contacts.json is damaged")
}

test "a leftover can be moved to a field, or dropped" {
  var clerk = Clerk()
  clerk.paste("{jane_in_full}\nBlue Bakery\njane@example.com\nand Sons")
  expect clerk.sees(["Leftovers (3)", "Blue Bakery", "jane@example.com", "and Sons"])
  clerk.press("{down.repeat(10)}\r{down}\r{delete}\r{down}\r{delete}\r")
  expect clerk.app.form.entry == Contact { ..jane(), company: "Blue Bakery and Sons" }
}

test "a paste picks its country, and can be sorted again for another without losing edits" {
  var clerk = Clerk()
  clerk.paste("Marie Roy\n5 Kerkplein\n59000 Lille\nNord")
  expect clerk.app.form.entry.country == "France"
  sorted = clerk.app.form.entry

  clerk.press("{f2}uk\r{down}{down}e{ctrl_r}")
  expect clerk.app.form.entry.name == "Marie Roye" and clerk.app.form.entry.postal_code == ""
  clerk.press("{f2}france\r")
  expect clerk.sees(["Ctrl-R sorts the paste again for France."])
  clerk.press(ctrl_r)
  expect clerk.app.form.entry
    == Contact { ..sorted, name: "Marie Roye", leftovers: ["Marie Roy", "Nord"] }
}
