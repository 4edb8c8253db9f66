import ./helpers { built_in, country }

fn Form.paste(edit self, text: Str, name: Str) {
  @draft = text
  @sort_draft(country(name))
}

test "sorting again leaves a typed field alone, even if the paste said the same" {
  var form = Form("France")
  form.entry.postal_code = "59000"
  form.paste("Marie Roy\n5 Kerkplein\n59000 Lille", "France")
  form.sort_again(country("UK"))
  expect form.entry.postal_code == "59000"
}

test "sorting again leaves an earlier paste's leftovers alone" {
  var form = Form("United States")
  form.entry.leftovers = ["Jane Doe", "2 boxes!"]
  form.paste("Jane Doe\n12 Main St\n2 boxes!", "US")
  form.sort_again(country("US"))
  expect form.entry.leftovers == ["Jane Doe", "2 boxes!", "2 boxes!"]
}

test "there's nothing to sort again before the first paste" {
  var form = Form { entry: helpers.jane() }
  form.sort_again(country("US"))
  expect form == Form { entry: helpers.jane() }
}

// These share some words, and have none that could be taken for a caption or a country.
const texts = [
  "Jane Doe\n12 Main St Apt 4\nSalem OR 97301\n555-0134",
  "Jane Doe, Acme Inc, 302-1450 Oak St, Laval QC H7N 1A1",
  "Marie Roy\n5 Kerkplein\n59000 Lille\nThanks!",
  "Thanks!\n97301",
  "Jane Doe",
]

type Step = paste(u8) | switch(u8) | sort_again | type_in(Field) | move(u8, Field)

fn words_in(text: Str) -> List<Text> { text.replace(",", " ").words().map(word => Text(word)) }

test "whatever is done to the form, every word that was pasted or typed is in it" (
  steps: List<Step>,
) {
  var form = Form("United States"), given = List<Text>()
  for index, step in steps.first_items(20) {
    match step {
      :paste(drawn) => {
        form.paste(texts[drawn % texts.size], form.entry.country)
        given.append(words_in(texts[drawn % texts.size]))
      }
      :switch(drawn) => form.switch_country(built_in.all[drawn % built_in.all.size].name)
      :sort_again => form.sort_again(country(form.entry.country))
      :type_in(field) => {
        form.entry.set(field, "{form.entry.get(field)} typed{index}")
        given.push("typed{index}")
      }
      :move(drawn, field) => if not form.entry.leftovers.is_empty() {
        form.move_leftover(drawn % form.entry.leftovers.size, field)
      }
    }

    shown = Field.all.map(field => Text(form.entry.get(field))) + form.entry.leftovers
    expect Set.of(shown.flat_map(text => words_in(text))) == Set.of(given)
  }
}
