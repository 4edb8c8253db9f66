// Editing a country's template, and adding a country.
import system { FakeDisk }
import ./customers { order_form }
import ./driver { Clerk, clerk_with_jane_in_form, ctrl_s, escape, f2, f4, label_file, saved }
import ./helpers { jane }

with Fs, Disk, FileInfo, FileControl = FakeDisk.new()

test "an edited template changes the form and the label, now and after a restart" {
  var clerk = clerk_with_jane_in_form()
  clerk.press(f4)
  expect clerk.sees(["Template for United States", "also called", `label = {name}`])
  clerk.press(`label = Tel. {phone}` + "\r{ctrl_s}")
  expect clerk.app.form.entry == jane() and clerk.sees(["Phone", "Name", "Saved the template"])

  var later = clerk_with_jane_in_form()
  later.press(ctrl_s)
  expect label_file("0001")
    == "Tel. 217-555-0134\nJane Doe\n12 Main Street Apt 4\nSpringfield, IL 62704\n"
}

test "the apartment is in the label's file after its template has been rearranged" {
  layout = each(
    `{apartment}/{street}`,
    `{street} ({apartment})`,
    `{street}` + "\nlabel = " + `{apartment}`,
  )
  _ = Clerk()
  source = helpers.country("US").source.replace(`{street} {apartment}`, layout)
  Fs.files["book/countries/United States.txt"] = copy source.bytes
  var clerk = Clerk()
  clerk.save(order_form("Apt/Suite: 4"))
  middle =
    layout.replace("label = ", "").replace(`{street}`, "12 Main St").replace(`{apartment}`, "Apt 4")
  expect label_file("0001") == "Jane Doe\n{middle}\nSpringfield, IL 62704\n"
}

test "a template with a mistake isn't saved" {
  var clerk = clerk_with_jane_in_form()
  before = Fs.files["book/countries/United States.txt"]
  clerk.press("{f4}oops\r{ctrl_s}")
  expect clerk.sees(["oops", "Not saved: line 1"])
  clerk.press(escape)
  expect Fs.files["book/countries/United States.txt"] == before and clerk.sees(["Jane Doe"])
}

test "a country that's added is recognized in a paste" {
  var clerk = Clerk()
  clerk.press("{f2}germany\r{f2}Italy\ralso called = Italia\rstreet words = Via\r{ctrl_s}")
  expect clerk.app.form.entry.country == "Italy"
  expect clerk.app.countries.named("Deutschland")?.name == "Germany"

  var later = Clerk()
  later.paste("Gina Rossi, Via Roma 5, 20121 Milano, Italia")
  later.press(ctrl_s)
  expect label_file("0001") == "Gina Rossi\nVia Roma 5\n20121 Milano\nITALY\n"
}

test "an added country doesn't get the other names of the one that it's copied from" {
  source = helpers.country("UK").source
  _ = Clerk()
  Fs.files["book/countries/United Kingdom.txt"] = copy "{each("\u{feff}", "  ")}{source}".bytes
  var clerk = Clerk()
  clerk.press("{f2}uk\r{f2}Ireland\r{ctrl_s}")
  clerk.app.form.entry = Contact { ..jane(), country: "Ireland", leftovers: ["Scotland"] }
  clerk.press(ctrl_s)
  expect saved() == [] and clerk.sees(["Not saved: a leftover names Scotland."])
}

test "a country's name can't lead out of the folder, or hide its file" {
  var clerk = Clerk()
  count = Fs.files.size
  clerk.press("{f2}{each("x/../../y", ".x")}\r{ctrl_s}")
  expect clerk.sees(["Not saved"]) and Fs.files.size == count
}

test "adding a country doesn't replace the template that a colleague has just added" {
  var first = Clerk(), second = Clerk()
  first.press("{f2}Italy\ralso called = Italia\r{ctrl_s}")
  second.press("{f2}Italy\r{ctrl_s}")
  expect Fs.files["book/countries/Italy.txt"].starts_with("also called = Italia")
  expect second.app.countries.named("Italia")?.name == "Italy"
}

test "a template's edit is refused if a colleague has changed it, and can be made again" {
  keys = each(f4, "{f2}Italy\r")
  var first = Clerk(), second = Clerk()
  first.press(keys)
  second.press("{keys}# Second\r{ctrl_s}")
  first.press("# First\r{ctrl_s}")
  expect first.sees(["# First", "Not saved: that template has just been changed."])
  first.press(escape)
  first.press("{keys}# First\r{ctrl_s}")
  expect first.app.country().source.starts_with("# First\n# Second\n")
}

test "no line that was saved in a template is lost, in whatever order two clerks edit it" {
  keys = each(f4, "{f2}Italy\r")
  var clerks = [Clerk(), Clerk()], reported = List<Text>()
  for turn in 0..5 {
    edit clerk = clerks[each(0..2)]
    if clerk.app.screen is :template(_) {
      clerk.press("# Note {turn}.\r{ctrl_s}")
      if clerk.sees(["Saved the template"]) { reported.push("# Note {turn}.") }
      clerk.press(escape)
    } else {
      clerk.press(keys)
    }
  }

  sources = Store.open("book").read_countries().all.map(country => country.source)
  expect not reported.is_empty()
  expect reported.filter(note => not sources.any(source => source.contains(note))) == []
}
