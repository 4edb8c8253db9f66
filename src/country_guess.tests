import system { FakeDisk }
import ./customers { addresses_by_country }
import ./driver { Clerk, ctrl_s, f2, label_file }
import ./helpers { built_in, country, sorted }
import ./sorter

with Fs, Disk, FileInfo, FileControl = FakeDisk.new()

test "the country is recognized, whichever one the form was on" {
  for (name, pasted) in addresses_by_country {
    for current in built_in.all {
      expect (pasted, guess(pasted, built_in.all, current)) == (pasted, name)
    }

    entry = sorter.sort(pasted, country(name)).entry
    expect entry.has(:person) and entry.has(:street) and entry.has(:town)
    expect entry.leftovers.is_empty()
  }
}

test "with no sign of another country, the form stays on its own" {
  current = country(each("US", "Germany", "UK"))
  expect guess(each("", "Jane Doe, 12 High St, Oxford"), built_in.all, current) == current.name
}

test "no country's name outweighs a region and a postal code that come after it" {
  (name, ending) =
    each(("United States", "SD?57059"), ("Canada", "ON?M5H 1A1"), ("Australia", "NSW?2000"))
  between = each("\n", "\t")
  for town in ["Holland", "Wales", "England", "Scotland", "France", "Germany", "Hungary"] {
    for layout in ["Al Roe?12 Main St?{town}?", "Al?{town}?555-0134?12 Main St?Salem?"] {
      pasted = (layout + ending).replace("?", between)
      for current in built_in.all {
        expect (pasted, guess(pasted, built_in.all, current)) == (pasted, name)
      }

      expect sorted(pasted, name).contains(town)
    }
  }
}

test "a country's name still decides if it ends an address, or has a caption" {
  pasted = each(
    "1 Elm St\nSalem OR 97301\nFrance",
    "Country: France\n1 Elm St\nSalem OR 97301",
    "12 rue Cler\n75007 Paris\nFrance\nSent by Acme\nSalem OR 97301",
  )
  expect guess(pasted, built_in.all, country("US")) == "France"
}

test "a town or a surname that's a country's name isn't dropped" {
  var clerk = Clerk()
  clerk.save("Jane Doe\n12 Main St\nHolland\nMI 49423")
  expect label_file("0001") == "Jane Doe\n12 Main St\nHolland, MI 49423\n"
  clerk.save("Al\tHolland\t503-555-0134\t9 Oak Rd\tSalem\tOR\t97301")
  expect label_file("0002") == "Al\nHolland\n9 Oak Rd\nSalem, OR 97301\n"
}

test "a copy of a country only gets a paste that names it, or whose form is on it" {
  added_name = each("Atlantis", "Zembla")
  for (name, pasted) in addresses_by_country {
    added = template.parse(added_name, country(name).source)
    var known = built_in
    known.put(added)
    for current in known.all {
      expected = if current.name == added_name { added_name } else { name }
      expect (pasted, guess(pasted, known.all, current)) == (pasted, expected)
    }

    // A copy that's made in the program doesn't have the original's other names.
    known.put(template.parse(added_name, added.source.replace("also called", "# also called")))
    named = "{pasted.trim_suffix("\nScotland")}\n{added_name}"
    expect (pasted, guess(named, known.all, country(name))) == (pasted, added_name)
  }
}

test "Austria doesn't take Berlin once it's been copied from Germany" {
  var clerk = Clerk()
  clerk.press("{f2}germany\r{f2}Austria\r{ctrl_s}")
  (ending, name) = each(("", "Germany"), ("\nAustria", "Austria"))
  var later = Clerk()
  later.paste("Max Weber\nHauptstraße 5\n10115 Berlin{ending}")
  expect later.app.form.entry.country == name and later.sees(["Sorted for {name}"])
}
