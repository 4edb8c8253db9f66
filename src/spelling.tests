expect tokens("O'Brien-Müller, #4B") == ["obrien", "muller", "4", "b"]

test "longer words may have more slips" {
  expect are_close("jon", "john")
    and are_close("doe", "deo")
    and are_close("springfield", "sprngfeild")
  expect not are_close("b", "c") and not are_close("jane", "john") and not are_close("east", "west")
}

// The textbook table of distances between all of two words' prefixes.
fn distance(a: Str, b: Str) -> Int {
  var costs = List.filled(a.size + 1, List.filled(b.size + 1, 0))
  for i in 0..=a.size {
    for j in 0..=b.size {
      if i == 0 or j == 0 {
        costs[i][j] = i + j
        continue
      }

      changed = costs[i - 1][j - 1] + if a[i - 1] == b[j - 1] { 0 } else { 1 }
      costs[i][j] = min(changed, min(costs[i - 1][j], costs[i][j - 1]) + 1)
      if i > 1 and j > 1 and a[i - 1] == b[j - 2] and a[i - 2] == b[j - 1] {
        costs[i][j] = min(costs[i][j], costs[i - 2][j - 2] + 1)
      }
    }
  }

  costs[a.size][b.size]
}

test "it agrees with the table on all words of up to four letters from abc" {
  var words: List<Text> = [""]
  for _ in 0..4 {
    words = [""] + words.flat_map(word => ["a{word}", "b{word}", "c{word}"])
  }

  for a in words {
    for b in words {
      expected = distance(a, b)
      for slips in 0..=2 { expect is_within(a, b, slips) == (expected <= slips) }
    }
  }
}
