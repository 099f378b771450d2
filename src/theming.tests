import ./samples { shown }

// The entries are 1-Across AT and 2-Down TO.
fn found(theme: Str, least: Size, most: Size) -> List<Text> {
  shown(wrong_size(samples.puzzle("AT #O", theme: theme), ThemeSize { min: least, max: most }))
}

test "a theme may be exactly at either limit" {
  expect found("A1", 1, 2).is_empty() and found("A1, D2", 1, 2).is_empty()
  expect found("", 0, 0).is_empty()
}

test "a theme of the wrong size points to its entries, in the order of their numbers" {
  expect found("D2", 3, 5) == ["the theme has 1 entry, and the minimum is 3 [2-Down]"]
  expect found("D2, A1", 0, 0) == ["the theme has 2 entries, and the limit is 0 [1-Across, 2-Down]"]
  expect found("", 1, 5) == ["the theme has 0 entries, and the minimum is 1"]
}

test "a label doesn't count twice, or if the grid lacks it" {
  expect found("A1, a1, A01, D1", 1, 1).is_empty()
}
