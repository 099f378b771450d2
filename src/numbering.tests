fn listed(rows: [Str]) -> List<Text> {
  number_entries(Grid.parse(rows)).map(entry => "{entry.label} {entry.answer}")
}

test "an Across and a Down that start together share a number" {
  expect listed(["#AB", "CDE", "FG#"])
    == ["1-Across AB", "1-Down ADG", "2-Down BE", "3-Across CDE", "3-Down CF", "4-Across FG"]
}

test "a single letter isn't an entry, and takes no number" {
  expect listed(["A#BC", "###D"]) == ["1-Across BC", "2-Down CD"]
  expect listed(["A"]).is_empty()
}

test "an entry doesn't run on into the next row" {
  expect listed(["##AB", "CD##"]) == ["1-Across AB", "2-Across CD"]
}

test "a rebus is one square, with all of its letters in both directions" {
  expect listed(["[CAT]CH", "E#E", "RIM"])
    == ["1-Across CATCH", "1-Down CATER", "2-Down HEM", "3-Across RIM"]
  expect number_entries(Grid.parse(["#[CAT]S"]))[0].squares().map(square => "{square}")
    == ["r1c2", "r1c3"]
}

test "a rebus alone isn't an entry" { expect listed(["[CAT]#AT"]) == ["1-Across AT"] }
