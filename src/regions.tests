import ./samples { shown }

test "regions that only touch at a corner are cut off from the largest" {
  expect cut_off(samples.puzzle("A#B C#D EFG").grid).is_empty()
  expect shown(cut_off(samples.puzzle("AB### ##CDE FG###").grid)) == [
    "these squares are cut off from the rest [r1c1, r1c2]",
    "these squares are cut off from the rest [r3c1, r3c2]",
  ]
}
