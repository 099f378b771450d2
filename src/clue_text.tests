import ./samples { shown }

fn gives_away(clue: Str, answer: Str, rule: Giveaways = Giveaways {}) -> Bool {
  not giveaways(samples.puzzle(answer, ["A1. {clue}"]), rule).is_empty()
}

test gives_away {
  "A cat, say", "CAT"            => true
  "Cat’s kin", "CAT"             => true
  "Cat's kin", "CATS"            => true
  "___ au café", "CAFE"          => true
  "Ice-cream holder", "ICECREAM" => true
  "Part of the U.S.A.", "USA"    => true
  "Catalog", "CAT"               => false
  "Two cats", "CAT"              => false
  "Basic attire", "CAT"          => false
  "Ice or cream", "ICECREAM"     => false
  "They don't retire", "DON"     => false
  "Meower ~ CAT", "CAT"          => false
}

test "a paper's endings work in both directions, on stems of three letters or more" {
  rule = Giveaways { endings: ["s", "D", "ing"] }
  expect gives_away("Two cats", "CAT", rule)
  expect gives_away("Eat up", "EATING", rule)
  expect not gives_away("Place to be", "BED", rule)
  expect not gives_away("Get out of bed", "BE", rule)
}

test "a paper may let short answers appear" {
  expect gives_away("The end", "THE", Giveaways { min_length: 3 })
  expect not gives_away("The end", "THE", Giveaways { min_length: 4 })
}

test "another entry's answer counts once, and only if the scope is any clue" {
  puzzle = samples.puzzle("CAT ##O ##P", ["A1. Top cat, on top", "D2. Spinner"])
  own = "the clue gives away its own answer, CAT [1-Across]"
  expect shown(giveaways(puzzle, Giveaways { scope: :own_clue })) == [own]
  expect shown(giveaways(puzzle, Giveaways {}))
    == [own, "the first clue gives away the second's answer, TOP [1-Across, 2-Down]"]
}

test "a clue's length counts characters and not bytes" {
  clues = samples.puzzle("AT", ["A1. Cafe\u{301} ~ AT"]).clues
  expect long_clues(clues, 4).is_empty()
  expect shown(long_clues(clues, 3)) == ["the clue has 4 characters, and the limit is 3 [1-Across]"]
}
