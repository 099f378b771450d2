import ./samples { shown }

fn gives_away(clue: Str, answer: Str, rule: Giveaways = Giveaways {}) -> Bool {
  not giveaways(samples.puzzle(answer, ["A1. {clue}"]), rule).is_empty()
}

test gives_away {
  "A cat, say", "CAT"            => true
  "Cat’s kin", "CAT"             => true
  "Cat's kin", "CATS"            => true
  "___ au café", "CAFE"          => true
  "Ice-cream holder", "ICECREAM" => true
  "Part of the U.S.A.", "USA"    => true
  "Go at", "GOAT"                => true
  "Catalog", "CAT"               => false
  "Two cats", "CAT"              => false
  "Basic attire", "CAT"          => false
  "Ice or cream", "ICECREAM"     => false
  "They don't retire", "DON"     => false
  "Meower ~ CAT", "CAT"          => false
}

test "a paper's endings work in both directions, on stems of three letters or more" {
  rule = Giveaways { endings: ["s", "D", "ing"] }
  expect gives_away("Two cats", "CAT", rule)
  expect gives_away("Eat up", "EATING", rule)
  expect not gives_away("Place to be", "BED", rule)
  expect not gives_away("Get out of bed", "BE", rule)
}

// Takes answers with spaces between them, and keeps those that the clue gives away.
fn given_away(clue: Str, answers: Str, rule: Giveaways = Giveaways {}) -> Text {
  answers.words().filter(answer => gives_away(clue, answer, rule)).join(" ")
}

test "a giveaway never begins at a tail" {
  expect given_away("Reader's aid", "SAID AID") == "AID"
  expect given_away("Miner’s tool", "STOOL TOOL") == "TOOL"
  expect given_away("THEY'RE SOLD BY THE DOZEN", "RE RESOLD SOLD") == "SOLD"
  expect given_away("{each("Murphy", "___", "1960")}'s law", "SLAW LAW") == "LAW"
  expect given_away("R.E.M.'s pin", "SPIN PIN") == "PIN"
  expect given_away("I'd one, once", "DONE ONE") == "ONE"
  expect given_away("I'm in E", "MINE IN") == "IN"
}

test "an ending doesn't let a giveaway begin at a tail" {
  rule = Giveaways { endings: ["s"] }
  expect given_away("One of a carpenter's tools", "STOOL TOOL", rule) == "TOOL"
  expect given_away("Chef's pot stand", "SPOTS POTS", rule) == "POTS"
}

test "a giveaway may stop before a tail, end with it, go through it or follow it" {
  expect given_away("Cat's paw", "CAT CATS CATSPAW PAW SPAW CATPAW") == "CAT CATS CATSPAW PAW"
  expect gives_away("Reader's aid, it's said", "SAID")
}

test "other apostrophes start no tail" {
  expect given_away("Jeanne d'Arc and O'Shea", "ARC SHEA") == "ARC SHEA"
  expect given_away("Don't say 's wonderful", "DON SWONDERFUL") == "SWONDERFUL"
  expect gives_away("'S wonderful", "SWONDERFUL")
}

test "a paper may let short answers appear" {
  expect gives_away("The end", "THE", Giveaways { min_length: 3 })
  expect not gives_away("The end", "THE", Giveaways { min_length: 4 })
}

test "another entry's answer counts once, and only if the scope is any clue" {
  puzzle = samples.puzzle("CAT ##O ##P", ["A1. Top cat, on top", "D2. Spinner"])
  own = "the clue gives away its own answer, CAT [1-Across]"
  expect shown(giveaways(puzzle, Giveaways { scope: :own_clue })) == [own]
  expect shown(giveaways(puzzle, Giveaways {}))
    == [own, "the first clue gives away the second's answer, TOP [1-Across, 2-Down]"]
}

test "a clue's length counts characters and not bytes" {
  clues = samples.puzzle("AT", ["A1. Cafe\u{301} ~ AT"]).clues
  expect long_clues(clues, 4).is_empty()
  expect shown(long_clues(clues, 3)) == ["the clue has 4 characters, and the limit is 3 [1-Across]"]
}
