import ./samples

// The entries are 1-Across AT and 2-Down TO.
fn faults_of(clues: [Str]) -> List<Text> { samples.shown(find(samples.puzzle("AT #O", clues))) }

test "one clue for each entry passes, in any order and with or without its answer" {
  expect faults_of(["D2. Toward ~ to", "A1. Located in"]).is_empty()
}

test "an entry needs exactly one clue" {
  expect faults_of(["A1. Located in"]) == ["TO has no clue [2-Down]"]
  expect faults_of(["A1. x", "D2. y", "A1. x"]) == ["there are 2 clues for one entry [1-Across]"]
  expect faults_of(["A1. x", "D2. ~ TO"]) == ["the clue is blank [2-Down]"]
}

test "a clue with nothing to see is blank" {
  unseen = each("\u{200e}", "\u{ad}", "\u{202a} \u{202c}", "\u{3164}", "\u{1a}")
  expect faults_of(["A1. x", "D2. {unseen} ~ TO"]) == ["the clue is blank [2-Down]"]
}

test "a clue needs its entry's number and direction" {
  expect faults_of(["A1. x", "A2. y"])
    == ["TO has no clue [2-Down]", "there's a clue, but the grid has no such entry [2-Across]"]
  expect faults_of(["A1. x", "D3. y ~ TO"])
    == ["TO has no clue [2-Down]", "the clue is for TO, which is 2-Down [3-Down]"]
}

test "clues that are swapped, or were written for an older fill, are caught by their answers" {
  expect faults_of(["A1. x ~ TO", "D2. y ~ AT"]) == [
    "the clue is for TO, which is 2-Down [1-Across]",
    "the clue is for AT, which is 1-Across [2-Down]",
  ]
  expect faults_of(["A1. x ~ IT", "D2. y"])
    == ["the clue is for IT, but the grid has AT [1-Across]"]
}

test "a letter that's in no entry is a fault, so a grid with no entries can't pass" {
  expect samples.shown(find(samples.puzzle("A# #B")))
    == ["a letter that's in no entry can't be clued [r1c1, r2c2]"]
}

test "each theme label that the grid lacks is one fault, as written and after the others" {
  expect samples.shown(
    find(samples.puzzle("AT# #O# ##X", ["A1. x"], theme: "A99, A1, D1, a99, A0"))
  )
    == [
      "TO has no clue [2-Down]",
      "a letter that's in no entry can't be clued [r3c3]",
      "the theme names an entry that the grid doesn't have [99-Across]",
      "the theme names an entry that the grid doesn't have [1-Down]",
      "the theme names an entry that the grid doesn't have [0-Across]",
    ]
}

// What may be typed where a clue goes, and what it shows. None is a word, which could be an answer.
table Mark   | typed: Str | shows: Str {
  tilde      | "~"        | "~"
  query      | "?"        | "?"
  space      | " "        | ""
  hard_space | "\u{a0}"   | ""
  zero_width | "\u{200b}" | ""
  direction  | "\u{200e}" | ""
  filler     | "\u{3164}" | ""
  control    | "\u{1a}"   | ""
}

type Marks = List<Mark> where it.size <= 5

test "a clue is blank just when it shows no more than the tilde that leads to its answer" (
  marks: Marks,
) {
  answer = each("", "~ TO")
  line = "D2.{marks.map(mark => mark.typed).join("")}{answer}"
  shown = "{marks.map(mark => mark.shows).join("")}{answer}"
  is_blank = shown is "" | "~" | "~ TO"
  expect faults_of(["A1. x", line]) == if is_blank { ["the clue is blank [2-Down]"] } else { [] }
}
