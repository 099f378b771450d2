import ./samples { shown }
import ./word_list

// ERG isn't listed.
const entries = samples.puzzle("ERG T#N UKE").entries
const words = word_list.parse("ETU;10\nGNE;30\nUKE;31")

test "the score is the mean rating, rounded down" {
  expect score(entries, words) == 17
  expect score([], words) == 0
}

test "a word may be rated exactly at the minimum, and an unlisted one is rated 0" {
  expect shown(low_rated(entries, words, 30)) == [
    "ERG is rated 0, and the minimum is 30 [1-Across]",
    "ETU is rated 10, and the minimum is 30 [1-Down]",
  ]
}

test "a crossing is only unfair if both of its words are obscure" {
  expect obscure_crossings(entries, words, 10).is_empty()
  expect shown(obscure_crossings(entries, words, 31)) == [
    "obscure ERG crosses obscure ETU [1-Across, 1-Down, r1c1]",
    "obscure ERG crosses obscure GNE [1-Across, 2-Down, r1c3]",
  ]
  expect obscure_crossings(entries, words, 32).size == 4
}

test "an answer that's in the grid twice is one finding" {
  expect duplicate_answers(entries).is_empty()
  expect shown(duplicate_answers(samples.puzzle("AT T#").entries))
    == ["AT is in the grid more than once [1-Across, 1-Down]"]
}

test "a rebus hides no duplicate, and a crossing after one is at its own square" {
  themed = samples.puzzle("[ER]G### #N### #E### ##ERG").entries
  expect shown(duplicate_answers(themed))
    == ["ERG is in the grid more than once [1-Across, 3-Across]"]
  expect shown(obscure_crossings(themed, words, 31))
    == ["obscure ERG crosses obscure GNE [1-Across, 2-Down, r1c2]"]
}
