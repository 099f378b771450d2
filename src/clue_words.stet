// Splits a clue into words, and marks where a giveaway can't begin or can't go on.
import unicode
import ./wording

// A tail, such as the S of "cat's", belongs to what comes before it. Underscores stand for
// something left out, so a word that follows them isn't next to the word before.
pub data ClueWord { letters: Text, is_tail: Bool, follows_underscore: Bool }

const tails: List<Text> = ["S", "RE", "LL", "D", "VE", "M"]

// Returns the same words as `wording.words_in`, with those marks.
pub fn split(clue: Str) -> List<ClueWord> {
  seen = wording.as_seen(clue)
  var words = List<ClueWord>(), follows_underscore = false
  for part_index, part in split_before_tails(seen) {
    var is_tail = part_index > 0
    for index, stretch in unicode.split_where(part, c => c is '_' | '＿') {
      if index > 0 { follows_underscore = true }
      for letters in wording.words_in(stretch) {
        words.push(ClueWord { letters, is_tail, follows_underscore })
        is_tail = false
        follows_underscore = false
      }
    }
  }

  words
}

// The clue has been through `as_seen`, so its apostrophes are straight.
fn split_before_tails(clue: Str) -> List<Str> {
  var parts = List<Str>(), start = 0, can_start_tail = false
  for (at, c) in unicode.char_indices(clue) {
    if can_start_tail and c == '\'' and spells_tail(clue[at + 1..]) {
      parts.push(clue[start..at])
      start = at
    }

    // These marks pass on what came before them, so "'S has no tail, and "Jaws"'s has one.
    if c is not '"' | '“' | '(' | '[' { can_start_tail = not c.is_space() }
  }

  parts.push(clue[start..])
  parts
}

fn spells_tail(after_apostrophe: Str) -> Bool {
  // Stopping at the next apostrophe saves reading the rest of a long clue for each one.
  (text, _) = after_apostrophe.cut('\'')
  [word, ..] = wording.words_in(text) else return false

  // The word has to come straight after the apostrophe, and have no accent.
  tails.has(word) and unicode.first_graphemes(text, word.size).equals_no_case_ascii(word)
}
