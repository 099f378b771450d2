// What's worked out once about a puzzle, whichever papers judge it.
import ./faults
import ./findings { Finding }
import ./history { Run }
import ./numbering { Entry }
import ./puzzle { Puzzle }
import ./theming
import ./vocabulary
import ./word_list { WordList }

// Some of a puzzle's entries, with their vocabulary score.
pub data Scored { entries: List<Entry>, score: Int }

fn Scored.of(take entries: List<Entry>, words: WordList) -> Scored {
  Scored { score: vocabulary.score(entries, words), entries }
}

// A puzzle, with the word list and the history that every paper judges it against.
pub type Submission {
  pub readonly puzzle: read Puzzle,
  pub readonly words: read WordList,
  pub readonly archive: [Run],
  pub readonly whole: Scored,
  pub readonly unthemed: Scored,
  pub readonly faults: List<Finding>,
}
  claim @whole.entries == @puzzle.entries and @unthemed.entries == theming.unthemed(@puzzle)
  claim vocabulary.is_mean_rating(@whole.score, @whole.entries, @words)
  claim vocabulary.is_mean_rating(@unthemed.score, @unthemed.entries, @words)
  claim @faults.is_empty() == faults.is_faultless(@puzzle)

pub fn Submission.of(puzzle: Puzzle, words: WordList, archive: [Run]) -> Submission {
  claim identical(result.puzzle, puzzle)
    and identical(result.words, words)
    and identical(result.archive, archive)

  Submission {
    puzzle,
    words,
    archive,
    whole: Scored.of(puzzle.entries, words),
    unthemed: Scored.of(puzzle.other_entries(), words),
    faults: faults.find(puzzle),
  }
}
