// A crossword as it's submitted: a filled grid, and clues that may or may not fit it.
import ./grid { Grid }
import ./numbering { Entry, Label }

// `answer` is the one that the constructor wrote beside the clue, if any, in a grid's capitals.
pub data Clue { label: Label, text: Text, answer: Text? = none }

pub type Puzzle {
  pub readonly grid: Grid,
  pub readonly entries: List<Entry>,
  pub readonly clues: List<Clue>,
}
  claim numbering.is_numbering(@grid, @entries)

pub fn Puzzle.new(take grid: Grid, take clues: List<Clue>) -> Puzzle {
  entries = numbering.number_entries(grid)
  Puzzle { grid, entries, clues }
}
