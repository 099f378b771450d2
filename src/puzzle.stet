// A crossword as it's submitted: a filled grid, and clues that may or may not fit it.
import ./grid { Grid }
import ./numbering { Entry, Label }

// `answer` is the one that the constructor wrote beside the clue, if any, in a grid's capitals.
pub data Clue { label: Label, text: Text, answer: Text? = none }

pub type Puzzle {
  pub readonly grid: Grid,
  pub readonly entries: List<Entry>,
  pub readonly clues: List<Clue>,
  // The labels that the constructor calls the theme, in the order written. The grid may lack some.
  pub readonly theme: Set<Label>,
}
  claim numbering.is_numbering(@grid, @entries)

pub fn Puzzle.new(take grid: Grid, take clues: List<Clue>, take theme: Set<Label>) -> Puzzle {
  entries = numbering.number_entries(grid)
  Puzzle { grid, entries, clues, theme }
}

pub fn Puzzle.theme_entries(self) -> List<Entry> {
  @entries.filter(entry => @theme.has(entry.label))
}

pub fn Puzzle.other_entries(self) -> List<Entry> {
  @entries.filter(entry => not @theme.has(entry.label))
}
