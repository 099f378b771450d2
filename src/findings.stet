// What can be wrong with a puzzle, and where.
import ./grid { Square }
import ./numbering { Label }

// One fault, with the squares and the clues that the constructor should look at.
pub data Finding { problem: Problem, squares: List<Square> = [], clues: List<Label> = [] }

pub type Problem =
  | no_clue(answer: Text)
  | several_clues(count: Int)
  | blank_clue
  | no_such_entry
  | misnumbered(answer: Text, belongs_at: Label)
  | wrong_answer(written: Text, in_grid: Text)
  | in_no_entry

pub Problem is Shown {
  fn text(self) -> Text {
    match self {
      :no_clue(answer) => "{answer} has no clue"
      :several_clues(count) => "there are {count} clues for one entry"
      :blank_clue => "the clue is blank"
      :no_such_entry => "there's a clue, but the grid has no such entry"
      :misnumbered(answer, belongs_at) => "the clue is for {answer}, which is {belongs_at}"
      :wrong_answer(written, in_grid) => "the clue is for {written}, but the grid has {in_grid}"
      :in_no_entry => "a letter that's in no entry can't be clued"
    }
  }
}

pub Finding is Shown {
  fn text(self) -> Text {
    places = @clues.map(label => "{label}") + @squares.map(square => "{square}")
    if places.is_empty() { "{@problem}" } else { "{@problem} [{places.join(", ")}]" }
  }
}

// Returns one finding for all of these squares, or no finding if there are no squares.
pub fn at_squares(take problem: Problem, take squares: List<Square>) -> List<Finding> {
  if squares.is_empty() { [] } else { [Finding { problem, squares }] }
}
