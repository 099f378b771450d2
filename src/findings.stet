// What can be wrong with a puzzle, and where.
import time { Date }
import ./grid { Square }
import ./numbering { Label }
import ./shape { Dimensions, Symmetry }

// One fault, with the squares and the clues that the constructor should look at.
pub data Finding { problem: Problem, squares: List<Square> = [], clues: List<Label> = [] }

pub type Problem =
  | no_clue(answer: Text)
  | several_clues(count: Int)
  | blank_clue
  | no_such_entry
  | misnumbered(answer: Text, belongs_at: Label)
  | wrong_answer(written: Text, in_grid: Text)
  | in_no_entry
  | no_such_theme_entry
  | wrong_size(size: Dimensions, allowed: List<Dimensions>)
  | asymmetric(closest: Symmetry)
  | cut_off
  | unchecked
  | too_many_blocks(count: Int, limit: Int)
  | too_many_entries(count: Int, limit: Int)
  | too_many_rebuses(count: Int, limit: Int)
  | too_short(answer: Text, min_length: Int)
  | too_few_squares(answer: Text, min_length: Int)
  | low_rated(answer: Text, rating: Int, min_rating: Int)
  | obscure_crossing(across: Text, down: Text)
  | duplicate(answer: Text)
  | gives_away_own(answer: Text)
  | gives_away(answer: Text)
  | long_clue(length: Int, limit: Int)
  | repeat(answer: Text, ran_on: Date)
  | small_theme(count: Int, minimum: Int)
  | large_theme(count: Int, limit: Int)
  | low_score(score: Int, penalties: Int, pass_mark: Int)

pub Problem is Shown {
  fn text(self) -> Text {
    match self {
      :no_clue(answer) => "{answer} has no clue"
      :several_clues(count) => "there are {count} clues for one entry"
      :blank_clue => "the clue is blank"
      :no_such_entry => "there's a clue, but the grid has no such entry"
      :misnumbered(answer, belongs_at) => "the clue is for {answer}, which is {belongs_at}"
      :wrong_answer(written, in_grid) => "the clue is for {written}, but the grid has {in_grid}"
      :in_no_entry => "a letter that's in no entry can't be clued"
      :no_such_theme_entry => "the theme names an entry that the grid doesn't have"
      :wrong_size(size, allowed) =>
        "the grid is {size}, and must be {allowed.map(each => "{each}").join(" or ")}"
      :asymmetric(closest) => "these squares break {closest.name} symmetry"
      :cut_off => "these squares are cut off from the rest"
      :unchecked => "these letters aren't in both an Across and a Down"
      :too_many_blocks(count, limit) =>
        "the grid has {count.with_noun("block", "blocks")}, and the limit is {limit}"
      :too_many_entries(count, limit) =>
        "the grid has {count.with_noun("entry", "entries")}, and the limit is {limit}"
      :too_many_rebuses(count, limit) =>
        "the grid has {count.with_noun("rebus square", "rebus squares")}, and the limit is {limit}"
      :too_short(answer, min_length) => "{answer} has fewer than {min_length} letters"
      :too_few_squares(answer, min_length) => "{answer} has fewer than {min_length} squares"
      :low_rated(answer, rating, min_rating) =>
        "{answer} is rated {rating}, and the minimum is {min_rating}"
      :obscure_crossing(across, down) => "obscure {across} crosses obscure {down}"
      :duplicate(answer) => "{answer} is in the grid more than once"
      :gives_away_own(answer) => "the clue gives away its own answer, {answer}"
      :gives_away(answer) => "the first clue gives away the second's answer, {answer}"
      :long_clue(length, limit) => "the clue has {length} characters, and the limit is {limit}"
      :repeat(answer, ran_on) => "{answer} is in this paper's puzzle of {ran_on}"
      :small_theme(count, minimum) =>
        "the theme has {count.with_noun("entry", "entries")}, and the minimum is {minimum}"
      :large_theme(count, limit) =>
        "the theme has {count.with_noun("entry", "entries")}, and the limit is {limit}"
      :low_score(score, 0, pass_mark) => "the score is {score}, and the pass mark is {pass_mark}"
      :low_score(score, penalties, pass_mark) =>
        "the score is {score} less {penalties} in penalties, and the pass mark is {pass_mark}"
    }
  }
}

pub Finding is Shown {
  fn text(self) -> Text {
    places = @clues.map(label => "{label}") + @squares.map(square => "{square}")
    if places.is_empty() { "{@problem}" } else { "{@problem} [{places.join(", ")}]" }
  }
}

// Returns one finding for all of these squares, or no finding if there are no squares.
pub fn at_squares(take problem: Problem, take squares: List<Square>) -> List<Finding> {
  if squares.is_empty() { [] } else { [Finding { problem, squares }] }
}

pub spec fn blames_square(findings: [Finding], square: Square) -> Bool {
  any finding in findings { finding.squares.has(square) }
}

pub spec fn blames_clue(findings: [Finding], label: Label) -> Bool {
  any finding in findings { finding.clues.has(label) }
}

pub spec fn Finding.is_about_only(self, label: Label) -> Bool {
  @clues == [label] and @squares.is_empty()
}

// It points to a square or a clue, unless it's about the grid's size, how many entries there are,
// or there being no theme.
pub spec fn has_place(finding: Finding) -> Bool {
  not finding.squares.is_empty()
    or not finding.clues.is_empty()
    or finding.problem is :wrong_size(_, _) | :too_many_entries(_, _) | :small_theme(0, _)
}
