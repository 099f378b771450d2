// The rules that no paper can waive: each entry has exactly one clue, under the right number.
import ./findings { Finding, Problem }
import ./numbering { Entry, Label }
import ./puzzle { Clue, Puzzle }

pub fn faults(puzzle: Puzzle) -> List<Finding> {
  claim result.is_empty() == (is_fully_clued(puzzle) and stray_letters(puzzle).is_empty())

  entries_without_one_clue(puzzle.entries, puzzle.clues)
    + clues_that_do_not_fit(puzzle.entries, puzzle.clues)
    + stray_letters(puzzle)
}

pub spec fn is_fully_clued(puzzle: Puzzle) -> Bool {
  (every entry in puzzle.entries { puzzle.clues.count(clue => clue.label == entry.label) == 1 })
    and (every clue in puzzle.clues {
      any entry in puzzle.entries { fits(clue, entry) }
    })
}

spec fn fits(clue: Clue, entry: Entry) -> Bool {
  clue.label == entry.label
    and not clue.text.is_blank()
    and (clue.answer is none or clue.answer == entry.answer)
}

fn entries_without_one_clue(entries: [Entry], clues: [Clue]) -> List<Finding> {
  claim result.is_empty()
    == every entry in entries { clues.count(clue => clue.label == entry.label) == 1 }

  var counts = Map<Label, Int>()
  for at, clue in clues {
    invariant every label: Label {
      (counts.get(label) else 0) == clues[..at].count(each => each.label == label)
    }

    counts.increment(clue.label)
  }

  entries.filter_map(entry => match counts.get(entry.label) else 0 {
    0 => Finding { problem: :no_clue(entry.answer), clues: [entry.label] }
    1 => none
    count => Finding { problem: :several_clues(count), clues: [entry.label] }
  })
}

fn clues_that_do_not_fit(entries: [Entry], clues: [Clue]) -> List<Finding> {
  proved require entries.all_distinct(entry => entry.label)
  claim result.is_empty() == every clue in clues {
    any entry in entries { fits(clue, entry) }
  }

  answers = Map.of(entries, entry => (entry.label, entry.answer))
  labels = Map.of(entries, entry => (entry.answer, entry.label))
  clues.filter_map(clue => {
    problem = try misfit(clue, answers, labels)
    Finding { problem, clues: [clue.label] }
  })
}

fn misfit(clue: Clue, answers: Map<Label, Text>, labels: Map<Text, Label>) -> Problem? {
  in_grid = answers.get(clue.label)
  if clue.answer is some(written) and in_grid != written {
    if labels.get(written) is some(label) { return :misnumbered(written, label) }
    if in_grid is some(answer) { return :wrong_answer(written, answer) }
  }

  if in_grid is none { :no_such_entry } else if clue.text.is_blank() { :blank_clue } else { none }
}

// Finds the letters that no clue could lead a solver to.
fn stray_letters(puzzle: Puzzle) -> List<Finding> {
  grid = puzzle.grid
  squares = grid.letter_squares().filter(square => {
    not grid.is_in_entry(square, :across) and not grid.is_in_entry(square, :down)
  })

  findings.at_squares(:in_no_entry, squares)
}
