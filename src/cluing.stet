// The rules that no paper can waive: each entry has exactly one clue, under the right number, and
// the theme names only entries that are there.
import ./findings { Finding, Problem, blames_clue, blames_square }
import ./grid { Direction, Square }
import ./numbering { Entry, Label, is_entered }
import ./puzzle { Clue, Puzzle }
import ./wording

pub fn faults(puzzle: Puzzle) -> List<Finding> {
  claim result.is_empty() == is_faultless(puzzle)
  claim are_the_faults(result, puzzle)
  claim every fault in result { findings.has_place(fault) }

  entries_without_one_clue(puzzle.entries, puzzle.clues)
    + clues_that_do_not_fit(puzzle.entries, puzzle.clues)
    + stray_letters(puzzle)
    + missing_theme_entries(puzzle)
}

fn entries_without_one_clue(entries: [Entry], clues: [Clue]) -> List<Finding> {
  claim result.is_empty() == every entry in entries { clue_count(clues, entry) == 1 }
  claim every finding in result { is_miscount(finding, entries, clues) }
  claim every entry in entries {
    clue_count(clues, entry) == 1 or blames_clue(result, entry.label)
  }

  var counts = Map<Label, Int>()
  for at, clue in clues {
    invariant every label: Label {
      (counts.get(label) else 0) == clues[..at].count(each => each.label == label)
    }

    counts.increment(clue.label)
  }

  entries.filter_map(entry => match counts.get(entry.label) else 0 {
    0 => Finding { problem: :no_clue(entry.answer), clues: [entry.label] }
    1 => none
    count => Finding { problem: :several_clues(count), clues: [entry.label] }
  })
}

fn clues_that_do_not_fit(entries: [Entry], clues: [Clue]) -> List<Finding> {
  proved require entries.all_distinct(entry => entry.label)
  claim result.is_empty() == every clue in clues { has_entry(clue, entries) }
  claim every finding in result { is_misfit(finding, entries, clues) }
  claim every clue in clues { has_entry(clue, entries) or blames_clue(result, clue.label) }

  answers = Map.of(entries, entry => (entry.label, entry.answer))
  labels = Map.of(entries, entry => (entry.answer, entry.label))
  clues.filter_map(clue => {
    problem = try misfit(clue, answers, labels)
    Finding { problem, clues: [clue.label] }
  })
}

fn misfit(clue: Clue, answers: Map<Label, Text>, labels: Map<Text, Label>) -> Problem? {
  in_grid = answers.get(clue.label)
  if clue.answer is some(written) and in_grid != written {
    if labels.get(written) is some(label) { return :misnumbered(written, label) }
    if in_grid is some(answer) { return :wrong_answer(written, answer) }
  }

  if in_grid is none {
    :no_such_entry
  } else if wording.is_blank(clue.text) {
    :blank_clue
  } else {
    none
  }
}

// Finds the letters that no clue could lead a solver to.
fn stray_letters(puzzle: Puzzle) -> List<Finding> {
  claim result.is_empty() == has_no_strays(puzzle)
  claim every finding in result { lists_strays(finding, puzzle) }

  grid = puzzle.grid
  prove every square: Square, direction: Direction {
    is_entered(puzzle.entries, square, direction) == grid.is_in_run(square, direction)
  } by {
    numbering.entered_if_beside_a_letter(grid, puzzle.entries, square, direction)
  }

  squares = grid.letter_squares().filter(square => {
    not grid.is_in_entry(square, :across) and not grid.is_in_entry(square, :down)
  })

  prove every square in squares { is_stray(square, puzzle) }
  prove every square: Square {
    if is_stray(square, puzzle) { squares.has(square) }
  }

  findings.at_squares(:in_no_entry, squares)
}

fn missing_theme_entries(puzzle: Puzzle) -> List<Finding> {
  claim result.is_empty() == has_its_theme(puzzle)
  claim every finding in result { names_missing_entry(finding, puzzle) }
  claim every label in puzzle.theme {
    has_label(puzzle.entries, label) or blames_clue(result, label)
  }

  in_grid = Set.of(puzzle.theme_entries().map(entry => entry.label))
  puzzle.theme.keys()
    .filter(label => not in_grid.has(label))
    .map(label => Finding { problem: :no_such_theme_entry, clues: [label] })
}

// The rest of this file says what the faults are, for the claims above.

pub spec fn is_faultless(puzzle: Puzzle) -> Bool {
  is_fully_clued(puzzle) and has_no_strays(puzzle) and has_its_theme(puzzle)
}

pub spec fn is_fully_clued(puzzle: Puzzle) -> Bool {
  (every entry in puzzle.entries { clue_count(puzzle.clues, entry) == 1 })
    and (every clue in puzzle.clues { has_entry(clue, puzzle.entries) })
}

spec fn fits(clue: Clue, entry: Entry) -> Bool {
  clue.label == entry.label
    and not wording.is_blank(clue.text)
    and (clue.answer is none or clue.answer == entry.answer)
}

spec fn has_entry(clue: Clue, entries: [Entry]) -> Bool {
  any entry in entries { fits(clue, entry) }
}

spec fn clue_count(clues: [Clue], entry: Entry) -> Int {
  clues.count(clue => clue.label == entry.label)
}

pub spec fn has_no_strays(puzzle: Puzzle) -> Bool {
  every square: Square { not is_stray(square, puzzle) }
}

spec fn is_stray(square: Square, puzzle: Puzzle) -> Bool {
  puzzle.grid.is_open(square.row, square.column)
    and not is_entered(puzzle.entries, square, :across)
    and not is_entered(puzzle.entries, square, :down)
}

pub spec fn has_its_theme(puzzle: Puzzle) -> Bool {
  every label in puzzle.theme { has_label(puzzle.entries, label) }
}

spec fn has_label(entries: [Entry], label: Label) -> Bool {
  any entry in entries { entry.label == label }
}

// Each finding is true, and each entry, clue, letter or label that's at fault is pointed to.
pub spec fn are_the_faults(found: [Finding], puzzle: Puzzle) -> Bool {
  opaque

  Puzzle { entries, clues, .. } = puzzle
  (every finding in found {
    is_miscount(finding, entries, clues)
      or is_misfit(finding, entries, clues)
      or lists_strays(finding, puzzle)
      or names_missing_entry(finding, puzzle)
  })
    and (every entry in entries {
      clue_count(clues, entry) == 1 or blames_clue(found, entry.label)
    })
    and (every clue in clues { has_entry(clue, entries) or blames_clue(found, clue.label) })
    and (every label in puzzle.theme { has_label(entries, label) or blames_clue(found, label) })
    and (every square: Square { blames_square(found, square) == is_stray(square, puzzle) })
}

spec fn is_miscount(finding: Finding, entries: [Entry], clues: [Clue]) -> Bool {
  finding.squares.is_empty() and any entry in entries {
    finding.clues == [entry.label] and match finding.problem {
      :no_clue(answer) => answer == entry.answer and clue_count(clues, entry) == 0
      :several_clues(count) => count == clue_count(clues, entry) and count > 1
      else => false
    }
  }
}

spec fn is_misfit(finding: Finding, entries: [Entry], clues: [Clue]) -> Bool {
  finding.squares.is_empty() and any clue in clues {
    finding.clues == [clue.label] and is_wrong_with(finding.problem, clue, entries)
  }
}

spec fn is_wrong_with(problem: Problem, clue: Clue, entries: [Entry]) -> Bool {
  match problem {
    :blank_clue => wording.is_blank(clue.text)
    :no_such_entry => every entry in entries { entry.label != clue.label }
    :misnumbered(answer, belongs_at) => clue.answer == answer
      and is_at(entries, belongs_at, answer)
      and not is_at(entries, clue.label, answer)
    :wrong_answer(written, in_grid) =>
      clue.answer == written and written != in_grid and is_at(entries, clue.label, in_grid)
    else => false
  }
}

spec fn is_at(entries: [Entry], label: Label, answer: Text) -> Bool {
  any entry in entries { entry.label == label and entry.answer == answer }
}

spec fn lists_strays(finding: Finding, puzzle: Puzzle) -> Bool {
  finding.problem is :in_no_entry
    and finding.clues.is_empty()
    and every square: Square { finding.squares.has(square) == is_stray(square, puzzle) }
}

spec fn names_missing_entry(finding: Finding, puzzle: Puzzle) -> Bool {
  finding.problem is :no_such_theme_entry
    and finding.squares.is_empty()
    and finding.clues is [label]
    and puzzle.theme.has(label)
    and not has_label(puzzle.entries, label)
}
