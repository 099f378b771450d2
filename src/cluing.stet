// Checks that each entry has exactly one clue, under the right number.
import ./findings { Finding, Problem, blames_clue }
import ./numbering { Entry, Label }
import ./puzzle { Clue, Puzzle }
import ./wording

pub fn entries_without_one_clue(entries: [Entry], clues: [Clue]) -> List<Finding> {
  claim result.is_empty() == every entry in entries { clue_count(clues, entry) == 1 }
  claim every finding in result { is_miscount(finding, entries, clues) }
  claim every entry in entries {
    clue_count(clues, entry) == 1 or blames_clue(result, entry.label)
  }

  var counts = Map<Label, Int>()
  for at, clue in clues {
    invariant every label: Label {
      (counts.get(label) else 0) == clues[..at].count(each => each.label == label)
    }

    counts.increment(clue.label)
  }

  entries.filter_map(entry => match counts.get(entry.label) else 0 {
    0 => Finding { problem: :no_clue(entry.answer), clues: [entry.label] }
    1 => none
    count => Finding { problem: :several_clues(count), clues: [entry.label] }
  })
}

pub fn clues_that_do_not_fit(entries: [Entry], clues: [Clue]) -> List<Finding> {
  proved require entries.all_distinct(entry => entry.label)
  claim result.is_empty() == every clue in clues { has_entry(clue, entries) }
  claim every finding in result { is_misfit(finding, entries, clues) }
  claim every clue in clues { has_entry(clue, entries) or blames_clue(result, clue.label) }

  answers = Map.of(entries, entry => (entry.label, entry.answer))
  labels = Map.of(entries, entry => (entry.answer, entry.label))
  clues.filter_map(clue => {
    problem = try misfit(clue, answers, labels)
    Finding { problem, clues: [clue.label] }
  })
}

fn misfit(clue: Clue, answers: Map<Label, Text>, labels: Map<Text, Label>) -> Problem? {
  in_grid = answers.get(clue.label)
  if clue.answer is some(written) and in_grid != written {
    if labels.get(written) is some(label) { return :misnumbered(written, label) }
    if in_grid is some(answer) { return :wrong_answer(written, answer) }
  }

  if in_grid is none {
    :no_such_entry
  } else if wording.shows_nothing(clue.text) {
    :blank_clue
  } else {
    none
  }
}

// The rest of this file says what the faults in clues are, for the claims above.

pub spec fn is_fully_clued(puzzle: Puzzle) -> Bool {
  (every entry in puzzle.entries { clue_count(puzzle.clues, entry) == 1 })
    and (every clue in puzzle.clues { has_entry(clue, puzzle.entries) })
}

spec fn fits(clue: Clue, entry: Entry) -> Bool {
  clue.label == entry.label
    and not wording.shows_nothing(clue.text)
    and (clue.answer is none or clue.answer == entry.answer)
}

pub spec fn has_entry(clue: Clue, entries: [Entry]) -> Bool {
  any entry in entries { fits(clue, entry) }
}

pub spec fn clue_count(clues: [Clue], entry: Entry) -> Int {
  clues.count(clue => clue.label == entry.label)
}

pub spec fn is_miscount(finding: Finding, entries: [Entry], clues: [Clue]) -> Bool {
  finding.squares.is_empty() and any entry in entries {
    finding.clues == [entry.label] and match finding.problem {
      :no_clue(answer) => answer == entry.answer and clue_count(clues, entry) == 0
      :several_clues(count) => count == clue_count(clues, entry) and count > 1
      else => false
    }
  }
}

pub spec fn is_misfit(finding: Finding, entries: [Entry], clues: [Clue]) -> Bool {
  finding.squares.is_empty() and any clue in clues {
    finding.clues == [clue.label] and is_wrong_with(finding.problem, clue, entries)
  }
}

spec fn is_wrong_with(problem: Problem, clue: Clue, entries: [Entry]) -> Bool {
  match problem {
    :blank_clue => wording.shows_nothing(clue.text)
    :no_such_entry => every entry in entries { entry.label != clue.label }
    :misnumbered(answer, belongs_at) => clue.answer == answer
      and is_at(entries, belongs_at, answer)
      and not is_at(entries, clue.label, answer)
    :wrong_answer(written, in_grid) =>
      clue.answer == written and written != in_grid and is_at(entries, clue.label, in_grid)
    else => false
  }
}

spec fn is_at(entries: [Entry], label: Label, answer: Text) -> Bool {
  any entry in entries { entry.label == label and entry.answer == answer }
}
