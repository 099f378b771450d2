// The rules about a puzzle's theme: how many entries it has, and that the grid has them all.
import ./findings { Finding, Problem, blames_clue }
import ./numbering { Entry, Label }
import ./puzzle { Puzzle }

pub data ThemeSize { min: Size, max: Size } where min <= max, "has a min above its max"

pub fn wrong_size(puzzle: Puzzle, rule: ThemeSize) -> List<Finding> {
  claim result.is_empty() == has_allowed_size(puzzle, rule)
  claim reports_size(result, puzzle, rule)

  clues = puzzle.theme_entries().map(entry => entry.label)
  if clues.size < rule.min {
    [Finding { problem: :small_theme(clues.size, rule.min), clues }]
  } else if clues.size > rule.max {
    [Finding { problem: :large_theme(clues.size, rule.max), clues }]
  } else {
    []
  }
}

pub fn missing_entries(puzzle: Puzzle) -> List<Finding> {
  claim result.is_empty() == has_its_theme(puzzle)
  claim every finding in result { names_missing_entry(finding, puzzle) }
  claim every label in puzzle.theme {
    has_label(puzzle.entries, label) or blames_clue(result, label)
  }

  in_grid = Set.of(puzzle.theme_entries().map(entry => entry.label))
  puzzle.theme.keys()
    .filter(label => not in_grid.has(label))
    .map(label => Finding { problem: :no_such_theme_entry, clues: [label] })
}

// The rest of this file says what each rule asks and what it reports, for the claims above.

pub spec fn unthemed(puzzle: Puzzle) -> [Entry] {
  puzzle.entries.filter(entry => not puzzle.theme.has(entry.label))
}

pub spec fn has_allowed_size(puzzle: Puzzle, rule: ThemeSize) -> Bool {
  rule.min <= puzzle.entries.count(entry => puzzle.theme.has(entry.label)) <= rule.max
}

pub spec fn reports_size(found: [Finding], puzzle: Puzzle, rule: ThemeSize) -> Bool {
  themed = puzzle.entries.filter(entry => puzzle.theme.has(entry.label))
  found.size <= 1 and every finding in found {
    finding.squares.is_empty()
      and finding.clues == themed.map(entry => entry.label)
      and match finding.problem {
        :small_theme(count, least) => count == themed.size and least == rule.min and count < least
        :large_theme(count, most) => count == themed.size and most == rule.max and count > most
        else => false
      }
  }
}

pub spec fn has_its_theme(puzzle: Puzzle) -> Bool {
  every label in puzzle.theme { has_label(puzzle.entries, label) }
}

pub spec fn has_label(entries: [Entry], label: Label) -> Bool {
  any entry in entries { entry.label == label }
}

pub spec fn names_missing_entry(finding: Finding, puzzle: Puzzle) -> Bool {
  finding.problem is :no_such_theme_entry
    and finding.squares.is_empty()
    and finding.clues is [label]
    and puzzle.theme.has(label)
    and not has_label(puzzle.entries, label)
}
