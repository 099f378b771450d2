// The faults that block every paper, whatever its standards are.
import ./cluing
import ./findings { Finding, blames_clue, blames_square }
import ./grid { Square }
import ./puzzle { Puzzle }
import ./shape
import ./theming

pub fn find(puzzle: Puzzle) -> List<Finding> {
  claim result.is_empty() == is_faultless(puzzle)
  claim are_the_faults(result, puzzle)
  claim every fault in result { findings.has_place(fault) }

  cluing.entries_without_one_clue(puzzle.entries, puzzle.clues)
    + cluing.clues_that_do_not_fit(puzzle.entries, puzzle.clues)
    + shape.stray_letters(puzzle)
    + theming.missing_entries(puzzle)
}

// The rest of this file says what the faults are, for the claims above.

pub spec fn is_faultless(puzzle: Puzzle) -> Bool {
  cluing.is_fully_clued(puzzle) and shape.has_no_strays(puzzle) and theming.has_its_theme(puzzle)
}

// Each finding is true, and each entry, clue, letter or label that's at fault is pointed to.
pub spec fn are_the_faults(found: [Finding], puzzle: Puzzle) -> Bool {
  opaque

  Puzzle { entries, clues, .. } = puzzle
  (every finding in found {
    cluing.is_miscount(finding, entries, clues)
      or cluing.is_misfit(finding, entries, clues)
      or shape.lists_strays(finding, puzzle)
      or theming.names_missing_entry(finding, puzzle)
  })
    and (every entry in entries {
      cluing.clue_count(clues, entry) == 1 or blames_clue(found, entry.label)
    })
    and (every clue in clues {
      cluing.has_entry(clue, entries) or blames_clue(found, clue.label)
    })
    and (every label in puzzle.theme {
      theming.has_label(entries, label) or blames_clue(found, label)
    })
    and (every square: Square {
      blames_square(found, square) == shape.is_stray(square, puzzle)
    })
}
