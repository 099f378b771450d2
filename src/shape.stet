// The rules about a grid's pattern of blocks and rebuses, whatever its letters are.
import ./findings { Finding }
import ./grid { Direction, Grid, Square }
import ./numbering { Entry, is_entered }
import ./puzzle { Puzzle }

pub data Dimensions { rows: Size, columns: Size }

pub Dimensions is Shown {
  fn text(self) -> Text { "{@rows}x{@columns}" }
}

pub Dimensions is FromText {
  // Reads rows and then columns, as in "15x16".
  fn read(text: Str) -> Dimensions? {
    (rows, some(columns)) = text.cut('x') else return none
    Dimensions {
      rows: try Size.of(try rows.parse_digits(10)),
      columns: try Size.of(try columns.parse_digits(10)),
    }
  }
}

pub fn dimensions(grid: Grid) -> Dimensions {
  Dimensions { rows: grid.height(), columns: grid.width }
}

pub fn wrong_size(grid: Grid, allowed: [Dimensions]) -> List<Finding> {
  claim result.is_empty() == has_allowed_size(grid, allowed)
  claim reports_size(result, grid, allowed)

  size = dimensions(grid)
  if allowed.has(size) { [] } else { [Finding { problem: :wrong_size(size, allowed) }] }
}

// `diagonal` mirrors in the line that goes down from the top left, and `antidiagonal` in the other.
pub type Symmetry = rotational | left_right | up_down | diagonal | antidiagonal
pub type Symmetries = List<Symmetry> where not it.is_empty(), "must name a symmetry"

// If the grid has none of these symmetries, this reports the one that it's closest to.
pub fn asymmetry(grid: Grid, any_of: Symmetries) -> List<Finding> {
  claim result.is_empty() == any symmetry in any_of { is_symmetric(grid, symmetry) }
  claim reports_asymmetry(result, grid, any_of)

  attempts = any_of.map(symmetry => (symmetry, unmatched_squares(grid, symmetry)))
  (closest, squares) = attempts.min_by(attempt => attempt.1.size) else panic("any_of isn't empty")
  findings.at_squares(:asymmetric(closest), squares)
}

fn unmatched_squares(grid: Grid, symmetry: Symmetry) -> List<Square> {
  claim result.is_empty() == is_symmetric(grid, symmetry)
  claim every square: Square { result.has(square) == is_unmatched(grid, square, symmetry) }

  grid.squares().filter(square => {
    // In a grid that isn't square, a diagonal puts some partners outside it.
    other = partner(grid, square, symmetry)
    not grid.contains(other) or grid.has_letter(square) != grid.has_letter(other)
  })
}

fn partner(grid: Grid, square: Square, symmetry: Symmetry) -> Square {
  Square { row, column } = square
  from_bottom = grid.height() - 1 - row
  from_right = grid.width - 1 - column
  match symmetry {
    :rotational => Square { row: from_bottom, column: from_right }
    :left_right => Square { row, column: from_right }
    :up_down => Square { row: from_bottom, column }
    :diagonal => Square { row: column, column: row }
    :antidiagonal => Square { row: from_right, column: from_bottom }
  }
}

// A letter is checked if it's in both an Across and a Down.
pub fn unchecked_letters(puzzle: Puzzle) -> List<Finding> {
  claim result.is_empty() == every square: Square { not is_unchecked(square, puzzle) }
  claim reports_unchecked(result, puzzle)

  findings.at_squares(:unchecked, letters_in_fewer_entries(puzzle, 2))
}

// Finds the letters that no clue could lead a solver to.
pub fn stray_letters(puzzle: Puzzle) -> List<Finding> {
  claim result.is_empty() == has_no_strays(puzzle)
  claim every finding in result { lists_strays(finding, puzzle) }

  findings.at_squares(:in_no_entry, letters_in_fewer_entries(puzzle, 1))
}

fn letters_in_fewer_entries(puzzle: Puzzle, least: Int) -> List<Square> {
  claim every square: Square {
    result.has(square)
      == (puzzle.grid.is_open(square.row, square.column) and entry_count(square, puzzle) < least)
  }

  grid = puzzle.grid
  prove every square: Square, direction: Direction {
    is_entered(puzzle.entries, square, direction) == grid.is_in_run(square, direction)
  } by {
    numbering.entered_if_beside_a_letter(grid, puzzle.entries, square, direction)
  }

  grid.letter_squares().filter(square => {
    Int(grid.is_in_entry(square, :across)) + Int(grid.is_in_entry(square, :down)) < least
  })
}

pub type Percent = Int where 0 <= it <= 100

pub fn too_many_blocks(grid: Grid, max_percent: Percent) -> List<Finding> {
  claim result.is_empty() == has_few_blocks(grid, max_percent)
  claim reports_blocks(result, grid)

  squares = grid.squares()
  blocks = squares.filter(square => not grid.has_letter(square))
  limit = squares.size * max_percent / 100
  prove blocks.size == squares.count(square => not grid.is_open(square.row, square.column))
  if blocks.size <= limit { return [] }
  [Finding { problem: :too_many_blocks(blocks.size, limit), squares: blocks }]
}

pub fn too_many_entries(entries: [Entry], limit: Size) -> List<Finding> {
  claim result.is_empty() == (entries.size <= limit)
  claim reports_entry_count(result, entries, limit)

  if entries.size <= limit { return [] }
  [Finding { problem: :too_many_entries(entries.size, limit) }]
}

pub fn too_many_rebuses(grid: Grid, limit: Size) -> List<Finding> {
  claim result.is_empty() == has_few_rebuses(grid, limit)
  claim reports_rebuses(result, grid, limit)

  squares = grid.rebus_squares()
  if squares.size <= limit { return [] }
  [Finding { problem: :too_many_rebuses(squares.size, limit), squares }]
}

// An entry's length is in squares, however many letters they hold.
pub fn short_entries(entries: [Entry], min_length: Size) -> List<Finding> {
  claim result.is_empty() == every entry in entries { entry.length >= min_length }
  claim reports_short_entries(result, entries, min_length)

  entries.filter(entry => entry.length < min_length).map(entry => Finding {
    problem: if entry.has_rebus() {
      :too_few_squares(entry.answer, min_length)
    } else {
      :too_short(entry.answer, min_length)
    },
    clues: [entry.label],
  })
}

// The rest of this file says what each rule asks and what it reports, for the claims above.

pub spec fn has_allowed_size(grid: Grid, allowed: [Dimensions]) -> Bool {
  any size in allowed { size.rows == grid.height() and size.columns == grid.width }
}

pub spec fn reports_size(found: [Finding], grid: Grid, allowed: [Dimensions]) -> Bool {
  found.size <= 1 and every finding in found {
    finding.problem is :wrong_size(size, sizes)
      and size.rows == grid.height()
      and size.columns == grid.width
      and sizes == allowed
  }
}

pub spec fn is_symmetric(grid: Grid, symmetry: Symmetry) -> Bool {
  every square: Square { not is_unmatched(grid, square, symmetry) }
}

spec fn is_unmatched(grid: Grid, square: Square, symmetry: Symmetry) -> Bool {
  Square { row, column } = square
  last_row = grid.height() - 1
  last_column = grid.width - 1
  (image_row, image_column) = match symmetry {
    :rotational => (last_row - row, last_column - column)
    :left_right => (row, last_column - column)
    :up_down => (last_row - row, column)
    :diagonal => (column, row)
    :antidiagonal => (last_column - column, last_row - row)
  }

  grid.is_inside(square)
    and not (0 <= image_row <= last_row
      and 0 <= image_column <= last_column
      and grid.is_open(image_row, image_column) == grid.is_open(row, column))
}

pub spec fn reports_asymmetry(found: [Finding], grid: Grid, any_of: [Symmetry]) -> Bool {
  found.size <= 1 and every finding in found {
    finding.problem is :asymmetric(symmetry)
      and any_of.has(symmetry)
      and finding.clues.is_empty()
      and every square: Square {
        finding.squares.has(square) == is_unmatched(grid, square, symmetry)
      }
  }
}

pub spec fn is_unchecked(square: Square, puzzle: Puzzle) -> Bool {
  puzzle.grid.is_open(square.row, square.column)
    and not (is_entered(puzzle.entries, square, :across)
      and is_entered(puzzle.entries, square, :down))
}

pub spec fn reports_unchecked(found: [Finding], puzzle: Puzzle) -> Bool {
  found.size <= 1 and every finding in found {
    finding.problem is :unchecked
      and finding.clues.is_empty()
      and every square: Square { finding.squares.has(square) == is_unchecked(square, puzzle) }
  }
}

pub spec fn has_no_strays(puzzle: Puzzle) -> Bool {
  every square: Square { not is_stray(square, puzzle) }
}

pub spec fn is_stray(square: Square, puzzle: Puzzle) -> Bool {
  puzzle.grid.is_open(square.row, square.column)
    and not is_entered(puzzle.entries, square, :across)
    and not is_entered(puzzle.entries, square, :down)
}

pub spec fn lists_strays(finding: Finding, puzzle: Puzzle) -> Bool {
  finding.problem is :in_no_entry
    and finding.clues.is_empty()
    and every square: Square { finding.squares.has(square) == is_stray(square, puzzle) }
}

spec fn entry_count(square: Square, puzzle: Puzzle) -> Int {
  Int(is_entered(puzzle.entries, square, :across)) + Int(is_entered(puzzle.entries, square, :down))
}

pub spec fn has_few_blocks(grid: Grid, max_percent: Int) -> Bool {
  blocks = grid.squares().count(square => not grid.is_open(square.row, square.column))
  blocks * 100 <= max_percent * (grid.height() * grid.width)
}

pub spec fn reports_blocks(found: [Finding], grid: Grid) -> Bool {
  found.size <= 1 and every finding in found {
    finding.problem is :too_many_blocks(count, _)
      and count == finding.squares.size
      and finding.clues.is_empty()
      and every square: Square {
        finding.squares.has(square)
          == (grid.is_inside(square) and not grid.is_open(square.row, square.column))
      }
  }
}

pub spec fn reports_entry_count(found: [Finding], entries: [Entry], limit: Int) -> Bool {
  found.size <= 1 and every finding in found {
    finding.problem is :too_many_entries(count, most) and count == entries.size and most == limit
  }
}

pub spec fn has_few_rebuses(grid: Grid, limit: Int) -> Bool {
  grid.squares().count(square => grid.is_rebus(square)) <= limit
}

pub spec fn reports_rebuses(found: [Finding], grid: Grid, limit: Int) -> Bool {
  found.size <= 1 and every finding in found {
    finding.problem is :too_many_rebuses(count, most)
      and count == finding.squares.size
      and most == limit
      and finding.clues.is_empty()
      and grid.are_the_rebuses(finding.squares)
  }
}

pub spec fn reports_short_entries(found: [Finding], entries: [Entry], min_length: Int) -> Bool {
  short = entries.filter(entry => entry.length < min_length)
  found.size == short.size and every i, entry in short {
    found[i].is_about_only(entry.label) and match found[i].problem {
      :too_short(answer, least) =>
        answer == entry.answer and least == min_length and not entry.has_rebus()
      :too_few_squares(answer, least) =>
        answer == entry.answer and least == min_length and entry.has_rebus()
      else => false
    }
  }
}
