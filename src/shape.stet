// The rules about a grid's pattern of blocks, whatever its letters are.
import graph { UnionFind }
import ./findings { Finding }
import ./grid { Direction, Grid, Square }
import ./numbering { Entry }

pub data Dimensions { rows: Size, columns: Size }

pub Dimensions is Shown {
  fn text(self) -> Text { "{@rows}x{@columns}" }
}

pub Dimensions is FromText {
  // Reads rows and then columns, as in "15x16".
  fn read(text: Str) -> Dimensions? {
    (rows, some(columns)) = text.cut('x') else return none
    Dimensions {
      rows: try Size.of(try rows.parse_digits(10)),
      columns: try Size.of(try columns.parse_digits(10)),
    }
  }
}

pub fn dimensions(grid: Grid) -> Dimensions {
  Dimensions { rows: grid.height(), columns: grid.width }
}

pub fn wrong_size(grid: Grid, allowed: [Dimensions]) -> List<Finding> {
  size = dimensions(grid)
  if allowed.has(size) { [] } else { [Finding { problem: :wrong_size(size, allowed) }] }
}

// `diagonal` mirrors in the line that goes down from the top left, and `antidiagonal` in the other.
pub type Symmetry = rotational | left_right | up_down | diagonal | antidiagonal
pub type Symmetries = List<Symmetry> where not it.is_empty(), "must name a symmetry"

// If the grid has none of these symmetries, this reports the one that it's closest to.
pub fn asymmetry(grid: Grid, any_of: Symmetries) -> List<Finding> {
  attempts = any_of.map(symmetry => (symmetry, unmatched_squares(grid, symmetry)))
  (closest, squares) = attempts.min_by(attempt => attempt.1.size) else panic("any_of isn't empty")
  findings.at_squares(:asymmetric(closest), squares)
}

fn unmatched_squares(grid: Grid, symmetry: Symmetry) -> List<Square> {
  grid.squares().filter(square => {
    // In a grid that isn't square, a diagonal puts some partners outside it.
    other = partner(grid, square, symmetry)
    not grid.contains(other) or grid.has_letter(square) != grid.has_letter(other)
  })
}

fn partner(grid: Grid, square: Square, symmetry: Symmetry) -> Square {
  Square { row, column } = square
  from_bottom = grid.height() - 1 - row
  from_right = grid.width - 1 - column
  match symmetry {
    :rotational => Square { row: from_bottom, column: from_right }
    :left_right => Square { row, column: from_right }
    :up_down => Square { row: from_bottom, column }
    :diagonal => Square { row: column, column: row }
    :antidiagonal => Square { row: from_right, column: from_bottom }
  }
}

// Reports each region of letters apart from the largest, or the first of the largest.
pub fn cut_off_regions(grid: Grid) -> List<Finding> {
  squares = grid.letter_squares()
  var joined = UnionFind.new()
  for square in squares {
    for direction in Direction.all {
      next = square.step(direction, 1)
      if grid.has_letter(next) {
        _ = joined.union(position(grid, square), position(grid, next))
      }
    }
  }

  roots = joined.labels(grid.height() * grid.width)
  var regions = squares.group_by(square => roots[position(grid, square)]).values()
  largest = regions.find_min_by(region => -region.size) else panic("a grid has a letter")
  _ = regions.remove(largest)
  regions.map(region => Finding { problem: :cut_off, squares: region })
}

fn position(grid: Grid, square: Square) -> Size { square.row * grid.width + square.column }

// A letter is checked if it's in both an Across and a Down.
pub fn unchecked_letters(grid: Grid) -> List<Finding> {
  squares = grid.letter_squares().filter(square => {
    not (grid.is_in_entry(square, :across) and grid.is_in_entry(square, :down))
  })

  findings.at_squares(:unchecked, squares)
}

pub type Percent = Int where 0 <= it <= 100

pub fn too_many_blocks(grid: Grid, max_percent: Percent) -> List<Finding> {
  squares = grid.squares()
  blocks = squares.filter(square => not grid.has_letter(square))
  limit = squares.size * max_percent / 100
  if blocks.size <= limit { return [] }
  [Finding { problem: :too_many_blocks(blocks.size, limit), squares: blocks }]
}

pub fn too_many_entries(entries: [Entry], limit: Size) -> List<Finding> {
  if entries.size <= limit { return [] }
  [Finding { problem: :too_many_entries(entries.size, limit) }]
}

pub fn short_entries(entries: [Entry], min_length: Size) -> List<Finding> {
  entries
    .filter(entry => entry.answer.size < min_length)
    .map(entry => Finding { problem: :too_short(entry.answer, min_length), clues: [entry.label] })
}
