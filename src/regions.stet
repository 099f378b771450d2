// The rule that no letters are cut off from the rest.
import graph { UnionFind }
import ./findings { Finding, blames_square }
import ./grid { Grid, Square }

// Reports each region of letters apart from the largest, or the first of the largest.
pub fn cut_off(grid: Grid) -> List<Finding> {
  claim result.is_empty() == is_connected(grid)
  claim reports_regions(result, grid)

  var regions = find_regions(grid)
  largest = regions.find_min_by(region => -region.size) else panic("a grid has a letter")
  spec all = regions
  _ = regions.remove(largest)
  found = regions.map(region => Finding { problem: :cut_off, squares: region })
  prove every i, region in all {
    if i != largest {
      found[if i < largest { i } else { i - 1 }].squares == region
    }
  }

  prove is_left_out(all[largest], found, grid)
  found
}

fn find_regions(grid: Grid) -> List<List<Square>> {
  claim every region in result { is_region(grid, region) }
  claim every square: Square {
    if is_letter(grid, square) {
      any region in result { region.has(square) }
    }
  }

  claim every j in 0..result.size {
    every i in 0..j { are_apart(result[i], result[j]) }
  }

  squares = grid.letter_squares()
  joined = join_neighbors(grid, squares)
  roots = joined.labels(grid.height() * grid.width)
  groups = squares.group_by(square => roots[position(grid, square)])
  prove every root, group in groups {
    every square: Square {
      group.has(square)
        == (is_letter(grid, square) and joined.smallest_in_set(place(grid, square)) == root)
    }
  }

  prove every _, group in groups { is_region(grid, group) } by {
    joined_squares_are_a_region(joined, grid, group)
  }

  groups.values()
}

fn join_neighbors(grid: Grid, squares: [Square]) -> UnionFind {
  proved require every square in squares { is_letter(grid, square) }
  claim crosses_no_wall(result, grid)
  claim every square in squares { is_joined_onward(result, grid, square) }

  var joined = UnionFind.new()
  for at, square in squares {
    // Only neighbors are joined, so letters in one set are never walled off from each other.
    invariant crosses_no_wall(joined, grid)
    invariant every done in squares[..at] { is_joined_onward(joined, grid, done) }

    join(edit joined, grid, square, square.step(:across, 1))
    join(edit joined, grid, square, square.step(:down, 1))
  }

  joined
}

fn join(edit joined: UnionFind, grid: Grid, square: Square, next: Square) {
  proved require is_letter(grid, square) and are_neighbors(square, next)
  claim if crosses_no_wall(old joined, grid) { crosses_no_wall(joined, grid) }
  claim if is_letter(grid, next) { are_joined(joined, grid, square, next) }
  claim every a: Square, b: Square {
    if are_joined(old joined, grid, a, b) { are_joined(joined, grid, a, b) }
  }

  if grid.has_letter(next) {
    _ = joined.union(position(grid, square), position(grid, next))
  }
}

fn position(grid: Grid, square: Square) -> Size {
  claim result == place(grid, square)

  square.row * grid.width + square.column
}

// These say what a region is, for the claims above.

// However the letters are divided into two parts, the parts touch.
pub spec fn is_connected(grid: Grid) -> Bool {
  every part: List<Square> {
    if is_walled_off(grid, part) and not part.is_empty() {
      every square: Square {
        if is_letter(grid, square) { part.has(square) }
      }
    }
  }
}

// These are letters, and no other letter is next to any of them.
spec fn is_walled_off(grid: Grid, part: [Square]) -> Bool {
  every square in part {
    is_letter(grid, square) and every other: Square {
      if are_neighbors(square, other) and is_letter(grid, other) { part.has(other) }
    }
  }
}

// A region is walled off, and has no smaller part that is.
spec fn is_region(grid: Grid, squares: [Square]) -> Bool {
  not squares.is_empty()
    and squares.all_distinct(square => square)
    and is_walled_off(grid, squares)
    and every part: List<Square> {
      if is_walled_off(grid, part) and not are_apart(squares, part) {
        every square in squares { part.has(square) }
      }
    }
}

// Each finding is a different region, and just one is left out, which no other is larger than.
pub spec fn reports_regions(found: [Finding], grid: Grid) -> Bool {
  (every finding in found {
    finding.problem is :cut_off and finding.clues.is_empty() and is_region(grid, finding.squares)
  })
    and (every j in 0..found.size {
      every i in 0..j { are_apart(found[i].squares, found[j].squares) }
    })
    and any main: List<Square> { is_left_out(main, found, grid) }
}

spec fn is_left_out(main: [Square], found: [Finding], grid: Grid) -> Bool {
  is_region(grid, main)
    and (every finding in found { finding.squares.size <= main.size })
    and every square: Square {
      blames_square(found, square) == (is_letter(grid, square) and not main.has(square))
    }
}

spec fn is_letter(grid: Grid, square: Square) -> Bool { grid.is_open(square.row, square.column) }

spec fn are_neighbors(a: Square, b: Square) -> Bool {
  (a.row == b.row and (a.column == b.column + 1 or b.column == a.column + 1))
    or (a.column == b.column and (a.row == b.row + 1 or b.row == a.row + 1))
}

spec fn are_apart(first: [Square], second: [Square]) -> Bool {
  every square in first { not second.has(square) }
}

// The rest is about the sets that `join_neighbors` builds.

spec fn place(grid: Grid, square: Square) -> Int { square.row * grid.width + square.column }

spec fn are_joined(joined: UnionFind, grid: Grid, a: Square, b: Square) -> Bool {
  is_letter(grid, a)
    and is_letter(grid, b)
    and joined.smallest_in_set(place(grid, a)) == joined.smallest_in_set(place(grid, b))
}

spec fn is_joined_onward(joined: UnionFind, grid: Grid, square: Square) -> Bool {
  every next: Square {
    if are_neighbors(square, next)
        and next.row + next.column > square.row + square.column
        and is_letter(grid, next) {
      are_joined(joined, grid, square, next)
    }
  }
}

spec fn crosses_no_wall(joined: UnionFind, grid: Grid) -> Bool {
  every part: List<Square>, a: Square, b: Square {
    if is_walled_off(grid, part) and are_joined(joined, grid, a, b) and part.has(a) { part.has(b) }
  }
}

proof fn joined_squares_are_a_region(joined: UnionFind, grid: Grid, group: [Square]) {
  require crosses_no_wall(joined, grid)
  require every square: Square {
    if is_letter(grid, square) { is_joined_onward(joined, grid, square) }
  }

  require not group.is_empty() and group.all_distinct(square => square)
  require every square: Square {
    group.has(square) == are_joined(joined, grid, group[0], square)
  }

  claim is_region(grid, group)
}
