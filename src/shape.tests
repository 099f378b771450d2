import ./samples { shown }

fn grid_of(rows: Str) -> Grid { samples.puzzle(rows).grid }

fn symmetries(rows: Str) -> List<Symmetry> {
  Symmetry.all.filter(symmetry => asymmetry(grid_of(rows), [symmetry]).is_empty())
}

test "size is rows and then columns" {
  wide = Dimensions { rows: 1, columns: 2 }
  tall = Dimensions { rows: 2, columns: 1 }
  expect Dimensions.read("1x2") == wide
  expect wrong_size(grid_of("AT"), [tall, wide]).is_empty()
  expect shown(wrong_size(grid_of("AT"), [tall])) == ["the grid is 1x2, and must be 2x1"]
}

test "each symmetry is told from the others" {
  expect symmetries("#ABC DEFG HIJK LMN#") == [:rotational, :diagonal, :antidiagonal]
  expect symmetries("#ABC DEF#") == [:rotational]
  expect symmetries("#A# BCD EFG") == [:left_right]
  expect symmetries("#AB CDE #FG") == [:up_down]
  expect symmetries("#AB CDE FGH") == [:diagonal]
  expect symmetries("AB# CDE FGH") == [:antidiagonal]
}

test "only a square grid has a diagonal symmetry" {
  expect symmetries("AB# CD#") == [:up_down]
  expect symmetries("ABC DEF") == [:rotational, :left_right, :up_down]
}

test "an asymmetric grid is compared with the symmetry that it's closest to" {
  expect shown(asymmetry(grid_of("#AB# CDE# FGHI"), [:rotational, :left_right]))
    == ["these squares break left_right symmetry [r2c1, r2c4]"]
  expect asymmetry(grid_of("#A# BCD EFG"), [:rotational, :left_right]).is_empty()
}

test "a letter in only one entry is unchecked" {
  expect unchecked_letters(samples.puzzle("AB CD")).is_empty()
  expect shown(unchecked_letters(samples.puzzle("AT #O")))
    == ["these letters aren't in both an Across and a Down [r1c1, r2c2]"]
}

test "a puzzle may be exactly at each limit" {
  puzzle = samples.puzzle("AT #O")
  expect too_many_blocks(puzzle.grid, 25).is_empty()
  expect shown(too_many_blocks(puzzle.grid, 24))
    == ["the grid has 1 block, and the limit is 0 [r2c1]"]
  expect too_many_entries(puzzle.entries, 2).is_empty()
  expect shown(too_many_entries(puzzle.entries, 1))
    == ["the grid has 2 entries, and the limit is 1"]
  expect short_entries(puzzle.entries, 2).is_empty()
  expect shown(short_entries(puzzle.entries, 3))
    == ["AT has fewer than 3 letters [1-Across]", "TO has fewer than 3 letters [2-Down]"]
}

test "a rebus is one square of an entry's length" {
  entries = samples.puzzle("[CAT]CH E#E [R]IM").entries
  expect short_entries(entries, 3).is_empty()
  expect shown(short_entries(entries, 4)) == [
    "CATCH has fewer than 4 squares [1-Across]",
    "CATER has fewer than 4 squares [1-Down]",
    "HEM has fewer than 4 letters [2-Down]",
    "RIM has fewer than 4 letters [3-Across]",
  ]
}

test "too many rebuses are all listed, in reading order" {
  grid = grid_of("A[B][CD] [EF]#G HI[JKL]")
  expect too_many_rebuses(grid, 3).is_empty()
  expect shown(too_many_rebuses(grid, 2))
    == ["the grid has 3 rebus squares, and the limit is 2 [r1c3, r2c1, r3c3]"]
}
