test "a grid is read in either case" {
  grid = Grid.parse(["Ab#", "#cD"])
  expect (grid.height(), grid.width) == (2, 3)
  expect grid.letter(Square { row: 0, column: 1 }) == 'B'
  expect grid.letter(Square { row: 0, column: 2 }) is none
  expect grid.letter(Square { row: -1, column: 0 }) is none
  expect grid.letter(Square { row: 1, column: 3 }) is none
}

test "a grid has to be a filled rectangle with a letter in it" {
  expect Grid.parse([]) fails GridError.no_letters
  expect Grid.parse(["##", "##"]) fails GridError.no_letters
  expect Grid.parse(["AB", "CD", "E"]) fails GridError.uneven_row(2)
  expect Grid.parse(["", "AB"]) fails GridError.uneven_row(1)
  expect Grid.parse(["AB", each("C.", "C ", "C?", "C1", "CÉ")]) fails GridError.not_filled(Square {
    row: 1,
    column: 1,
  })
}

test "brackets make one square, and one letter in them is a plain letter" {
  grid = Grid.parse(["[cAt]C[h]", "E#[EL]"])
  expect (grid.height(), grid.width) == (2, 3)
  expect grid.squares().map(square => grid.rebus(square) else "") == ["CAT", "", "", "", "", "EL"]
  expect grid.letter(Square { row: 1, column: 2 }) == 'E'
  expect grid == Grid.parse(["[CAT]CH", "[E]#[el]"])
  expect grid != Grid.parse([each("CCH", "[CA]CH", "[COT]CH", "C[ATC]H"), "E#[EL]"])
}

test "a row's width is in squares" {
  expect Grid.parse(["[AB]C", "DEF"]) fails GridError.uneven_row(1)
  expect Grid.parse(["[AB]", "CDEF"]) fails GridError.uneven_row(1)
}

test "brackets that are empty, unclosed or hold anything but letters are refused at their square" {
  square = Square { row: 1, column: 1 }
  bad = each("[]", "[", "[A", "[AB", "[]A]", "[#]", "[A B]", "[A1]", "[É]", "[[A]]", "[A[B]")
  expect Grid.parse(["AB", "[CAT]{bad}"]) fails GridError.bad_rebus(square)
  expect Grid.parse(["AB", "[CAT]{each("]", ".")}"]) fails GridError.not_filled(square)
}
