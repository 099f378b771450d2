test "a grid is read in either case" {
  grid = Grid.parse(["Ab#", "#cD"])
  expect (grid.height(), grid.width) == (2, 3)
  expect grid.letter(Square { row: 0, column: 1 }) == 'B'
  expect grid.letter(Square { row: 0, column: 2 }) is none
  expect grid.letter(Square { row: -1, column: 0 }) is none
  expect grid.letter(Square { row: 1, column: 3 }) is none
}

test "a grid has to be a filled rectangle with a letter in it" {
  expect Grid.parse([]) fails GridError.no_letters
  expect Grid.parse(["##", "##"]) fails GridError.no_letters
  expect Grid.parse(["AB", "CD", "E"]) fails GridError.uneven_row(2)
  expect Grid.parse(["", "AB"]) fails GridError.uneven_row(1)
  expect Grid.parse(["AB", each("C.", "C ", "C?", "C1", "CÉ")]) fails GridError.not_filled(Square {
    row: 1,
    column: 1,
  })
}
