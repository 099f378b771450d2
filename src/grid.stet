// A filled crossword grid, and how to find one's way around it.

pub type Letter = u8 where 'A' <= it <= 'Z'

// Rows and columns count from 0 here, and from 1 wherever a person reads them.
pub data Square { row: Int, column: Int }

pub Square is Shown {
  fn text(self) -> Text { "r{@row + 1}c{@column + 1}" }
}

pub table Direction | title: Str {
  across            | "Across"
  down              | "Down"
}

// Returns the square that's `count` squares further on, or further back if that's negative.
pub fn Square.step(self, direction: Direction, count: Int) -> Square {
  match direction {
    :across => Square { row: @row, column: @column + count }
    :down => Square { row: @row + count, column: @column }
  }
}

// All the letters of a square that has more than one.
pub type Rebus = Text where it.size > 1

// A cell that's none is a block. A rebus's cell has its first letter, and the rare whole text is
// kept apart, so that an archive of plain grids stays small.
pub type Grid { pub readonly width: Size, cells: List<List<Letter?>>, rebuses: Map<Square, Rebus> }
  where width > 0 and cells.size > 0 and every row in cells { row.size == width }

pub type GridError = no_letters | uneven_row(Int) | not_filled(Square) | bad_rebus(Square)

pub GridError is Shown {
  fn text(self) -> Text {
    match self {
      :no_letters => "the grid has no letters"
      :uneven_row(row) => "row {row + 1} of the grid isn't as wide as row 1"
      :not_filled(square) => "square {square} must be a letter from A to Z, or # for a block"
      :bad_rebus(square) => "square {square} must be letters from A to Z in brackets, such as [CAT]"
    }
  }
}

// Reads rows such as "CAT#DOG" or "[CAT]CH#DOG", in either case.
pub fn Grid.parse(rows: [Str]) -> Grid fails GridError {
  claim succeeds == is_filled_rectangle(rows)
  claim if succeeds {
    result.height() == rows.size and every row, text in rows {
      result.width == written_squares(text.bytes).size
        and every column, written in written_squares(text.bytes) {
          is_read_as(written, result.letters_at(row, column))
        }
    }
  }

  var cells = List<List<Letter?>>(), rebuses = Map<Square, Rebus>()
  for row, text in rows {
    invariant cells.size == row and every square, _ in rebuses { square.row < row }
    invariant every done in 0..row {
      is_row_read_as(done, written_squares(rows[done].bytes), cells[done], rebuses)
    }

    cells.push(parse_row(row, split_squares(text.bytes), edit rebuses))
  }

  if not cells.any(row => row.any(cell => cell is not none)) { fail GridError.no_letters }
  width = cells[0].size
  if cells.find_where(row => row.size != width) is some(row) { fail GridError.uneven_row(row) }
  Grid { width, cells, rebuses }
}

// Brackets that aren't closed take the rest of the row.
fn split_squares(row: [u8]) -> List<[u8]> {
  claim result == written_squares(row)

  var squares = List<[u8]>(), rest = row
  squares.reserve(row.size)
  while not rest.is_empty() {
    size = if rest[0] == '[' { min(rest.find_or_end(']') + 1, rest.size) } else { 1 }
    squares.push(rest[..size])
    rest = rest[size..]
  }

  squares
}

fn parse_row(row: Int, squares: [[u8]], edit rebuses: Map<Square, Rebus>) -> List<Letter?> {
  proved require every written in squares { is_one_square(written) }
  proved require every square, _ in rebuses { square.row < row }
  claim succeeds == is_filled(squares)
  claim if succeeds { is_row_read_as(row, squares, result, rebuses) }
  claim every square: Square {
    if square.row != row { rebuses.get(square) == (old rebuses).get(square) }
  }

  var cells = List<Letter?>()
  for column, written in squares {
    invariant is_filled(squares[..column])
      and is_row_read_as(row, squares[..column], cells, rebuses)
    invariant every square: Square {
      if square.row != row or square.column >= column {
        rebuses.get(square) == (old rebuses).get(square)
      }
    }

    square = Square { row, column }
    if written[0] == '[' {
      letters = parse_brackets(written) else fail GridError.bad_rebus(square)
      cells.push(Letter(letters[0]))
      if letters.size > 1 { rebuses[square] = letters }
    } else {
      letter = Letter.of(written[0].upper_ascii())
      if letter is none and written[0] != '#' { fail GridError.not_filled(square) }
      cells.push(letter)
    }
  }

  cells
}

fn parse_brackets(written: [u8]) -> Text? {
  proved require written is ['[', ..]
  claim (result is not none) == is_letters(written)
  claim if result is some(letters) {
    not letters.is_empty() and is_read_as(written, letters.bytes)
  }

  ['[', _, .., ']'] = written else return none
  var letters = ""
  for byte in written[1..written.size - 1] { letters.push(try Letter.of(byte.upper_ascii())) }
  letters
}

pub fn Grid.height(self) -> Size { @cells.size }

pub fn Grid.contains(self, square: Square) -> Bool {
  0 <= square.row < @height() and 0 <= square.column < @width
}

// Returns none for a block, and for a square that's outside the grid. Of a rebus, it returns only
// the first letter.
pub fn Grid.letter(self, square: Square) -> Letter? {
  claim result == @letter_at(square.row, square.column)

  if not @contains(square) { return none }
  @cells[square.row][square.column]
}

// Returns none unless the square holds several letters.
pub fn Grid.rebus(self, square: Square) -> read Rebus? { @rebuses.get(square) }

pub fn Grid.has_letter(self, square: Square) -> Bool { @letter(square) is not none }

// Says whether a letter has another beside it, so that it's part of an entry in that direction.
pub fn Grid.is_in_entry(self, square: Square, direction: Direction) -> Bool {
  claim if @is_open(square.row, square.column) { result == @is_in_run(square, direction) }

  @has_letter(square.step(direction, -1)) or @has_letter(square.step(direction, 1))
}

// Returns every square, in reading order.
pub fn Grid.squares(self) -> List<Square> {
  claim every square: Square { result.has(square) == @is_inside(square) }
  claim result.size == @height() * @width
  claim is_in_reading_order(result)
  claim result.all_distinct(square => square)

  squares =
    List.filled_by(@height() * @width, at => Square { row: at / @width, column: at % @width })
  prove every square: Square {
    if @is_inside(square) { squares[square.row * @width + square.column] == square }
  }

  squares
}

pub fn Grid.letter_squares(self) -> List<Square> {
  claim every square: Square { result.has(square) == @is_open(square.row, square.column) }
  claim result.all_distinct(square => square)

  @squares().filter(square => @has_letter(square))
}

// Returns the squares that hold several letters, in reading order.
pub fn Grid.rebus_squares(self) -> List<Square> {
  claim @are_the_rebuses(result)
  claim result.size == @squares().count(square => @is_rebus(square))

  if @rebuses.is_empty() { return [] }
  @squares().filter(square => @has_letter(square) and @rebuses.has(square))
}

// `letter` and `has_letter` for claims, whose numbers may be of any size.
pub spec fn Grid.letter_at(self, row: Int, column: Int) -> Letter? {
  if 0 <= row < @cells.size and 0 <= column < @width { @cells[row][column] } else { none }
}

// All that a square holds, which for a block is nothing.
pub spec fn Grid.letters_at(self, row: Int, column: Int) -> [u8] {
  if not @is_open(row, column) { return [] }
  letters_in(@letter_at(row, column), @rebuses, Square { row, column })
}

spec fn letters_in(cell: Letter?, rebuses: Map<Square, Rebus>, square: Square) -> [u8] {
  letter = cell else return []
  if rebuses.get(square) is some(rebus) { rebus.bytes } else { [letter] }
}

pub spec fn Grid.is_open(self, row: Int, column: Int) -> Bool {
  @letter_at(row, column) is not none
}

pub spec fn Grid.is_rebus(self, square: Square) -> Bool {
  @letters_at(square.row, square.column).size > 1
}

pub spec fn Grid.are_the_rebuses(self, squares: [Square]) -> Bool {
  is_in_reading_order(squares) and every square: Square { squares.has(square) == @is_rebus(square) }
}

spec fn is_in_reading_order(squares: [Square]) -> Bool {
  every j, later in squares {
    every i in 0..j {
      squares[i].row < later.row
        or (squares[i].row == later.row and squares[i].column < later.column)
    }
  }
}

pub spec fn Grid.is_inside(self, square: Square) -> Bool {
  0 <= square.row < @cells.size and 0 <= square.column < @width
}

// Whether the square has a letter, with another beside it in that direction.
pub spec fn Grid.is_in_run(self, square: Square, direction: Direction) -> Bool {
  Square { row, column } = square
  @is_open(row, column) and match direction {
    :across => @is_open(row, column - 1) or @is_open(row, column + 1)
    :down => @is_open(row - 1, column) or @is_open(row + 1, column)
  }
}

// What's written for each square of a row: from a [ as far as the next ], or else one byte.
spec fn written_squares(row: [u8]) -> [[u8]] {
  claim every written in result { is_one_square(written) }

  if row.is_empty() { return [] }
  size = if row[0] != '[' { 1 } else if row.find(']') is some(at) { at + 1 } else { row.size }
  [row[..size]] + written_squares(row[size..])
}

spec fn is_one_square(written: [u8]) -> Bool { written is [_] | ['[', ..] }

spec fn is_filled(squares: [[u8]]) -> Bool {
  every written in squares { is_letters(written) or written is ['#'] }
}

spec fn is_filled_rectangle(rows: [Str]) -> Bool {
  (any text in rows {
    any written in written_squares(text.bytes) { is_letters(written) }
  })
    and every text in rows {
      written_squares(text.bytes).size == written_squares(rows[0].bytes).size
        and is_filled(written_squares(text.bytes))
    }
}

spec fn without_brackets(written: [u8]) -> [u8] {
  if written is ['[', _, .., ']'] { written[1..written.size - 1] } else { written }
}

spec fn is_letters(written: [u8]) -> Bool {
  every byte in without_brackets(written) { byte is 'A'..='Z' | 'a'..='z' }
}

spec fn is_row_read_as(
  row: Int,
  squares: [[u8]],
  cells: [Letter?],
  rebuses: Map<Square, Rebus>,
) -> Bool {
  cells.size == squares.size and every column, written in squares {
    (cells[column] is not none) == is_letters(written)
      and is_read_as(written, letters_in(cells[column], rebuses, Square { row, column }))
  }
}

spec fn is_read_as(written: [u8], letters: [u8]) -> Bool {
  if written is ['#'] { return letters.is_empty() }
  letters.size == without_brackets(written).size and every i, byte in without_brackets(written) {
    'A' <= letters[i] <= 'Z' and (byte == letters[i] or byte == letters[i] + ('a' - 'A'))
  }
}
