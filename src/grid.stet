// A filled crossword grid, and how to find one's way around it.

pub type Letter = u8 where 'A' <= it <= 'Z'

// Rows and columns count from 0 here, and from 1 wherever a person reads them.
pub data Square { row: Int, column: Int }

pub Square is Shown {
  fn text(self) -> Text { "r{@row + 1}c{@column + 1}" }
}

pub table Direction | title: Str {
  across            | "Across"
  down              | "Down"
}

// Returns the square that's `count` squares further on, or further back if that's negative.
pub fn Square.step(self, direction: Direction, count: Int) -> Square {
  match direction {
    :across => Square { row: @row, column: @column + count }
    :down => Square { row: @row + count, column: @column }
  }
}

// A cell that's none is a block.
pub type Grid { pub readonly width: Size, cells: List<List<Letter?>> }
  where width > 0 and cells.size > 0 and every row in cells { row.size == width }

pub type GridError = no_letters | uneven_row(Int) | not_filled(Square)

pub GridError is Shown {
  fn text(self) -> Text {
    match self {
      :no_letters => "the grid has no letters"
      :uneven_row(row) => "row {row + 1} of the grid isn't as wide as row 1"
      :not_filled(square) => "square {square} must be a letter from A to Z, or # for a block"
    }
  }
}

// Reads rows such as "CAT#DOG", in either case.
pub fn Grid.parse(rows: [Str]) -> Grid fails GridError {
  claim succeeds == is_filled_rectangle(rows)
  claim if succeeds {
    result.height() == rows.size and every row, text in rows {
      result.width == text.size
        and every column, byte in text.bytes { is_read_as(byte, result.letter_at(row, column)) }
    }
  }

  var cells = List<List<Letter?>>()
  for row, text in rows {
    invariant cells.size == row and every done in 0..row { is_row_read_as(rows[done], cells[done]) }

    cells.push(parse_row(row, text))
  }

  if not cells.any(row => row.any(cell => cell is not none)) { fail GridError.no_letters }
  width = cells[0].size
  if cells.find_where(row => row.size != width) is some(row) { fail GridError.uneven_row(row) }
  Grid { width, cells }
}

fn parse_row(row: Int, text: Str) -> List<Letter?> {
  claim succeeds == every byte in text.bytes { is_letter(byte) or byte == '#' }
  claim if succeeds { is_row_read_as(text, result) }

  var cells = List<Letter?>()
  for column, byte in text.upper_ascii().bytes {
    letter = Letter.of(byte)
    if letter is none and byte != '#' { fail GridError.not_filled(Square { row, column }) }
    cells.push(letter)
  }

  cells
}

pub fn Grid.height(self) -> Size { @cells.size }

pub fn Grid.contains(self, square: Square) -> Bool {
  0 <= square.row < @height() and 0 <= square.column < @width
}

// Returns none for a block, and for a square that's outside the grid.
pub fn Grid.letter(self, square: Square) -> Letter? {
  claim result == @letter_at(square.row, square.column)

  if not @contains(square) { return none }
  @cells[square.row][square.column]
}

pub fn Grid.has_letter(self, square: Square) -> Bool { @letter(square) is not none }

// Says whether a letter has another beside it, so that it's part of an entry in that direction.
pub fn Grid.is_in_entry(self, square: Square, direction: Direction) -> Bool {
  claim if @is_open(square.row, square.column) { result == @is_in_run(square, direction) }

  @has_letter(square.step(direction, -1)) or @has_letter(square.step(direction, 1))
}

// Returns every square, in reading order.
pub fn Grid.squares(self) -> List<Square> {
  claim every square: Square { result.has(square) == @is_inside(square) }
  claim result.size == @height() * @width
  claim result.all_distinct(square => square)

  squares =
    List.filled_by(@height() * @width, at => Square { row: at / @width, column: at % @width })
  prove every square: Square {
    if @is_inside(square) { squares[square.row * @width + square.column] == square }
  }

  squares
}

pub fn Grid.letter_squares(self) -> List<Square> {
  claim every square: Square { result.has(square) == @is_open(square.row, square.column) }
  claim result.all_distinct(square => square)

  @squares().filter(square => @has_letter(square))
}

// `letter` and `has_letter` for claims, whose numbers may be of any size.
pub spec fn Grid.letter_at(self, row: Int, column: Int) -> Letter? {
  if 0 <= row < @cells.size and 0 <= column < @width { @cells[row][column] } else { none }
}

pub spec fn Grid.is_open(self, row: Int, column: Int) -> Bool {
  @letter_at(row, column) is not none
}

pub spec fn Grid.is_inside(self, square: Square) -> Bool {
  0 <= square.row < @cells.size and 0 <= square.column < @width
}

// Whether the square has a letter, with another beside it in that direction.
pub spec fn Grid.is_in_run(self, square: Square, direction: Direction) -> Bool {
  Square { row, column } = square
  @is_open(row, column) and match direction {
    :across => @is_open(row, column - 1) or @is_open(row, column + 1)
    :down => @is_open(row - 1, column) or @is_open(row + 1, column)
  }
}

spec fn is_filled_rectangle(rows: [Str]) -> Bool {
  (any text in rows {
    any byte in text.bytes { is_letter(byte) }
  })
    and every text in rows {
      text.size == rows[0].size and every byte in text.bytes { is_letter(byte) or byte == '#' }
    }
}

spec fn is_letter(byte: u8) -> Bool { byte is 'A'..='Z' | 'a'..='z' }

spec fn is_row_read_as(text: Str, cells: [Letter?]) -> Bool {
  cells.size == text.size and every column, byte in text.bytes { is_read_as(byte, cells[column]) }
}

spec fn is_read_as(byte: u8, cell: Letter?) -> Bool {
  if cell is some(letter) { byte == letter or byte == letter + ('a' - 'A') } else { byte == '#' }
}
