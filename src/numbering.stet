// Finds a grid's entries, and numbers them as they'd be printed.
import ./grid { Direction, Grid, Letter, Square }

// What an entry or a clue is called, such as 17-Across.
pub data Label { number: Int, direction: Direction }

pub Label is Shown {
  fn text(self) -> Text { "{@number}-{@direction.title}" }
}

// A run of two or more squares, with a block or the grid's edge at each end. `length` counts its
// squares, and `answer` has all of their letters, so with a rebus it's longer.
pub data Entry { label: Label, start: Square, length: Size, answer: Text }

pub fn Entry.squares(self) -> List<Square> {
  claim every square: Square { result.has(square) == @covers(square) }
  claim result.all_distinct(square => square)

  List.filled_by(@length, at => @start.step(@label.direction, at))
}

pub fn Entry.has_rebus(self) -> Bool { @answer.size > @length }

// Returns the entries by number, with an Across before the Down that shares its number.
pub fn number_entries(grid: Grid) -> List<Entry> {
  claim is_numbering(grid, result)

  var entries = List<Entry>(), number = 0
  for row in 0..grid.height() {
    invariant number == numbered_above(grid, row)
    invariant is_numbered_up_to(grid, entries, row, 0, number)

    for column in 0..grid.width {
      invariant number == numbered_above(grid, row) + numbered_in_row(grid, row, column)
      invariant is_numbered_up_to(grid, entries, row, column, number)

      start = Square { row, column }
      starts_across = starts_entry(grid, start, :across)
      starts_down = starts_entry(grid, start, :down)
      if starts_across or starts_down { number += 1 }
      if starts_across {
        entries.push(read_entry(grid, start, Label { number, direction: :across }))
      }

      if starts_down {
        entries.push(read_entry(grid, start, Label { number, direction: :down }))
      }
    }
  }

  entries
}

fn starts_entry(grid: Grid, square: Square, direction: Direction) -> Bool {
  grid.has_letter(square)
    and grid.has_letter(square.step(direction, 1))
    and not grid.has_letter(square.step(direction, -1))
}

fn read_entry(grid: Grid, start: Square, label: Label) -> Entry {
  claim result.label == label and result.start == start
  claim spells_answer(grid, result)

  var answer = "", length = 0
  loop {
    invariant answer.size >= length
      and (answer.size > length)
        == any i in 0..length { letters_along(grid, start, label.direction, i).size > 1 }

    square = start.step(label.direction, length)
    letter = grid.letter(square) else break
    if grid.rebus(square) is some(letters) { answer.add(letters) } else { answer.push(letter) }
    length += 1
  }

  Entry { label, start, length, answer }
}

// The rest of this file says what a correct numbering is, for the claims above.

pub spec fn is_numbering(grid: Grid, entries: [Entry]) -> Bool {
  (every entry in entries { is_correct(grid, entry) })
    and (every row: Int, column: Int, direction: Direction {
      if is_start(grid, row, column, direction) { is_listed(entries, row, column, direction) }
    })
    and is_in_order(entries)
}

// Whether the square is one of the entry's.
pub spec fn Entry.covers(self, square: Square) -> Bool {
  match @label.direction {
    :across => square.row == @start.row and 0 <= square.column - @start.column < @length
    :down => square.column == @start.column and 0 <= square.row - @start.row < @length
  }
}

pub spec fn is_entered(entries: [Entry], square: Square, direction: Direction) -> Bool {
  any entry in entries { entry.label.direction == direction and entry.covers(square) }
}

// So a letter's neighbors are enough to tell whether it's in an entry.
pub proof fn entered_if_beside_a_letter(
  grid: Grid,
  entries: [Entry],
  square: Square,
  direction: Direction,
) {
  require is_numbering(grid, entries)
  claim is_entered(entries, square, direction) == grid.is_in_run(square, direction)
  decreases max(square.row + square.column, 0)

  if grid.is_in_run(square, direction)
      and not is_start(grid, square.row, square.column, direction) {
    before = match direction {
      :across => Square { row: square.row, column: square.column - 1 }
      :down => Square { row: square.row - 1, column: square.column }
    }

    entered_if_beside_a_letter(grid, entries, before, direction)
  }
}

spec fn is_correct(grid: Grid, entry: Entry) -> Bool {
  Square { row, column } = entry.start
  is_start(grid, row, column, entry.label.direction)
    and spells_answer(grid, entry)
    and entry.label.number == numbered_above(grid, row) + numbered_in_row(grid, row, column) + 1
}

spec fn is_listed(entries: [Entry], row: Int, column: Int, direction: Direction) -> Bool {
  any entry in entries {
    entry.start.row == row and entry.start.column == column and entry.label.direction == direction
  }
}

// So no two entries have the same label.
spec fn is_in_order(entries: [Entry]) -> Bool {
  every j in 0..entries.size {
    every i in 0..j { rank(entries[i].label) < rank(entries[j].label) }
  }
}

spec fn rank(label: Label) -> Int { 2 * label.number + Int(label.direction) }

spec fn is_start(grid: Grid, row: Int, column: Int, direction: Direction) -> Bool {
  grid.is_open(row, column) and match direction {
    :across => grid.is_open(row, column + 1) and not grid.is_open(row, column - 1)
    :down => grid.is_open(row + 1, column) and not grid.is_open(row - 1, column)
  }
}

// The answer is all the letters of each square, as far as the next block or the edge.
spec fn spells_answer(grid: Grid, entry: Entry) -> Bool {
  Entry { label, start, length, answer } = entry
  (every i in 0..length {
    not letters_along(grid, start, label.direction, i).is_empty()
  })
    and letters_along(grid, start, label.direction, length).is_empty()
    and answer.bytes == spelling(grid, start, label.direction, length)
    and entry.has_rebus()
      == any i in 0..length { letters_along(grid, start, label.direction, i).size > 1 }
}

// The letters of the first `count` squares.
spec fn spelling(grid: Grid, start: Square, direction: Direction, count: Int) -> [u8] {
  if count <= 0 { return [] }
  spelling(grid, start, direction, count - 1) + letters_along(grid, start, direction, count - 1)
}

spec fn letters_along(grid: Grid, start: Square, direction: Direction, count: Int) -> [u8] {
  match direction {
    :across => grid.letters_at(start.row, start.column + count)
    :down => grid.letters_at(start.row + count, start.column)
  }
}

// How many of a row's first `columns` squares get a number.
spec fn numbered_in_row(grid: Grid, row: Int, columns: Int) -> Int {
  range_list(0, columns).count(column => {
    is_start(grid, row, column, :across) or is_start(grid, row, column, :down)
  })
}

spec fn numbered_above(grid: Grid, rows: Int) -> Int {
  range_list(0, rows).sum(row => numbered_in_row(grid, row, grid.width))
}

spec fn is_numbered_up_to(
  grid: Grid,
  entries: [Entry],
  row: Int,
  column: Int,
  number: Int,
) -> Bool {
  (every entry in entries { is_correct(grid, entry) and entry.label.number <= number })
    and (every r: Int, c: Int, direction: Direction {
      if is_start(grid, r, c, direction) and (r < row or (r == row and c < column)) {
        is_listed(entries, r, c, direction)
      }
    })
    and is_in_order(entries)
}
