// Finds a grid's entries, and numbers them as they'd be printed.
import ./grid { Direction, Grid, Square }

// What an entry or a clue is called, such as 17-Across.
pub data Label { number: Int, direction: Direction }

pub Label is Shown {
  fn text(self) -> Text { "{@number}-{@direction.title}" }
}

// A run of two or more letters, with a block or the grid's edge at each end.
pub data Entry { label: Label, start: Square, answer: Text }

// Returns the entries by number, with an Across before the Down that shares its number.
pub fn number_entries(grid: Grid) -> List<Entry> {
  var entries = List<Entry>(), number = 0
  for row in 0..grid.height() {
    for column in 0..grid.width {
      start = Square { row, column }
      if starts_entry(grid, start, :across) or starts_entry(grid, start, :down) { number += 1 }
      for direction in Direction.all {
        if starts_entry(grid, start, direction) {
          answer = read_answer(grid, start, direction)
          entries.push(Entry { label: Label { number, direction }, start, answer })
        }
      }
    }
  }

  entries
}

fn starts_entry(grid: Grid, square: Square, direction: Direction) -> Bool {
  grid.has_letter(square)
    and grid.has_letter(square.step(direction, 1))
    and not grid.has_letter(square.step(direction, -1))
}

fn read_answer(grid: Grid, start: Square, direction: Direction) -> Text {
  var answer = ""
  while grid.letter(start.step(direction, answer.size)) is some(letter) { answer.push(letter) }
  answer
}
